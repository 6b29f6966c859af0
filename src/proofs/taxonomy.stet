// The lemmas behind the claims on `Tree.new`.
part of taxonomy

// `branch_of` says where each branch is.
spec fn locates(branch_of: Map<Text, Size>, branches: [Branch]) -> Bool {
  (every at, branch in branches { branch_of.get(branch.id) == at })
    and every id, at in branch_of { at < branches.size and branches[at].id == id }
}

// The holders' branches have gained this position, and nothing else has changed.
spec fn is_added(now: [Branch], was: [Branch], holders: [Text], position: Size) -> Bool {
  now.size == was.size and every at, branch in now {
    branch.id == was[at].id
      and branch.depth == was[at].depth
      and branch.species
        == if holders.has(branch.id) { was[at].species + [position] } else { was[at].species }
  }
}

// A chain of parents that came back to a taxon would go on for ever.
proof fn repeats(taxa: Map<Text, Taxon>, id: Text, i: Size, j: Size, more: Size) {
  require above(taxa, id, i) == above(taxa, id, j)
  claim above(taxa, id, i + more) == above(taxa, id, j + more)
}

proof fn stays_ended(taxa: Map<Text, Taxon>, id: Text, end: Size, steps: Size) {
  require above(taxa, id, end) is none and steps >= end
  claim above(taxa, id, steps) is none
}

proof fn one_more_species(taxa: Map<Text, Taxon>, group: Text, species: [Species], last: Species) {
  claim species_under(taxa, group, species + [last])
    == species_under(taxa, group, species)
      + if is_within(taxa, last.id, group) { [species.size] } else { [] }

  all = species + [last]
  prove every n in 0..species.size + 1 {
    range_list(0, n).filter(at => is_within(taxa, all[at].id, group))
      == range_list(0, n).filter(at => is_within(taxa, species[at].id, group))
  }

  prove range_list(0, all.size) == range_list(0, species.size) + [species.size]
}
