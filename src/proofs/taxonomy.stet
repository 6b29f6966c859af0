// The lemmas behind the claims on `Tree.new`, and those that other modules use.
part of taxonomy

// `branch_of` says where each branch is.
spec fn locates(branch_of: Map<Text, Size>, branches: [Branch]) -> Bool {
  (every at, branch in branches { branch_of.get(branch.id) == at })
    and every id, at in branch_of { at < branches.size and branches[at].id == id }
}

// The holders' branches have gained this place, and nothing else has changed.
spec fn is_added(now: [Branch], was: [Branch], holders: [Text], place: Place) -> Bool {
  now.size == was.size and every at, branch in now {
    branch.id == was[at].id
      and branch.depth == was[at].depth
      and branch.species
        == if holders.has(branch.id) { was[at].species + [place] } else { was[at].species }
  }
}

// A chain of parents that came back to a taxon would go on for ever.
proof fn repeats(taxa: Map<Text, Taxon>, id: Text, i: Size, j: Size, more: Size) {
  require above(taxa, id, i) == above(taxa, id, j)
  claim above(taxa, id, i + more) == above(taxa, id, j + more)
}

proof fn stays_ended(taxa: Map<Text, Taxon>, id: Text, end: Int, steps: Int) {
  require above(taxa, id, end) is none and steps >= end
  claim above(taxa, id, steps) is none
}

proof fn one_more_species(taxa: Map<Text, Taxon>, group: Text, species: [Text], last: Text) {
  claim species_under(taxa, group, species + [last])
    == species_under(taxa, group, species)
      + if is_within(taxa, last, group) { [species.size] } else { [] }

  all = species + [last]
  prove every n in 0..species.size + 1 {
    range_list(0, n).filter(at => is_within(taxa, all[at], group))
      == range_list(0, n).filter(at => is_within(taxa, species[at], group))
  }
}

proof fn steps_add_up(taxa: Map<Text, Taxon>, id: Text, group: Text, steps: Int, more: Int) {
  require steps >= 0 and more >= 0 and above(taxa, id, steps) == group
  claim above(taxa, id, steps + more) == above(taxa, group, more)
}

pub proof fn within_is_transitive(taxa: Map<Text, Taxon>, id: Text, inner: Text, outer: Text) {
  require is_within(taxa, id, inner) and is_within(taxa, inner, outer)
  claim is_within(taxa, id, outer)

  prove every steps: Steps {
    every more: Steps {
      if steps.count >= 0
          and above(taxa, id, steps.count) == inner
          and more.count >= 0
          and above(taxa, inner, more.count) == outer {
        is_within(taxa, id, outer)
      }
    }
  } by {
    steps_add_up(taxa, id, inner, steps.count, more.count)
  }
}

pub proof fn is_within_itself(taxa: Map<Text, Taxon>, id: Text) { claim is_within(taxa, id, id) }

// Two groups that hold the same taxon lie one inside the other.
pub proof fn holders_are_related(taxa: Map<Text, Taxon>, id: Text, a: Text, b: Text) {
  require is_within(taxa, id, a) and is_within(taxa, id, b)
  claim are_related(taxa, a, b)

  prove every to_a: Steps {
    every to_b: Steps {
      if to_a.count >= 0
          and above(taxa, id, to_a.count) == a
          and to_b.count >= 0
          and above(taxa, id, to_b.count) == b {
        are_related(taxa, a, b)
      }
    }
  } by {
    if to_a.count <= to_b.count {
      further_is_outer(taxa, id, a, b, to_a.count, to_b.count)
    } else {
      further_is_outer(taxa, id, b, a, to_b.count, to_a.count)
    }
  }
}

proof fn further_is_outer(
  taxa: Map<Text, Taxon>,
  id: Text,
  inner: Text,
  outer: Text,
  near: Int,
  far: Int,
) {
  require 0 <= near <= far and above(taxa, id, near) == inner and above(taxa, id, far) == outer
  claim is_within(taxa, inner, outer)

  spec between = Steps { count: far - near }
  steps_add_up(taxa, id, inner, near, between.count)
}

// These two say that a taxon inside another is the narrower, as a verdict measures that.

pub proof fn holds_no_more(taxa: Map<Text, Taxon>, inner: Text, outer: Text, species: [Text]) {
  require is_within(taxa, inner, outer)
  claim species_under(taxa, inner, species).size <= species_under(taxa, outer, species).size

  prove every each in species {
    if is_within(taxa, each, inner) { is_within(taxa, each, outer) }
  } by {
    within_is_transitive(taxa, each, inner, outer)
  }
}

pub proof fn lies_deeper(
  taxa: Map<Text, Taxon>,
  inner: Text,
  outer: Text,
  inner_depth: Size,
  outer_depth: Size,
) {
  require inner != outer and is_within(taxa, inner, outer)
  require is_depth(taxa, inner, inner_depth) and is_depth(taxa, outer, outer_depth)
  claim inner_depth > outer_depth

  prove every steps: Steps {
    if steps.count >= 0 and above(taxa, inner, steps.count) == outer { inner_depth > outer_depth }
  } by {
    steps_add_up(taxa, inner, outer, steps.count, outer_depth)
    if inner_depth <= outer_depth {
      stays_ended(taxa, inner, inner_depth + 1, steps.count + outer_depth)
    }
  }
}
