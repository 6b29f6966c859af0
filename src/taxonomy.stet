// The species that volunteers choose from, and the groups that hold them. A taxon is either one.
part proofs/taxonomy

import json { Json }
import ./forks { Forks, Place }

// Such as "roe-deer".
pub type TaxonId = Text
  where 1 <= it.size <= 64 and it.bytes.all(byte => byte is 'a'..='z' | '0'..='9' | '-'),
    "must be 1 to 64 lower-case letters, digits or hyphens"

pub type TaxonName = Text where not it.is_blank() and it.size <= 200, "must be 1 to 200 bytes"

pub type Kind = species | group
pub Kind is Json

// `parent` is the group that it's directly in, if any.
pub data Taxon { name: TaxonName, kind: Kind, parent: Text? = none, is_rare: Bool = false }

// A taxon, with the places of all the species in it. A species holds just itself. `depth` is how
// many groups it's in.
pub data Branch { id: Text, depth: Size, species: List<Place> = [] }

// The taxa, arranged for arithmetic, which names a species by its Place.
pub type Tree {
  pub readonly species: List<Text> = [],  // their ids, by place
  pub readonly branches: List<Branch> = [],
  pub readonly forks: Forks,
  places: Map<Text, Place> = Map(),
}

// The group that's `steps` levels above a taxon, or the taxon itself for 0.
spec fn above(taxa: Map<Text, Taxon>, id: Text, steps: Int) -> Text? {
  if steps <= 0 { return id }
  taxa.get(try above(taxa, id, steps - 1))?.parent
}

spec data Steps { count: Int }  // Unlike a plain Int, this has no limit.

pub spec fn is_within(taxa: Map<Text, Taxon>, id: Text, group: Text) -> Bool {
  any steps: Steps { steps.count >= 0 and above(taxa, id, steps.count) == group }
}

// They're the same, or one is inside the other.
pub spec fn are_related(taxa: Map<Text, Taxon>, a: Text, b: Text) -> Bool {
  is_within(taxa, a, b) or is_within(taxa, b, a)
}

// The taxon is in exactly this many groups.
pub spec fn is_depth(taxa: Map<Text, Taxon>, id: Text, depth: Size) -> Bool {
  above(taxa, id, depth) is not none and above(taxa, id, depth + 1) is none
}

// The places of the species that are under a taxon, at any level.
pub spec fn species_under(taxa: Map<Text, Taxon>, group: Text, species: [Text]) -> [Int] {
  range_list(0, species.size).filter(at => is_within(taxa, species[at], group))
}

spec fn holds_a_species(taxa: Map<Text, Taxon>, group: Text, is_rare: Bool) -> Bool {
  any id, taxon in taxa {
    taxon.kind is :species and taxon.is_rare == is_rare and is_within(taxa, id, group)
  }
}

// Whichever species a picture of this taxon shows, it's a rare one.
pub spec fn is_surely_rare(taxa: Map<Text, Taxon>, id: Text) -> Bool {
  holds_a_species(taxa, id, is_rare: true) and not holds_a_species(taxa, id, is_rare: false)
}

// The rare species, and the groups that hold no others.
pub fn rare_taxa(taxa: Map<Text, Taxon>) -> Set<Text> {
  claim every id: Text { result.has(id) == is_surely_rare(taxa, id) }

  holders_of(taxa, is_rare: true).difference(holders_of(taxa, is_rare: false))
}

fn holders_of(taxa: Map<Text, Taxon>, is_rare: Bool) -> Set<Text> {
  claim every group: Text { result.has(group) == holds_a_species(taxa, group, is_rare) }

  var holders = Set<Text>()
  for id, taxon in taxa {
    if taxon.kind is :species and taxon.is_rare == is_rare { holders.extend(lineage(id, taxa)) }
  }

  holders
}

pub fn Tree.new(taxa: Map<Text, Taxon>) -> Tree {
  // Every taxon has a branch, and every species has one place.
  claim result.branches.map(branch => branch.id) == taxa.keys()
  claim is_permutation(result.species, taxa.keys().filter(id => taxa.get(id)?.kind == :species))
  claim every place, id in result.species { result.places.get(id) == place }

  // A branch holds just the species under it, each once.
  claim every branch in result.branches {
    branch.species == species_under(taxa, branch.id, result.species)
  }

  claim every branch in result.branches { is_depth(taxa, branch.id, branch.depth) }

  (species, forks) = line_up(taxa)
  var tree = Tree { forks }, branch_of = Map<Text, Size>()
  for id, _ in taxa {
    invariant locates(branch_of, tree.branches)

    branch_of[id] = tree.branches.size
    tree.branches.push(Branch { id, depth: lineage(id, taxa).size - 1 })
  }

  for place, id in species {
    invariant tree.species == species[..place]
    invariant every branch in tree.branches {
      branch.species == species_under(taxa, branch.id, tree.species)
    }

    spec earlier = tree.species
    tree.places[id] = place
    tree.species.push(id)
    add_to_branches(edit tree.branches, branch_of, lineage(id, taxa), place)
    prove every branch in tree.branches {
      branch.species == species_under(taxa, branch.id, tree.species)
    } by {
      one_more_species(taxa, branch.id, earlier, id)
    }
  }

  tree
}

// The species' ids, in order of place, and the forks that lead to them.
fn line_up(taxa: Map<Text, Taxon>) -> (List<Text>, Forks) {
  claim is_permutation(result.0, taxa.keys().filter(id => taxa.get(id)?.kind == :species))

  var species = taxa.keys().filter(id => taxa.get(id)?.kind == :species)
  (forks, places) = Forks.arrange(species.map(id => lineage(id, taxa)))
  species.sort_by_int(id => places[id])
  (species, forks)
}

fn add_to_branches(
  edit branches: List<Branch>,
  branch_of: Map<Text, Size>,
  holders: [Text],
  place: Place,
) {
  proved require locates(branch_of, branches)
  proved require every j in 0..holders.size {
    every i in 0..j { holders[i] != holders[j] }
  }

  claim is_added(branches, old branches, holders, place)

  for done, holder in holders {
    invariant is_added(branches, old branches, holders[..done], place)

    branches[branch_of[holder]].species.push(place)
  }
}

// A taxon, and then each group that it's in.
fn lineage(id: Text, taxa: Map<Text, Taxon>) -> List<Text> {
  claim result.size > 0 and above(taxa, id, result.size) is none
  claim every steps, holder in result { above(taxa, id, steps) == holder }
  claim every group: Text { result.has(group) == is_within(taxa, id, group) }
  claim every j in 0..result.size {
    every i in 0..j { result[i] != result[j] }
  }

  var holders = List<Text>(), next: Text? = id
  while next is some(holder) {
    invariant next == above(taxa, id, holders.size)
    invariant every steps, each in holders { above(taxa, id, steps) == each }

    holders.push(holder)
    next = taxa[holder].parent
  }

  prove every steps: Steps {
    if steps.count >= holders.size { above(taxa, id, steps.count) is none }
  } by {
    stays_ended(taxa, id, holders.size, steps.count)
  }

  prove every j in 0..holders.size {
    every i in 0..j {
      if holders[i] == holders[j] { false }
    }
  } by {
    repeats(taxa, id, i, j, holders.size - j)
  }

  holders
}

// Each taxon's lineage, worked out once, for code that asks about every picture.
pub type Lineages { pub readonly taxa: ProofOnly<Map<Text, Taxon>>, by_id: Map<Text, List<Text>> }
  claim every id, holders in @by_id {
    every group: Text { holders.has(group) == is_within(@taxa, id, group) }
  }

pub fn Lineages.new(taxa: Map<Text, Taxon>) -> Lineages {
  claim identical(result.taxa, taxa)

  var by_id = Map<Text, List<Text>>()
  for id, _ in taxa { by_id[id] = lineage(id, taxa) }
  Lineages { taxa: proof_only(taxa), by_id }
}

// A taxon, and then each group that it's in.
pub fn Lineages.holders(self, id: Str) -> [Text] {
  claim every group: Text { result.has(group) == is_within(@taxa, id, group) }

  @by_id.get(id) else panic("only a taxon on the list is ever saved")
}

pub fn Tree.place(self, species: Str) -> Place {
  @places.get(species) else panic("only a species on the list is ever saved")
}
