// The species that volunteers choose from, and the groups that hold them. A taxon is either one.
import json { Json }

// Such as "roe-deer".
pub type TaxonId = Text
  where 1 <= it.size <= 64 and it.bytes.all(byte => byte is 'a'..='z' | '0'..='9' | '-'),
    "must be 1 to 64 lower-case letters, digits or hyphens"

pub type TaxonName = Text where not it.is_blank() and it.size <= 200, "must be 1 to 200 bytes"

pub type Kind = species | group
pub Kind is Json

// `parent` is the group that it's directly in, if any.
pub data Taxon { name: TaxonName, kind: Kind, parent: Text? = none, is_rare: Bool = false }

// `family` is the position of its group in `Tree.branches`, and `siblings` is how many other
// species are directly in that group.
pub data Species { family: Size?, siblings: Size }

// A taxon, with the positions of all the species in it. A species holds just itself. `depth` is how
// many groups it's in.
pub data Branch { id: Text, depth: Size, species: List<Size> = [] }

// The taxa, arranged for arithmetic, which names a species by its position in `species`.
pub type Tree {
  pub readonly species: List<Species> = [],
  pub readonly branches: List<Branch> = [],
  positions: Map<Text, Size> = Map(),
}

pub fn Tree.new(taxa: Map<Text, Taxon>) -> Tree {
  var tree = Tree {}, branch_of = Map<Text, Size>(), species_in = Map<Text, Int>()
  for id, taxon in taxa {
    branch_of[id] = tree.branches.size
    tree.branches.push(Branch { id, depth: groups_above(taxon, taxa).size })
    if taxon.kind is :species and taxon.parent is some(parent) { species_in.increment(parent) }
  }

  for id, taxon in taxa {
    if taxon.kind is :group { continue }
    position = tree.species.size
    tree.positions[id] = position
    tree.species.push(match taxon.parent {
      some(parent) => Species { family: branch_of[parent], siblings: species_in[parent] - 1 }
      none => Species { family: none, siblings: 0 }
    })

    tree.branches[branch_of[id]].species.push(position)
    for group in groups_above(taxon, taxa) {
      tree.branches[branch_of[group]].species.push(position)
    }
  }

  tree
}

fn groups_above(taxon: Taxon, taxa: Map<Text, Taxon>) -> List<Text> {
  var groups = List<Text>(), above = copy taxon.parent
  while above is some(id) {
    groups.push(id)
    above = taxa[id].parent
  }

  groups
}

pub fn Tree.position(self, species: Str) -> Size {
  @positions.get(species) else panic("only a species on the list is ever saved")
}
