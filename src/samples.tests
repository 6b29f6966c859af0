// Data that the tests of the arithmetic share.
import ./taxonomy { Taxon, Tree }

fn species(parent: Text? = none) -> Taxon { Taxon { name: "A species", kind: :species, parent } }
fn group(parent: Text? = none) -> Taxon { Taxon { name: "A group", kind: :group, parent } }

pub fn sample_taxa() -> Map<Text, Taxon> {
  Map.of_pairs([
    ("boar", species("hoofed")),
    ("hoofed", group()),
    ("deer", group("hoofed")),
    ("roe", species("deer")),
    ("fallow", species("deer")),
    ("sika", species("deer")),
    ("dogs", group()),
    ("fox", species("dogs")),
    ("badger", species()),
    ("wildcat", Taxon { ..species(), is_rare: true }),
    ("birds", group()),
  ])
}

pub fn sample_tree() -> Tree { Tree.new(sample_taxa()) }

// The sample's species, in the Tree's order.
pub type Animal = boar | roe | fallow | sika | fox | badger | wildcat

// A taxon to add. `parent` picks one of the groups so far, or the top level.
pub type NewTaxon = group(parent: u8) | species(parent: u8, copies: u8)

// A list of any shape, in which some groups are empty and some are far larger than the rest.
pub fn drawn_taxa(additions: [NewTaxon]) -> Map<Text, Taxon> {
  var taxa = Map<Text, Taxon>(), parents: List<Text?> = [none]
  for at, addition in additions.first_items(12) {
    match addition {
      :group(parent) => {
        taxa["{at}"] = group(parents[Int(parent) % parents.size])
        parents.push("{at}")
      }
      :species(parent, copies) => for number in 0..=Int(copies) % 64 {
        taxa["{at}-{number}"] = species(parents[Int(parent) % parents.size])
      }
    }
  }

  taxa
}
