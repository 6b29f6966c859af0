// Data that the tests of the arithmetic share.
import ./taxonomy { Taxon, Tree }

fn species(parent: Text? = none) -> Taxon { Taxon { name: "A species", kind: :species, parent } }
fn group(parent: Text? = none) -> Taxon { Taxon { name: "A group", kind: :group, parent } }

pub fn sample_taxa() -> Map<Text, Taxon> {
  Map.of_pairs([
    ("boar", species("hoofed")),
    ("hoofed", group()),
    ("deer", group("hoofed")),
    ("roe", species("deer")),
    ("fallow", species("deer")),
    ("sika", species("deer")),
    ("dogs", group()),
    ("fox", species("dogs")),
    ("badger", species()),
    ("wildcat", Taxon { ..species(), is_rare: true }),
    ("birds", group()),
  ])
}

pub fn sample_tree() -> Tree { Tree.new(sample_taxa()) }

// The sample's species, in the Tree's order.
pub type Animal = boar | roe | fallow | sika | fox | badger | wildcat
