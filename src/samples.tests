// The lists of taxa that tests use: a fixed sample, one that a test writes out, or a drawn one.
import ./taxonomy { Taxon, Tree }

fn species(parent: Text? = none) -> Taxon { Taxon { name: "A species", kind: :species, parent } }
fn group(parent: Text? = none) -> Taxon { Taxon { name: "A group", kind: :group, parent } }

pub fn sample_taxa() -> Map<Text, Taxon> {
  Map.of_pairs([
    ("boar", species("hoofed")),
    ("hoofed", group()),
    ("deer", group("hoofed")),
    ("roe", species("deer")),
    ("fallow", species("deer")),
    ("sika", species("deer")),
    ("dogs", group()),
    ("fox", species("dogs")),
    ("badger", species()),
    ("wildcat", Taxon { ..species(), is_rare: true }),
    ("birds", group()),
  ])
}

pub fn sample_tree() -> Tree { Tree.new(sample_taxa()) }

// The sample's species, in order of place.
pub type Animal = boar | roe | fallow | sika | fox | badger | wildcat

// Reads a list such as "fox wildcat!; deer: roe sika; birds/owls: 30; bats:". Each part has a
// group, unless it's for the top level, and then the species in it. A "!" marks a rare one, and a
// number stands for that many more, which here are owls-0 to owls-29.
pub fn taxa_of(list: Str) -> Map<Text, Taxon> {
  var taxa = Map<Text, Taxon>()
  for section in list.split(';') {
    (before_colon, after_colon) = section.cut(':')
    var parent: Text? = none
    if after_colon is not none {
      for id in before_colon.trim().split('/') {
        taxa[id] = group(parent)
        parent = id
      }
    }

    for word in (after_colon else section).words() {
      if word.to_int() is some(count) {
        for number in 0..count { taxa["{parent else "species"}-{number}"] = species(parent) }
      } else {
        taxa[word.trim_suffix("!")] = Taxon { ..species(parent), is_rare: word.ends_with("!") }
      }
    }
  }

  taxa
}

pub fn tree_of(list: Str) -> Tree { Tree.new(taxa_of(list)) }

test "a written list has its groups, its rare species and its numbered ones" {
  expect taxa_of("wildcat! 1; birds/owls: barn 2; bats:") == Map.of_pairs<Text, Taxon>([
    ("wildcat", Taxon { ..species(), is_rare: true }),
    ("species-0", species()),
    ("birds", group()),
    ("owls", group("birds")),
    ("barn", species("owls")),
    ("owls-0", species("owls")),
    ("owls-1", species("owls")),
    ("bats", group()),
  ])
}

// A taxon to add. `parent` picks one of the groups so far, or the top level.
pub type NewTaxon = group(parent: u8) | species(parent: u8, copies: u8)

// A list of any shape, in which some groups are empty and some are far larger than the rest.
pub fn drawn_taxa(additions: [NewTaxon]) -> Map<Text, Taxon> {
  var taxa = Map<Text, Taxon>(), parents: List<Text?> = [none]
  for at, addition in additions.first_items(12) {
    match addition {
      :group(parent) => {
        taxa["{at}"] = group(parents[Int(parent) % parents.size])
        parents.push("{at}")
      }
      :species(parent, copies) => for number in 0..=Int(copies) % 64 {
        taxa["{at}-{number}"] = species(parents[Int(parent) % parents.size])
      }
    }
  }

  taxa
}
