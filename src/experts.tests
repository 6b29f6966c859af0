// The experts' queue, when the answers point to a rare species that nobody named. These play rounds
// on a plain State.
import ./samples { Animal, sample_taxa, taxa_of }
import ./trust { add_known, add_picture, new_trust, play_as_named }

// Five volunteers call these cats a tabby, and a tabby a fox. So their "tabby" is one of the cats.
// Returns the trust, and a picture that they'll all say that of.
fn with_misnamed_cats(cats: [Text]) -> (State, Text) {
  var taxa = sample_taxa()
  for id, taxon in taxa_of("cats: {cats.join(" ")}; pets: tabby") { taxa[id] = taxon }
  var state = new_trust(taxa)
  for cat in cats { add_known(edit state, 20, cat, "tabby") }
  add_known(edit state, 20, "tabby", "fox")
  for animal in Animal.all {
    if animal is not :wildcat { add_known(edit state, 20, animal.name, animal.name) }
  }

  id = add_picture(edit state, "tabby ".repeat(5))
  (state, id)
}

fn list_as_rare(edit state: State, species: [Text]) {
  for id in species {
    expect state.taxa.update(id, taxon => { taxon.is_rare = true })
  }
}

test "a picture goes to an expert when the species that it's settled as is listed as rare" {
  var (state, id) = with_misnamed_cats(["lynx"])
  play_as_named(edit state, volunteers: 5)
  expect state.picture(id).stage is :settled(found) and found.taxon == "lynx"
  expect referrals(state, "", 10).is_empty()

  list_as_rare(edit state, ["lynx"])
  expect referrals(state, "", 10) == [id]
  identify(edit state, id, "lynx", "eve")
  expect referrals(state, "", 10).is_empty()
}

test "so does one that's settled as a group, once all of its species are listed" {
  var (state, id) = with_misnamed_cats(["lynx", "manul"])
  list_as_rare(edit state, ["lynx"])
  play_as_named(edit state, volunteers: 5)
  expect state.picture(id).stage is :settled(found) and found.taxon == "cats"
  expect referrals(state, "", 10).is_empty()

  list_as_rare(edit state, ["manul"])
  expect referrals(state, "", 10) == [id]
}

test "a picture isn't settled as a group whose species are all rare" {
  var (state, id) = with_misnamed_cats(["lynx", "manul"])
  list_as_rare(edit state, ["lynx", "manul"])
  play_as_named(edit state, volunteers: 5)
  expect state.picture(id).stage == :referred(:rare_result)
}
