// The steps that tests on a plain State share, to play a trust's rounds with no server.
import server/members { Members }
import ./changes { no_members }
import ./closing
import ./experts
import ./labelling
import ./picture { Picture }
import ./round { Round }
import ./rounds { NewRound }
import ./samples { sample_taxa }
import ./state { State }
import ./taxonomy { Taxon }

pub fn new_trust(taxa: Map<Text, Taxon> = sample_taxa()) -> State {
  var state = State {}
  for id, taxon in taxa { state.taxa.put(id, taxon) }
  state
}

// Returns the picture's id, which is `name` and then a number.
pub fn add_picture(edit state: State, name: Str, known_as: Str? = none) -> Text {
  id = "{name} {state.pictures.size()}"
  state.pictures.insert(id, Picture { image: id })
  if known_as is some(species) { experts.identify(edit state, id, species, "eve") }
  id
}

// With no `members`, nobody is suspended.
pub fn open_round(
  edit state: State,
  new: NewRound = NewRound {},
  take members: Members? = none,
) -> Round {
  (number, round) = rounds.open(edit state, members else no_members(), new, Moment.epoch())
  expect number == state.latest_round()
  round
}

// Returns the id of the picture that they were dealt, if any. `says` is given that id, and returns
// none for a pass.
pub fn label_one(edit state: State, volunteer: Str, says: fn(Str) -> Text?) -> Text? {
  key = try labelling.deal(edit state, volunteer)
  picture = state.slot(key).picture
  labelling.answer(edit state, volunteer, key, says(picture))
  picture
}

// Labels all that the volunteer is dealt, and returns those pictures' ids.
pub fn label_all(edit state: State, volunteer: Str, says: fn(Str) -> Text?) -> List<Text> {
  var pictures = List<Text>()
  while label_one(edit state, volunteer, says) is some(picture) { pictures.push(picture) }
  pictures
}

pub fn close_round(edit state: State) {
  number = state.latest_round()
  closing.begin(edit state, number)
  while state.round(number).phase is not :closed {
    closing.do_batch(edit state, no_members(), number)
  }
}

// Plays a whole round. A picture's name lists what each volunteer says of it, as in "roe fox -",
// where a hyphen is a pass.
pub fn play_as_named(edit state: State, volunteers: Int) {
  _ = open_round(edit state, NewRound { known: 1_000 })
  for volunteer in 0..volunteers {
    _ = label_all(edit state, "{volunteer}", id => {
      said = id.words().list()[volunteer]
      if said == "-" { none } else { said }
    })
  }

  close_round(edit state)
}

// Adds known pictures of a species, which are named so that up to five volunteers say `said`.
pub fn add_known(edit state: State, count: Int, shown: Str, said: Str) {
  for _ in 0..count {
    _ = add_picture(edit state, "{said} ".repeat(5), known_as: shown)
  }
}
