// The routes by which a volunteer is dealt a picture and answers. Nothing here may depend on
// whether a picture is a known one, or on what anyone else has answered, apart from the places that
// were reserved when the round opened. proofs/labelling.stet proves that of `assign` and `answer`,
// so keep any new logic inside those.
part proofs/labelling

import error
import json { Json }
import server/http { Request, Response }
import server/store
import server/verbs { Verbs }
import ./access { Approved }
import ./answers { Answer, Answers }
import ./round { QueueKey, SlotKey, Slots }
import ./state { database, State }
import ./taxonomy { TaxonId }

pub fn add_routes(edit router: http.Router<Text>) {
  router.write("POST /assignments", next_picture)
  router.write("POST /answers", give_answer)
}

data Assignment is Json { round: Int, slot: Int, image: Text }

fn next_picture(approved: Approved, request: Request) -> Response {
  database.write(request, approved.caller, (state, tx) => {
    http.json_of(200, assign(edit state, access.labeller(tx)) else return http.empty(204))
  })
}

fn assign(edit state: State, volunteer: Str) -> Assignment? {
  key = try deal(edit state, volunteer)
  Assignment { round: key.0, slot: key.1, image: state.picture(state.slot(key).picture).image }
}

// A volunteer holds one picture at a time, and is given the same one until they answer or pass, so
// they can't shop around. Returns none if there's nothing for them to label.
pub fn deal(edit state: State, volunteer: Str) -> SlotKey? {
  number = state.latest_round()
  round = try state.rounds.get(number)
  if round.phase is not :open { return none }
  if state.hands.get(volunteer) is some(held) and held.0 == number { return held }

  places = round.policy.answers_per_picture
  search = search_queue(state.slots, state.answers, state.bookmarks, number, places, volunteer)
  skip(edit state.slots, search.skipped, volunteer)
  key = search.found else {
    end: QueueKey = (number + 1, 0, 0)
    if state.bookmarks.get(volunteer) != end { state.bookmarks.put(volunteer, end) }
    return none
  }

  state.bookmarks.put(volunteer, (number, state.slot(key).places_taken(), key.1))
  _ = state.slots.update(key, slot => { slot.dealt += 1 })
  state.hands.put(volunteer, key)
  key
}

fn skip(edit slots: Slots, keys: [SlotKey], volunteer: Text) {
  claim are_skipped(slots, old slots, keys, volunteer)

  for done, key in keys {
    invariant are_skipped(slots, old slots, keys[..done], volunteer)

    _ = slots.update(key, slot => { slot.skipped_by.push_unique(volunteer) })
  }
}

// `skipped` has the slots on the way whose pictures the volunteer labelled in an earlier round.
data Search { found: SlotKey?, skipped: List<SlotKey> }

// This isn't given the pictures or the records, and package.stet lets it ask only whether an answer
// exists, and from which round.
fn search_queue(
  slots: Slots,
  answers: Answers,
  bookmarks: store.Table<Text, QueueKey>,
  number: Int,
  places: Int,
  volunteer: Str,
) -> Search {
  claim if result.found is some(key) {
    slots.row(key) is some(slot)
      and slot.outcome is none
      and answers.row(slot.picture, volunteer) is none
  }

  claim every key in result.skipped { slots.row(key)?.outcome is none }

  start = bookmarks.get(volunteer) else (number, 0, 0)
  var skipped = List<SlotKey>()
  for row in slots.all_by(it => it.queue).under(number).from(start).before((number, places)) {
    slot = row.value()
    labelled_in = answers.round_of(slot.picture, volunteer)
      else return Search { found: row.key(), skipped }
    if labelled_in < number and not slot.skipped_by.has(volunteer) { skipped.push(row.key()) }
  }

  for row in slots.all_by(it => it.reserved).under(number).from(start) {
    if answers.round_of(row.value().picture, volunteer) is none {
      return Search { found: row.key(), skipped }
    }
  }

  Search { found: none, skipped }
}

// `species` has to be sent, so that a client can't pass by mistake. A null is a pass.
data NewAnswer is Json { round: Int, slot: Int, species: TaxonId?? }

fn give_answer(approved: Approved, request: Request, new: NewAnswer) -> Response {
  species = error.check_field("species", new.species, "is needed, and is null for a pass")
  database.write(request, approved.caller, (state, tx) => {
    answer(edit state, access.labeller(tx), (new.round, new.slot), species)
    http.empty(204)
  })
}

pub fn answer(edit state: State, volunteer: Str, key: SlotKey, species: Text?) {
  // An answer that's accepted is saved as it was given. The rules in rules.stet start from there.
  claim if succeeds {
    state.slots.row(key) is some(held)
      and state.answers.row(held.picture, volunteer)
        == Answer { round: key.0, slot: key.1, species }
  }

  (number, slot) = key
  if state.hands.get(volunteer) != key {
    fail error.conflict("that isn't the picture that you're to label", code: "not_assigned")
  }

  var round = state.round(number)
  if round.phase is not :open {
    fail error.conflict("that round is over", code: "round_over")
  }

  if species is some(id) and state.taxa.get(id)?.kind != :species {
    fail error.with_field(error.bad_request("isn't a species on the list"), "species")
  }

  picture = state.slot(key).picture
  if state.answers.round_of(picture, volunteer) is not none {
    panic("nobody is dealt a picture that they've labelled")
  }

  state.answers.put(picture, volunteer, Answer { round: number, slot, species })
  state.hands.remove(volunteer)
  round.answers += 1
  state.rounds.put(number, round)
}
