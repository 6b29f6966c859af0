// These start from a round as an older release left it, with no skips counted.
import ./answers { Answer }
import ./changes { add_member, broken_for, change_by, no_members, set_suspended }
import ./labelling
import ./picture { Identification, Picture, Stage }
import ./round { AnswerCount, Slot }
import ./trust { label_all }

const names: List<Text> = ["known", "fresh", "returned", "also fresh"]

// The regulars labelled the known and the returned picture in round 1. In round 2 they've been
// dealt both fresh ones, and then been told that there's nothing left.
fn left_by_older_release(regulars: [Text], places: AnswerCount) -> State {
  var state = State {}
  fox: Stage = :identified(Identification { taxon: "fox", kind: :species, by: "eve" })
  policy = Policy { answers_per_picture: places }
  round = Round { policy, opened_at: Moment.epoch(), size: names.size, known: 1 }
  state.rounds.put(1, Round { ..round, phase: :closed })
  state.rounds.put(2, round)
  for slot, id in names {
    is_fresh = id.ends_with("fresh")
    state.pictures.put(id, Picture { image: id, stage: if id == "known" { fox } else { :waiting } })
    state.slots.put((2, slot), Slot {
      picture: id,
      dealt: if is_fresh { regulars.size } else { 0 },
    })

    for regular in regulars {
      state.answers.put(id, regular, Answer {
        round: if is_fresh { 2 } else { 1 },
        slot,
        species: "fox",
      })
    }
  }

  for regular in regulars { state.bookmarks.put(regular, (2, places, 0)) }
  state
}

fn dealt_to_newcomer(take state: State) -> List<Text> {
  label_all(edit state, "newcomer", _ => none)
}

test "an older release's open round deals to a newcomer as if it had counted skips" {
  everyone: List<Text> = ["ann", "bo", "cy"]
  (regulars, places, expected) = each((3, 5, names), (3, 3, []), (2, 2, ["returned"]))
  var state = left_by_older_release(everyone[..regulars], places)
  expect broken_for(change_by(:applicant), state, after => catch_up(edit after, no_members())) == ""
  catch_up(edit state, no_members())
  expect dealt_to_newcomer(state) == expected
}

test "a skip isn't counted before the volunteer has come to it, or twice" {
  var state = left_by_older_release(["ann"], 5)
  state.bookmarks.put("ann", (2, 0, 1))
  catch_up(edit state, no_members())
  expect state.slots.all().values().map(slot => slot.skipped_by.size) == [1, 0, 0, 0]

  expect labelling.deal(edit state, "ann") is none
  catch_up(edit state, no_members())
  expect state.slots.all().values().map(slot => slot.skipped_by.size) == [1, 0, 1, 0]
}

test "an older release's open round reserves places for the answers of those suspended now" {
  var members = no_members()
  id = add_member(edit members, "ann")
  set_suspended(edit members, id, true)
  var state = left_by_older_release([id, "bo", "cy"], 3)
  catch_up(edit state, members)
  expect dealt_to_newcomer(copy state) == ["returned"]

  // That number stands, even if they're let back in before another restart.
  catch_up(edit state, no_members())
  expect dealt_to_newcomer(state) == ["returned"]
}
