// How pictures that were in an earlier round are dealt. These play rounds on a plain State.
import ./answers { Answer }
import ./changes { add_member, broken_for, change_by, no_members, set_suspended }
import ./labelling
import ./picture { Identification, Picture, Stage }
import ./round { AnswerCount, Slot }
import ./rounds { NewRound }
import ./trust { add_known, add_picture, close_round, label_all, label_one, new_trust, open_round }

// ## Beside fresh pictures

// Plays two rounds, each with 50 new pictures and the same five known ones. The regulars label all
// that they're dealt, and the second round is left open.
fn with_reused_known(regulars: Int) -> State {
  var state = new_trust()
  add_known(edit state, 5, "fox", "fox")
  for number in 1..=2 {
    for _ in 0..50 { _ = add_picture(edit state, "fox") }
    expect open_round(edit state).size == 55
    for regular in 0..regulars { _ = label_all(edit state, "{regular}", _ => "fox") }

    if number == 1 { close_round(edit state) }
  }

  state
}

test "a newcomer's first pictures aren't the known ones that others labelled before" {
  var known = 0
  for _ in 0..20 {
    var state = with_reused_known(regulars: 3)
    for _ in 0..5 {
      id = label_one(edit state, "newcomer", _ => "fox") else panic("each picture has places left")
      if state.picture(id).stage is :identified(_) { known += 1 }
    }
  }

  expect known <= 25  // Chance gives about 9.
}

test "nor are those left for a newcomer once the fresh ones are full" {
  var state = with_reused_known(regulars: 5)
  expect labelling.deal(edit state, "newcomer") is none
}

type UpToFive = Int where 1 <= it <= 5
type FirstTurn = answers | passes | is_away | answers_and_is_suspended

// Five regulars have a turn in the first round, and some of them come back for the second. Any who
// are suspended when it opens may be let back in for that.
test "a newcomer only gets a reused picture without a fresh one while it's short of answers" (
  first_turns: [FirstTurn; 5],
  comes_back: [Bool; 5],
  places: UpToFive,
  min_answers: UpToFive,
) {
  var state = new_trust(), members = no_members(), answers = 0
  regulars = List.filled_by(5, regular => add_member(edit members, "regular{regular}"))
  known = add_picture(edit state, "known", known_as: "fox")
  returned = add_picture(edit state, "returned")
  _ = open_round(edit state, NewRound { policy: Policy { min_answers: 10 } })
  for regular, turn in first_turns {
    if turn is :is_away { continue }
    _ = label_all(edit state, regulars[regular], _ => if turn is :passes { none } else { "fox" })
    set_suspended(edit members, regulars[regular], turn is :answers_and_is_suspended)
    if turn is :answers { answers += 1 }
  }

  close_round(edit state)
  fresh = add_picture(edit state, "fresh")
  policy = Policy { answers_per_picture: places, min_answers }
  _ = open_round(edit state, NewRound { policy }, members)
  var new_answers = 0
  for regular in 0..5 {
    if comes_back[regular] and label_all(edit state, regulars[regular], _ => "fox").has(returned) {
      new_answers += 1
    }
  }

  for newcomer in 0..6 {
    is_short = answers + new_answers < min_answers and new_answers < places
    dealt = label_all(edit state, "newcomer {newcomer}", _ => "fox")
    expect dealt.has(known) == dealt.has(fresh)
    expect dealt.has(returned) == (dealt.has(fresh) or is_short)
    if dealt.has(returned) { new_answers += 1 }
  }
}

// ## In a round that an older release left open, with no skips counted

const names: List<Text> = ["known", "fresh", "returned", "also fresh"]

// The regulars labelled the known and the returned picture in round 1. In round 2 they've been
// dealt both fresh ones, and then been told that there's nothing left.
fn left_by_older_release(regulars: [Text], places: AnswerCount) -> State {
  var state = State {}
  fox: Stage = :identified(Identification { taxon: "fox", kind: :species, by: "eve" })
  policy = Policy { answers_per_picture: places }
  round = Round { policy, opened_at: Moment.epoch(), size: names.size, known: 1 }
  state.rounds.put(1, Round { ..round, phase: :closed })
  state.rounds.put(2, round)
  for slot, id in names {
    is_fresh = id.ends_with("fresh")
    state.pictures.put(id, Picture { image: id, stage: if id == "known" { fox } else { :waiting } })
    state.slots.put((2, slot), Slot {
      picture: id,
      dealt: if is_fresh { regulars.size } else { 0 },
    })

    for regular in regulars {
      state.answers.put(id, regular, Answer {
        round: if is_fresh { 2 } else { 1 },
        slot,
        species: "fox",
      })
    }
  }

  for regular in regulars { state.bookmarks.put(regular, (2, places, 0)) }
  state
}

fn dealt_to_newcomer(take state: State) -> List<Text> {
  label_all(edit state, "newcomer", _ => none)
}

test "an older release's open round deals to a newcomer as if it had counted skips" {
  everyone: List<Text> = ["ann", "bo", "cy"]
  (regulars, places, expected) = each((3, 5, names), (3, 3, []), (2, 2, ["returned"]))
  var state = left_by_older_release(everyone[..regulars], places)
  expect broken_for(change_by(:applicant), state, after => catch_up(edit after, no_members())) == ""
  catch_up(edit state, no_members())
  expect dealt_to_newcomer(state) == expected
}

test "a skip isn't counted before the volunteer has come to it, or twice" {
  var state = left_by_older_release(["ann"], 5)
  state.bookmarks.put("ann", (2, 0, 1))
  catch_up(edit state, no_members())
  expect state.slots.all().values().map(slot => slot.skipped_by.size) == [1, 0, 0, 0]

  expect labelling.deal(edit state, "ann") is none
  catch_up(edit state, no_members())
  expect state.slots.all().values().map(slot => slot.skipped_by.size) == [1, 0, 1, 0]
}

test "an older release's open round reserves places for the answers of those suspended now" {
  var members = no_members()
  id = add_member(edit members, "ann")
  set_suspended(edit members, id, true)
  var state = left_by_older_release([id, "bo", "cy"], 3)
  catch_up(edit state, members)
  expect dealt_to_newcomer(copy state) == ["returned"]

  // That number stands, even if they're let back in before another restart.
  catch_up(edit state, no_members())
  expect dealt_to_newcomer(state) == ["returned"]
}
