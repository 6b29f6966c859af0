// These tests break each rule in `State.rules` on purpose. The routes never do, so nothing else
// would notice if a rule were weakened or removed.

import ./answers { Answer }
import ./changes { add_member, broken_for, change_by, no_members, set_suspended }
import ./picture { Identification, Stage }
import ./round { Phase, Policy, Progress }

const fox = Taxon { name: "Fox", kind: :species }

fn round_in(phase: Phase) -> Round {
  Round { policy: Policy {}, opened_at: Moment.epoch(), size: 1, known: 0, phase }
}

fn says_fox(round: Int) -> Answer { Answer { round, slot: 0, species: "fox" } }

fn sample() -> State {
  var state = State {}
  state.taxa.put("fox", fox)
  state.rounds.put(1, round_in(:closed))
  state.rounds.put(2, round_in(:open))
  state.answers.put("old", "ann", says_fox(1))
  state
}

// The rule that a volunteer would break by editing `before` in this way.
fn broken_by(before: State, make_edit: fn(edit State)) -> Text {
  broken_for(change_by(:volunteer), before, make_edit)
}

test "a taxon is never moved or removed" {
  rule = "a taxon is never moved or removed"
  expect broken_by(sample(), state => state.taxa.put("fox", Taxon { ..fox, is_rare: true })) == ""
  expect broken_by(sample(), state => state.taxa.put("fox", Taxon { ..fox, parent: "deer" }))
    == rule
  expect broken_by(sample(), state => state.taxa.put("fox", Taxon { ..fox, kind: :group })) == rule
  expect broken_by(sample(), state => state.taxa.remove("fox")) == rule
}

test "an answer is never changed or removed" {
  rule = "an answer is never changed or removed"
  expect broken_by(sample(), state => state.answers.put("old", "ann", says_fox(2))) == rule
  expect broken_by(sample(), state => { state.answers = Answers.new() }) == rule
}

// The rule that a member would break by answering in a round, under their own name or `author`.
fn broken_by_answer(role: Role, round: Int, author: Text? = none) -> Text {
  tx = change_by(role)
  name = author else tx.user_id
  var before = sample()
  before.slots.put((2, 0), Slot { picture: "new" })
  broken_for(tx, before, state => state.answers.put("new", name, says_fox(round)))
}

test "a volunteer answers for themselves, in an open round" {
  rule = "a volunteer answers for themselves, in an open round"
  expect broken_by_answer(:volunteer, 2) == ""
  expect broken_by_answer(:volunteer, 2, author: "bo") == rule
  expect broken_by_answer(:volunteer, each(1, 3)) == rule
}

test "only a volunteer answers" {
  role = each(Role.all.filter(other => other is not :volunteer))
  expect broken_by_answer(role, 2) == "only a volunteer answers"
}

test "a round never reopens" {
  expect broken_by(sample(), state => state.rounds.put(2, round_in(:closed))) == ""
  expect broken_by(sample(), state => state.rounds.put(1, round_in(:open)))
    == "a round never reopens"
  expect broken_by(sample(), state => state.rounds.remove(1)) == "a round never reopens"
}

test "an answer is sealed while its round is open" {
  var state = sample()
  state.answers.put("old", "bo", says_fox(2))
  expect state.answers.unsealed("old", state.rounds).map(given => given.volunteer) == ["ann"]
}

test "a picture's outcome in a round is final" {
  rule = "a picture's outcome in a round is final"
  var before = closing_sample()
  before.slots.put((1, 0), Slot { picture: "old", outcome: :known })
  returned = Slot { picture: "new", outcome: :decided(:returned) }
  expect broken_by(before, state => state.slots.put((2, 0), returned)) == ""
  expect broken_by(before, state => state.slots.put((1, 0), returned)) == rule
  expect broken_by(before, state => state.slots.remove((each(1, 2), 0))) == rule
}

test "a round keeps its pictures and its policy" {
  rule = "a round keeps its pictures and its policy"
  var before = sample()
  before.slots.put((2, 0), Slot { picture: "new" })
  expect broken_by(before, state => state.slots.put((2, 0), Slot { picture: "other" })) == rule
  expect broken_by(before, state => state.slots.put((2, 1), Slot { picture: "other" })) == rule
  open = round_in(:open)
  edited = each(Round { ..open, size: 0 }, Round { ..open, policy: Policy { min_answers: 1 } })
  expect broken_by(before, state => state.rounds.put(2, edited)) == rule
}

// The sample, with round 2 closing.
fn closing_sample() -> State {
  var state = sample()
  state.rounds.put(2, round_in(:closing(Progress {
    pass: :deciding,
    next_slot: 0,
    due: Moment.epoch(),
  })))

  state.slots.put((2, 0), Slot { picture: "new" })
  state.pictures.put("new", Picture { image: "new.jpg" })
  state
}

// Adds the three answers that a picture needs before it can be settled.
fn add_three_answers(edit state: State, picture: Str) {
  for volunteer in ["bo", "cy", "di"] { state.answers.put(picture, volunteer, says_fox(1)) }
}

test "only closing settles a picture, and never below the threshold" {
  rule = "only closing settles a picture, and never below the threshold"
  (is_closing, confidence_percent, expected) =
    each((true, 95, ""), (true, 94, rule), (false, 95, rule))
  var before = closing_sample()
  add_three_answers(edit before, "new")
  if not is_closing { before.rounds.put(2, round_in(:open)) }
  settlement = Settlement { taxon: "fox", confidence_percent }
  picture = Picture { image: "new.jpg", stage: :settled(settlement) }
  slot = Slot { picture: "new", outcome: :decided(:settled(settlement)) }
  expect broken_by(before, state => state.pictures.put("new", picture)) == expected
  expect broken_by(before, state => state.slots.put((2, 0), slot)) == expected
}

test "a round closes only once every picture has an outcome" {
  var before = sample()
  before.slots.put((2, 0), Slot { picture: "new" })
  expect broken_by(before, state => state.rounds.put(2, round_in(:closed)))
    == "a round closes only once every picture has an outcome"
}

test "a picture with a rare report is never settled or returned" {
  var before = closing_sample()
  add_three_answers(edit before, "old")
  stage = each(Stage.waiting, Stage.settled(Settlement { taxon: "roe", confidence_percent: 99 }))
  picture = Picture { image: "old.jpg", stage }
  expect broken_by(before, state => state.pictures.put("old", picture)) == ""

  before.taxa.put("fox", Taxon { ..fox, is_rare: true })
  expect broken_by(before, state => state.pictures.put("old", picture))
    == "a picture with a rare report is never settled or returned"
}

test "suspended members never make up a settled picture's answers" {
  rule = "suspended members never make up a settled picture's answers"
  var before = closing_sample(), members = no_members()
  third = add_member(edit members, "third")
  (species, is_suspended, expected) =
    each<(Text?, Bool, Text)>(("fox", false, ""), ("fox", true, rule), (none, false, rule))
  for volunteer in ["bo", "cy"] { before.answers.put("new", volunteer, says_fox(2)) }
  before.answers.put("new", third, Answer { round: 2, slot: 0, species })
  set_suspended(edit members, third, is_suspended)

  stage: Stage = :settled(Settlement { taxon: "fox", confidence_percent: 99 })
  settled = Picture { image: "new.jpg", stage }
  tx = change_by(:volunteer, copy members)
  expect broken_for(copy tx, before, state => state.pictures.put("new", settled)) == expected

  before.pictures.put("new", settled)
  reported = Picture { ..settled, unreviewed: ["fox"] }
  expect broken_for(tx, before, state => state.pictures.put("new", reported)) == ""
}

test "an answer is about the picture in its slot" {
  (tx, before) = (change_by(:volunteer), sample())
  name = copy tx.user_id
  expect broken_for(tx, before, state => state.answers.put("new", name, says_fox(2)))
    == "an answer is about the picture in its slot"
}

fn identified(taxon: Str, by: Str = "eve") -> Stage {
  :identified(Identification { taxon, kind: :species, by })
}

test "an outcome comes with the picture's reports" {
  rule = "an outcome comes with the picture's reports"
  var before = closing_sample()
  before.answers.put("new", "bo", says_fox(2))
  slot = Slot { picture: "new", outcome: :decided(:returned) }
  expect broken_by(before, state => state.slots.put((2, 0), slot)) == rule

  before.pictures.put("new", Picture { image: "new.jpg", unreviewed: ["fox"] })
  expect broken_by(before, state => state.slots.put((2, 0), slot)) == ""

  // An open round could still get more of them.
  before.rounds.put(2, round_in(:open))
  expect broken_by(before, state => state.slots.put((2, 0), slot)) == rule
}

test "a known picture's outcome comes with the reports that disagree" {
  (shown, expected) = each(("fox", ""), ("roe", "an outcome comes with the picture's reports"))
  var before = closing_sample()
  before.answers.put("new", "bo", says_fox(2))
  before.pictures.put("new", Picture { image: "new.jpg", stage: identified(shown) })
  broken = broken_by(before, state => {
    state.slots.put((2, 0), Slot { picture: "new", outcome: :known })
    state.tallies.put(("bo", shown, "fox"), 1)
  })

  expect broken == expected
}

test "only an expert clears a report or replaces a result" {
  rule = "only an expert clears a report or replaces a result"
  referred = Picture { image: "new.jpg", stage: :referred(:rare_report), unreviewed: ["fox"] }
  var before = sample()
  before.pictures.put("new", referred)

  role = each(Role.all)
  tx = change_by(role)
  reviewed = Picture { image: "new.jpg", stage: identified("fox", by: tx.user_id) }
  expect broken_for(tx, before, state => state.pictures.put("new", reviewed))
    == if role is :applicant | :volunteer { rule } else { "" }

  dropped = each(
    Picture { ..referred, unreviewed: [] },
    Picture { ..referred, stage: :waiting },
    Picture { ..referred, stage: identified("fox", by: "someone else") },
  )

  expect broken_for(change_by(role), before, state => state.pictures.put("new", dropped)) == rule
  expect broken_for(change_by(role), before, state => state.pictures.remove("new")) == rule
}

const records_rule = "a record counts each marked answer once"

test "a known picture's answer is added to its volunteer's record, once" {
  var before = closing_sample()
  before.answers.put("new", "bo", says_fox(2))
  before.pictures.put("new", Picture { image: "new.jpg", stage: identified("fox") })
  before.tallies.put(("bo", "fox", "fox"), 1)
  (volunteer, count) = (each("bo", "cy"), each(0..4))
  broken = broken_by(before, state => {
    state.slots.put((2, 0), Slot { picture: "new", outcome: :known })
    state.tallies.put((volunteer, "fox", "fox"), count)
  })

  expect broken == if volunteer == "bo" and count == 2 { "" } else { records_rule }
}

test "a record doesn't change by itself, and does when its picture is corrected" {
  var before = sample()
  before.slots.put((1, 0), Slot { picture: "old", outcome: :known })
  before.pictures.put("old", Picture { image: "old.jpg", stage: identified("fox") })
  before.tallies.put(("ann", "fox", "fox"), 1)
  expect broken_by(before, state => state.tallies.put(("ann", "fox", "fox"), 2)) == records_rule
  expect broken_by(before, state => state.tallies.remove(("ann", "fox", "fox"))) == records_rule

  (tx, unmarks, marks) = (change_by(:expert), each(true, false), each(true, false))
  corrected = Picture { image: "old.jpg", stage: identified("roe", by: tx.user_id) }
  broken = broken_for(tx, before, state => {
    state.pictures.put("old", corrected)
    if unmarks { state.tallies.remove(("ann", "fox", "fox")) }
    if marks { state.tallies.put(("ann", "roe", "fox"), 1) }
  })

  expect broken == if unmarks and marks { "" } else { records_rule }
}
