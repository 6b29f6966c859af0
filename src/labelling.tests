// These deal from one round on a plain State. Other writers wait for a deal, so its time matters.
import tasks
import ./round { AnswerCount, Policy, Round, Slot }

// Round 2 is open, and each slot's picture is named by the slot's number.
fn with_round(size: Size, answers_per_picture: AnswerCount) -> State {
  var state = State {}
  round = Round {
    policy: Policy { answers_per_picture },
    opened_at: Moment.epoch(),
    size,
    known: 0,
  }

  state.rounds.put(1, Round { ..round, phase: :closed })
  state.rounds.put(2, round)
  for slot in 0..size { state.slots.put((2, slot), Slot { picture: "{slot}" }) }
  state
}

fn label_earlier(edit state: State, volunteer: Str, slot: Int) {
  state.answers.put("{slot}", volunteer, Answer { round: 1, slot, species: none })
}

// Asks for a picture this many times, passing on each, and returns how many were dealt. It fails if
// that takes far longer than it should. A test counts that time in steps, so it's the same
// anywhere.
fn ask_quickly(state: State, volunteer: Str, times: Int) -> Int {
  tasks.isolated(limits: tasks.Limits { cpu: :total(200us * times) }, () => {
    var own = copy state, dealt = 0
    for _ in 0..times {
      key = deal(edit own, volunteer) else continue
      answer(edit own, volunteer, key, none)
      dealt += 1
    }

    dealt
  })
}

test "a volunteer who has labelled half of the largest round before is dealt the rest quickly" {
  set_time_limit(120s)
  var state = with_round(20_000, 5)
  for slot in 0..20_000 by 2 { label_earlier(edit state, "ann", slot) }
  expect ask_quickly(state, "ann", 10_000) == 10_000
}

test "one who has labelled all of it skips it in time, and only once" {
  set_time_limit(120s)
  var state = with_round(20_000, 5)
  for slot in 0..20_000 { label_earlier(edit state, "ann", slot) }
  expect ask_quickly(state, "ann", 5_000) == 0  // That allows a second, as a server's change does.
}

// The pattern says which of every eight slots Ann has labelled before. She goes on asking once
// there's nothing left.
test "dealing stays quick, whatever a volunteer has labelled and however far another has got" (
  pattern: [Bool; 8],
  head_start: u8,
  places: AnswerCount,
) {
  set_time_limit(120s)
  var state = with_round(2_000, places)
  for slot in 0..2_000 {
    if pattern[slot % 8] { label_earlier(edit state, "ann", slot) }
  }

  for _ in 0..7 * Int(head_start) {
    answer(edit state, "bo", deal(edit state, "bo") else panic("there are more"), none)
  }

  left = state.slots.all()
    .to_list()
    .count((((_, at), slot)) => not pattern[at % 8] and slot.dealt < places)
  expect ask_quickly(state, "ann", 3_000) == left
}

type Volunteer = ann | bo | cy | di
type SlotNumber = Int where 0 <= it < 4
type FewPlaces = Int where 1 <= it <= 4

test "a volunteer takes a place in each of the emptiest slots, until one is new to them" (
  earlier: List<(Volunteer, SlotNumber)>,
  turns: List<Volunteer>,
  places: FewPlaces,
) {
  var state = with_round(4, places), takers = List.filled(4, List<Volunteer>())
  labelled = earlier.first_items(6)
  for (volunteer, slot) in labelled { label_earlier(edit state, volunteer.name, slot) }

  // After the drawn turns, everyone asks until there's nothing left.
  for volunteer in turns + List.filled_by(20, turn => Volunteer.all[turn % 4]) {
    free =
      [0, 1, 2, 3].filter(slot => takers[slot].size < places and not takers[slot].has(volunteer))
    var expected: Int? = none
    for slot in free.sorted_by(slot => takers[slot].size) {
      takers[slot].push(volunteer)
      if not labelled.has((volunteer, slot)) {
        expected = slot
        break
      }
    }

    expect pass_on_next(edit state, volunteer.name) == expected
  }
}

// In the second world every picture is fresh, and volunteers pass at once on those that they've
// labelled in the first. Di is new to both.
test "whatever others have labelled before, pictures are dealt just as fresh ones would be" (
  earlier: List<(Volunteer, SlotNumber)>,
  turns: List<Volunteer>,
  places: FewPlaces,
) {
  var reused = with_round(4, places), fresh = with_round(4, places)
  labelled = earlier.filter(((volunteer, _)) => volunteer is not :di).first_items(8)
  for (volunteer, slot) in labelled { label_earlier(edit reused, volunteer.name, slot) }

  for volunteer in turns + List.filled_by(20, turn => Volunteer.all[turn % 4]) {
    var expected = pass_on_next(edit fresh, volunteer.name)
    while labelled.any(((who, slot)) => who == volunteer and expected == slot) {
      expected = pass_on_next(edit fresh, volunteer.name)
    }

    expect pass_on_next(edit reused, volunteer.name) == expected
  }
}

// Returns the number of the slot that they were dealt.
fn pass_on_next(edit state: State, volunteer: Str) -> Int? {
  key = try deal(edit state, volunteer)
  answer(edit state, volunteer, key, none)
  key.1
}
