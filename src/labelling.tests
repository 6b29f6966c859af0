// These deal from one round on a plain State. Other writers wait for a deal, so its time matters.
import tasks
import ./round { AnswerCount, Policy, Round }

// Round 2 is open, and each slot's picture is named by the slot's number.
fn with_round(size: Size, answers_per_picture: AnswerCount) -> State {
  var state = State {}
  round = Round {
    policy: Policy { answers_per_picture },
    opened_at: Moment.epoch(),
    size,
    known: 0,
  }

  state.rounds.put(1, Round { ..round, phase: :closed })
  state.rounds.put(2, round)
  for slot in 0..size { state.slots.put((2, slot), Slot { picture: "{slot}" }) }
  state
}

fn label_earlier(edit state: State, volunteer: Str, slot: Int) {
  state.answers.put("{slot}", volunteer, Answer { round: 1, slot, species: none })
}

// Asks for a picture this many times, passing on each, and returns how many were dealt. It fails if
// that takes far longer than it should.
fn ask_quickly(state: State, volunteer: Str, times: Int) -> Int {
  tasks.isolated(limits: tasks.Limits { cpu: :total(10s) }, () => {
    var own = copy state, dealt = 0
    for _ in 0..times {
      key = deal(edit own, volunteer) else continue
      answer(edit own, volunteer, key, none)
      dealt += 1
    }

    dealt
  })
}

test "a volunteer who has labelled half of the largest round before is dealt the rest quickly" {
  set_time_limit(120s)
  var state = with_round(20_000, 5)
  for slot in 0..20_000 by 2 { label_earlier(edit state, "ann", slot) }
  expect ask_quickly(state, "ann", 10_000) == 10_000
}
