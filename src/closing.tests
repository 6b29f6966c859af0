// Closing's batches, and its results beside the plain model's. These play rounds on a plain State.
import random
import ./changes { add_member, broken_for, change_by, no_members, set_suspended }
import ./experts
import ./labelling
import ./model { Model }
import ./round { Round, Totals }
import ./rounds { NewRound }
import ./samples { Animal }
import ./trust { add_known, add_picture, close_round, label_all, label_one, new_trust, open_round }

// ## Batches

test "long records make for shorter batches, and the same results" {
  var state = new_trust()
  add_known(edit state, 1, "fox", "fox")
  for _ in 0..5 { _ = add_picture(edit state, "fox") }
  _ = open_round(edit state, NewRound { policy: Policy { min_answers: 1, threshold_percent: 60 } })
  _ = label_all(edit state, "ann", _ => "fox")
  var at_once = copy state, batches = 0
  close_round(edit at_once)

  begin(edit state, 1)
  while state.round(1).phase is not :closed {
    do_batch(edit state, no_members(), 1, max_record_lines: 0)
    batches += 1
  }

  expect batches >= 1 + 5  // one to learn, and one for each waiting picture
  expect state.round(1).totals.settled == 5
  expect state.pictures.all().values() == at_once.pictures.all().values()
}

test "a picture that's identified between batches counts in the weighing of the ones after it" {
  var state = new_trust()
  add_known(edit state, 1, "fox", "fox")
  for _ in 0..3 { _ = add_picture(edit state, "fox") }
  policy = Policy { min_answers: 1, threshold_percent: 60 }
  _ = open_round(edit state, NewRound { policy })
  _ = label_all(edit state, "ann", _ => "fox")
  begin(edit state, 1)
  do_batch(edit state, no_members(), 1)

  left = state.slots.all().values().filter(slot => slot.outcome is none).map(slot => slot.picture)
  experts.identify(edit state, left[1], "fox", "eve")
  do_batch(edit state, no_members(), 1, max_slots: each(1, batch_size))
  while state.round(1).phase is not :closed { do_batch(edit state, no_members(), 1, max_slots: 1) }

  confidences = left.filter_map(id => {
    if state.picture(id).stage is :settled(found) { found.confidence_percent } else { none }
  })

  expect confidences == [83, 88]  // worked by hand, for one right answer on her record and for two
}

// ## What holds after any run of steps

type Few = Int where 0 <= it < 4
type Index = Int where 0 <= it < 8

type Step =
  | add(Animal, Bool)
  | label(Few, Animal?)
  | identify(Index, Animal?, List<Animal>)  // with the rare reports that the expert lists
  | list_as_rare(Animal, Bool)
  | suspend(Few, Bool)  // or let back in
  | open_or_close
  | close_some(Few)  // one batch, so that other steps can come before the next

// The service and its model, side by side.
type Trial {
  state: State,
  members: Members,
  volunteers: List<Text>,  // their ids
  model: Model,
  known_at_close: List<Text> = [],
}

fn Trial.new(policy: Policy) -> Trial {
  var members = no_members()
  volunteers = List.filled_by(4, number => add_member(edit members, "volunteer{number}"))
  Trial { state: new_trust(), members, volunteers, model: Model { policy } }
}

fn Trial.play(edit self, step: Step) {
  phase = @state.rounds.get(@state.latest_round())?.phase else :closed
  match step {
    :add(truth, is_known) => {
      id = add_picture(edit @state, truth.name, known_as: if is_known { truth.name } else { none })
      if is_known { @model.identify(id, truth) }
    }
    :label(number, said) => {
      volunteer = @volunteers[number]
      if @model.suspended.has(volunteer) { return }  // They can't log in.
      key = labelling.deal(edit @state, volunteer) else return
      id = @state.slot(key).picture
      expect label_one(edit @state, volunteer, _ => said.map(animal => Text(animal.name))) == id
      @model.answer(volunteer, id, said)
    }
    :identify(index, animal, listed) => {
      id = @state.pictures.all().keys().get(index) else return
      (taxon, seen) = (animal?.name else "deer", listed.map(species => Text(species.name)))
      if @model.has_unseen_report(id, animal, listed) {
        expect experts.identify(edit @state, id, taxon, "eve", seen) fails error.Error {
          status: 409,
          ..,
        }
      } else {
        @change((state, expert) => experts.identify(edit state, id, taxon, expert, seen))
        @model.identify(id, animal)
      }
    }
    :list_as_rare(animal, is_rare) => {
      expect @state.taxa.update(animal.name, taxon => { taxon.is_rare = is_rare })
      @model.list_as_rare(animal, is_rare)
    }
    :suspend(number, is_suspended) => {
      set_suspended(edit @members, @volunteers[number], is_suspended)
      @model.suspend(@volunteers[number], is_suspended)
    }
    :open_or_close => if phase is :closed {
      new = NewRound { known: 4, policy: @model.policy }
      _ = open_round(edit @state, new, copy @members) catch error.Error { status: 409, .. } {
        return
      }
    } else {
      while not @close_some(batch_size) {}
    }
    :close_some(extra_slots) => if phase is not :closed { _ = @close_some(1 + extra_slots) }
  }

  @model.expect_to_match(@state)
}

// Makes a change for an expert. A rule that refused it would be too strict, and could stop a round
// from ever closing.
fn Trial.change(edit self, make_edit: fn(edit State, Str)) {
  tx = change_by(:expert, copy @members)
  expert = copy tx.user_id
  var after = copy @state
  make_edit(edit after, expert)
  expect broken_for(tx, @state, state => { state = copy after }) == ""
  @state = after
}

// Does one batch, and returns true if that closed the round. The model is only told which pictures
// the batch finished with.
fn Trial.close_some(edit self, max_slots: Size) -> Bool {
  number = @state.latest_round()
  if @state.round(number).phase is :open { @known_at_close = @model.named.keys() }
  begin(edit @state, number)
  before = @state.slots.all().under(number).values()
  members = copy @members
  @change((state, _) => do_batch(edit state, members, number, max_slots))
  after = @state.slots.all().under(number).values()
  for at, slot in after {
    if slot.outcome is some(outcome) and before[at].outcome is none {
      @model.finish(slot.picture, outcome)
    }
  }

  // No answer is weighed until the records have all of this round's known pictures.
  if after.any(slot => slot.outcome is some(:decided(_))) {
    expect before.all(slot => slot.outcome is not none or not @known_at_close.has(slot.picture))
  }

  Round { phase, totals, .. } = @state.round(number)
  expect totals == Totals {
    settled: after.count(slot => slot.outcome is some(:decided(:settled(_)))),
    returned: after.count(slot => slot.outcome is some(:decided(:returned))),
    referred: after.count(slot => slot.outcome is some(:decided(:referred(_)))),
  }

  is_closed = phase is :closed
  expect not is_closed or after.all(slot => slot.outcome is not none)
  is_closed
}

test "records, verdicts and referrals always match a plain log of the answers" (steps: List<Step>) {
  var trial = Trial.new(Policy { min_answers: 1, threshold_percent: 60, max_rounds: 5 })
  opening: List<Step> = [:add(:fox, true), :add(:roe, false), :add(:roe, false), :open_or_close]
  for step in opening + steps + [:open_or_close] { trial.play(step) }
}

// A generated list seldom fills a round, so these runs are long, and take turns as a trust does.
// Experts and coordinators mostly act while a round is closing.
fn play_season(seed: Int) -> Trial {
  var rng = random.new(seed)
  var trial = Trial.new(Policy {
    threshold_percent: 51 + rng.below(49),
    answers_per_picture: 1 + rng.below(4),
    min_answers: 1 + rng.below(3),
    max_rounds: 1 + rng.below(3),
  })

  for _ in 0..4 {
    for i in 0..3 { trial.play(:add(any_animal(edit rng), i == 0)) }
    trial.play(:open_or_close)
    for _ in 0..rng.below(24) {
      trial.play(:label(rng.below(4), if rng.chance(0.15) { none } else { any_animal(edit rng) }))
      if rng.chance(0.03) { trial.play(interruption(edit rng)) }
      if rng.chance(0.05) { trial.play(:suspend(rng.below(4), rng.chance(0.3))) }
    }

    while trial.state.round(trial.state.latest_round()).phase is not :closed {
      trial.play(:close_some(rng.below(4)))
      if rng.chance(0.3) { trial.play(interruption(edit rng)) }
      if rng.chance(0.3) { trial.play(:suspend(rng.below(4), rng.chance(0.3))) }
    }
  }

  trial
}

// It's mostly a deer, so that answers often agree or nearly agree.
fn any_animal(edit rng: random.Rng) -> Animal {
  if rng.chance(0.7) {
    [Animal.roe, Animal.fallow][rng.below(2)]
  } else {
    Animal.all[rng.below(Animal.all.size)]
  }
}

fn interruption(edit rng: random.Rng) -> Step {
  listed = Animal.all.filter(_ => rng.chance(0.5))
  match rng.below(6) {
    0 => :list_as_rare(Animal.all[rng.below(Animal.all.size)], rng.chance(0.5))
    1 => :identify(rng.below(8), none, listed)
    2 => :label(rng.below(4), :fox)
    else => :identify(rng.below(8), any_animal(edit rng), listed)
  }
}

test "they match over several rounds, whatever happens between two batches" (seed: Int) {
  _ = play_season(seed)
}

test "those runs come to every kind of verdict" {
  var kinds = Set<Text>()
  for seed in 0..40 {
    trial = play_season(seed)
    for id, verdict in trial.model.verdicts {
      kinds.add(match verdict {
        :settled(_) if trial.model.rounds[id] > 1 => "settled after being returned"
        :settled(settlement) => "{trial.state.taxa.get(settlement.taxon)?.kind else :species}"
        :returned => "returned"
        :referred(reason) => reason.name
      })
    }
  }

  expect kinds.size == 6
}
