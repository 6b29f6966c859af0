// These play whole rounds on a plain State, with simulated volunteers.
import random
import ./changes { add_member, broken_for, change_by, no_members, set_suspended }
import ./experts
import ./labelling
import ./model { Model }
import ./round { Round, Totals }
import ./rounds { NewRound }
import ./samples { Animal }
import ./taxonomy { Taxon }
import ./trust {
  add_known, add_picture, close_round, label_all, label_one, new_trust, open_round, play_as_named,
}

// A picture's id begins with what it really shows.
fn truth_of(id: Str) -> Animal { Animal.from_name(id.cut(' ').0) else panic("it's in the id") }

test "long records make for shorter batches, and the same results" {
  var state = new_trust()
  add_known(edit state, 1, "fox", "fox")
  for _ in 0..5 { _ = add_picture(edit state, "fox") }
  _ = open_round(edit state, NewRound { policy: Policy { min_answers: 1, threshold_percent: 60 } })
  _ = label_all(edit state, "ann", _ => "fox")
  var at_once = copy state, batches = 0
  close_round(edit at_once)

  begin(edit state, 1)
  while state.round(1).phase is not :closed {
    do_batch(edit state, no_members(), 1, max_record_lines: 0)
    batches += 1
  }

  expect batches >= 1 + 5  // one to learn, and one for each waiting picture
  expect state.round(1).totals.settled == 5
  expect state.pictures.all().values() == at_once.pictures.all().values()
}

test "a picture that's identified between batches counts in the weighing of the ones after it" {
  var state = new_trust()
  add_known(edit state, 1, "fox", "fox")
  for _ in 0..3 { _ = add_picture(edit state, "fox") }
  policy = Policy { min_answers: 1, threshold_percent: 60 }
  _ = open_round(edit state, NewRound { policy })
  _ = label_all(edit state, "ann", _ => "fox")
  begin(edit state, 1)
  do_batch(edit state, no_members(), 1)

  left = state.slots.all().values().filter(slot => slot.outcome is none).map(slot => slot.picture)
  experts.identify(edit state, left[1], "fox", "eve")
  do_batch(edit state, no_members(), 1, max_slots: each(1, batch_size))
  while state.round(1).phase is not :closed { do_batch(edit state, no_members(), 1, max_slots: 1) }

  confidences = left.filter_map(id => {
    if state.picture(id).stage is :settled(found) { found.confidence_percent } else { none }
  })

  expect confidences == [83, 88]  // worked by hand, for one right answer on her record and for two
}

// ## Pictures that are used again

// Plays two rounds, each with 50 new pictures and the same five known ones. The regulars label all
// that they're dealt, and the second round is left open.
fn with_reused_known(regulars: Int) -> State {
  var state = new_trust()
  add_known(edit state, 5, "fox", "fox")
  for number in 1..=2 {
    for _ in 0..50 { _ = add_picture(edit state, "fox") }
    expect open_round(edit state).size == 55
    for regular in 0..regulars { _ = label_all(edit state, "{regular}", _ => "fox") }

    if number == 1 { close_round(edit state) }
  }

  state
}

test "a newcomer's first pictures aren't the known ones that others labelled before" {
  var known = 0
  for _ in 0..20 {
    var state = with_reused_known(regulars: 3)
    for _ in 0..5 {
      id = label_one(edit state, "newcomer", _ => "fox") else panic("each picture has places left")
      if state.picture(id).stage is :identified(_) { known += 1 }
    }
  }

  expect known <= 25  // Chance gives about 9.
}

test "nor are those left for a newcomer once the fresh ones are full" {
  var state = with_reused_known(regulars: 5)
  expect labelling.deal(edit state, "newcomer") is none
}

type UpToFive = Int where 1 <= it <= 5
type FirstTurn = answers | passes | is_away | answers_and_is_suspended

// Five regulars have a turn in the first round, and some of them come back for the second. Any who
// are suspended when it opens may be let back in for that.
test "a newcomer only gets a reused picture without a fresh one while it's short of answers" (
  first_turns: [FirstTurn; 5],
  comes_back: [Bool; 5],
  places: UpToFive,
  min_answers: UpToFive,
) {
  var state = new_trust(), members = no_members(), answers = 0
  regulars = List.filled_by(5, regular => add_member(edit members, "regular{regular}"))
  known = add_picture(edit state, "known", known_as: "fox")
  returned = add_picture(edit state, "returned")
  _ = open_round(edit state, NewRound { policy: Policy { min_answers: 10 } })
  for regular, turn in first_turns {
    if turn is :is_away { continue }
    _ = label_all(edit state, regulars[regular], _ => if turn is :passes { none } else { "fox" })
    set_suspended(edit members, regulars[regular], turn is :answers_and_is_suspended)
    if turn is :answers { answers += 1 }
  }

  close_round(edit state)
  fresh = add_picture(edit state, "fresh")
  policy = Policy { answers_per_picture: places, min_answers }
  _ = open_round(edit state, NewRound { policy }, members)
  var new_answers = 0
  for regular in 0..5 {
    if comes_back[regular] and label_all(edit state, regulars[regular], _ => "fox").has(returned) {
      new_answers += 1
    }
  }

  for newcomer in 0..6 {
    is_short = answers + new_answers < min_answers and new_answers < places
    dealt = label_all(edit state, "newcomer {newcomer}", _ => "fox")
    expect dealt.has(known) == dealt.has(fresh)
    expect dealt.has(returned) == (dealt.has(fresh) or is_short)
    if dealt.has(returned) { new_answers += 1 }
  }
}

// ## How good the results are

type Character = careful | muddles_deer | calls_all_roe | guesses

const common: List<Animal> = [:boar, :roe, :fallow, :sika, :fox, :badger]
const deer: List<Animal> = [:roe, :fallow, :sika]

fn answer_by(character: Character, truth: Animal, edit rng: random.Rng) -> Animal {
  guess = common[rng.below(common.size)]
  match character {
    :careful => if rng.chance(0.9) { truth } else { guess }
    :muddles_deer => if deer.has(truth) { deer[rng.below(deer.size)] } else { truth }
    :calls_all_roe => :roe
    :guesses => guess
  }
}

fn is_within(state: State, truth: Animal, taxon: Str) -> Bool {
  var above: Text? = truth.name
  while above is some(id) {
    if id == taxon { return true }
    above = state.taxa.get(id)?.parent
  }

  false
}

// The species with more votes than any other.
fn plurality(state: State, id: Str) -> Animal? {
  reports = reports_in(state.answers.unsealed(id, state.rounds))
  votes = common.map(animal => reports.count(species => species == animal.name))
  most = try votes.max()
  if votes.count(count => count == most) == 1 { common[try votes.find(most)] } else { none }
}

test "with a mixed crowd, results are as sure as the threshold says, and beat a plain vote" {
  var state = new_trust(), rng = random.new(each(1, 2, 3))
  for i in 0..750 {
    truth = common[i % common.size].name
    _ = add_picture(edit state, truth, known_as: if i < 150 { truth } else { none })
  }

  _ = open_round(edit state, NewRound { known: 150 })
  for _ in 0..5_000 {
    volunteer = rng.below(12)
    character = Character.all[volunteer % 4]
    answers = Animal.all.map(truth => answer_by(character, truth, edit rng))
    _ = label_one(edit state, "{volunteer}", id => answers[Int(truth_of(id))].name)
  }

  close_round(edit state)
  var settled = 0, as_groups = 0, wrong = 0, wrong_by_vote = 0
  for (id, picture) in state.pictures.all().to_list() {
    :settled(verdict.Settlement { taxon, .. }) = picture.stage else continue
    settled += 1
    if state.taxa.get(taxon)?.kind == :group { as_groups += 1 }
    if not is_within(state, truth_of(id), taxon) { wrong += 1 }
    if plurality(state, id) is some(winner) and winner != truth_of(id) { wrong_by_vote += 1 }
  }

  expect settled >= 400 and as_groups >= 50
  expect 100 * wrong <= 5 * settled
  expect 4 * wrong <= wrong_by_vote
}

fn add_group(edit state: State, group: Str, members: [Text]) {
  state.taxa.put(group, Taxon { name: "A group", kind: :group })
  for id in members {
    state.taxa.put(id, Taxon { name: "A species", kind: :species, parent: group })
  }
}

test "a split between deer and stoat isn't settled as a bird, for want of known birds" {
  var state = State {}
  add_group(edit state, "deer", ["roe", "sika"])
  add_group(edit state, "mustelids", ["stoat", "weasel"])
  add_group(edit state, "birds", List.filled_by(30, i => "bird-{i}"))
  lookalikes = [("roe", "sika"), ("sika", "roe"), ("stoat", "weasel"), ("weasel", "stoat")]
  for (shown, lookalike) in lookalikes {
    for i in 0..50 {
      said = if i < 20 { lookalike } else { shown }
      _ = add_picture(edit state, "{said} ".repeat(4), known_as: shown)
    }
  }

  split = add_picture(edit state, "roe roe stoat stoat")
  play_as_named(edit state, volunteers: 4)
  expect state.picture(split).stage == :waiting
}

test "volunteers who call every mammal a fox don't settle a picture as the commonest known one" {
  var state = State {}
  add_group(edit state, "mammals", ["fox", "roe"] + List.filled_by(18, i => "mammal-{i}"))
  for i in 0..30 {
    _ = add_picture(
      edit state,
      "fox ".repeat(5),
      known_as: if i < 26 { "roe" } else { "mammal-{i - 26}" },
    )
  }

  id = add_picture(edit state, "fox ".repeat(5))
  play_as_named(edit state, volunteers: 5)
  expect state.picture(id).settled_as() == "mammals"
}

test "volunteers who guess at deer aren't believed about one, for knowing the other animals" {
  var state = new_trust()
  for i in 0..300 {
    shown = [Animal.fox, Animal.badger, Animal.boar][i % 3]
    _ = add_picture(edit state, "{shown} ".repeat(3), known_as: shown.name)
  }

  for i in 0..30 {
    _ = add_picture(edit state, "{deer[i % 3]} ".repeat(3), known_as: "roe")
  }

  id = add_picture(edit state, "sika sika sika")
  play_as_named(edit state, volunteers: 3)
  expect state.picture(id).settled_as() == "deer"
}

test "a split between two deer isn't settled as a third, because stoats and weasels are muddled" {
  var state = State {}
  add_group(edit state, "deer", ["roe", "fallow", "sika"])
  add_group(edit state, "mustelids", ["stoat", "weasel"])
  for i in 0..240 {
    for shown in ["roe", "fallow"] {
      _ = add_picture(edit state, "{shown} ".repeat(4), known_as: shown)
    }

    said = if i % 2 == 0 { "stoat" } else { "weasel" }
    for shown in ["stoat", "weasel"] {
      _ = add_picture(edit state, "{said} ".repeat(4), known_as: shown)
    }
  }

  split = add_picture(edit state, "roe roe fallow fallow")
  play_as_named(edit state, volunteers: 4)
  expect state.picture(split).settled_as() == "deer"
}

// Plays a round for five volunteers, and returns what each of these pictures is settled as.
fn results_of(edit state: State, scripts: [Str]) -> List<Text> {
  ids = scripts.map(script => add_picture(edit state, script))
  play_as_named(edit state, volunteers: 5)
  ids.map(id => Text(state.picture(id).settled_as() else "returned"))
}

test "an animal that half of them saw isn't settled as an empty frame" {
  var state = State {}
  state.taxa.put("nothing", Taxon { name: "An empty frame", kind: :species })
  add_group(edit state, "mammals", ["fox", "hare"] + List.filled_by(38, i => "mammal-{i}"))
  add_group(edit state, "birds", ["crow"] + List.filled_by(59, i => "bird-{i}"))
  for species in ["nothing", "fox", "crow"] { add_known(edit state, 10, species, species) }

  cases = [
    ("fox fox nothing nothing -", "returned"),
    ("fox hare nothing nothing -", "returned"),
    ("fox crow nothing - -", "returned"),
    ("fox fox fox fox nothing", "fox"),
    ("nothing nothing nothing nothing fox", "nothing"),
  ]

  expect results_of(edit state, cases.map(case => case.0)) == cases.map(case => Text(case.1))
}

test "a tie doesn't go to the deer that has no known pictures" {
  (known_deer, known, birds) = each(("roe", 50, 10), ("sika", 50, 10), ("roe", 20, 300))
  var state = State {}
  add_group(edit state, "deer", ["roe", "sika"])
  add_group(edit state, "mustelids", ["stoat", "weasel"])
  add_group(edit state, "birds", List.filled_by(birds, i => "bird-{i}"))
  add_known(edit state, known, known_deer, known_deer)
  for (shown, lookalike) in [("stoat", "weasel"), ("weasel", "stoat")] {
    add_known(edit state, 19, shown, shown)
    add_known(edit state, 6, shown, lookalike)
  }

  scripts = ["roe roe sika sika -", "sika sika sika sika sika", "roe roe roe roe roe"]
  expect results_of(edit state, scripts) == ["deer", "sika", "roe"]
}

// ## Rare species that nobody named

// Five volunteers call these cats a tabby, and a tabby a fox. So their "tabby" is one of the cats.
// Returns a picture that they'll all say that of.
fn add_misnamed_cats(edit state: State, cats: [Text]) -> Text {
  add_group(edit state, "cats", cats)
  add_group(edit state, "pets", ["tabby"])
  for _ in 0..20 {
    for cat in cats {
      _ = add_picture(edit state, "tabby ".repeat(5), known_as: cat)
    }

    _ = add_picture(edit state, "fox ".repeat(5), known_as: "tabby")
    for animal in common {
      _ = add_picture(edit state, "{animal} ".repeat(5), known_as: animal.name)
    }
  }

  add_picture(edit state, "tabby ".repeat(5))
}

fn list_as_rare(edit state: State, species: [Text]) {
  for id in species {
    expect state.taxa.update(id, taxon => { taxon.is_rare = true })
  }
}

test "a picture goes to an expert when the species that it's settled as is listed as rare" {
  var state = new_trust()
  id = add_misnamed_cats(edit state, ["lynx"])
  play_as_named(edit state, volunteers: 5)
  expect state.picture(id).stage is :settled(found) and found.taxon == "lynx"
  expect experts.referrals(state, "", 10).is_empty()

  list_as_rare(edit state, ["lynx"])
  expect experts.referrals(state, "", 10) == [id]
  experts.identify(edit state, id, "lynx", "eve")
  expect experts.referrals(state, "", 10).is_empty()
}

test "so does one that's settled as a group, once all of its species are listed" {
  var state = new_trust()
  id = add_misnamed_cats(edit state, ["lynx", "manul"])
  list_as_rare(edit state, ["lynx"])
  play_as_named(edit state, volunteers: 5)
  expect state.picture(id).stage is :settled(found) and found.taxon == "cats"
  expect experts.referrals(state, "", 10).is_empty()

  list_as_rare(edit state, ["manul"])
  expect experts.referrals(state, "", 10) == [id]
}

test "a picture isn't settled as a group whose species are all rare" {
  var state = new_trust()
  id = add_misnamed_cats(edit state, ["lynx", "manul"])
  list_as_rare(edit state, ["lynx", "manul"])
  play_as_named(edit state, volunteers: 5)
  expect state.picture(id).stage == :referred(:rare_result)
}

// ## What holds after any run of steps

type Few = Int where 0 <= it < 4
type Index = Int where 0 <= it < 8

type Step =
  | add(Animal, Bool)
  | label(Few, Animal?)
  | identify(Index, Animal?, List<Animal>)  // with the rare reports that the expert lists
  | list_as_rare(Animal, Bool)
  | suspend(Few, Bool)  // or let back in
  | open_or_close
  | close_some(Few)  // one batch, so that other steps can come before the next

// The service and its model, side by side.
type Trial {
  state: State,
  members: Members,
  volunteers: List<Text>,  // their ids
  model: Model,
  known_at_close: List<Text> = [],
}

fn Trial.new(policy: Policy) -> Trial {
  var members = no_members()
  volunteers = List.filled_by(4, number => add_member(edit members, "volunteer{number}"))
  Trial { state: new_trust(), members, volunteers, model: Model { policy } }
}

fn Trial.play(edit self, step: Step) {
  phase = @state.rounds.get(@state.latest_round())?.phase else :closed
  match step {
    :add(truth, is_known) => {
      id = add_picture(edit @state, truth.name, known_as: if is_known { truth.name } else { none })
      if is_known { @model.identify(id, truth) }
    }
    :label(number, said) => {
      volunteer = @volunteers[number]
      if @model.suspended.has(volunteer) { return }  // They can't log in.
      key = labelling.deal(edit @state, volunteer) else return
      id = @state.slot(key).picture
      expect label_one(edit @state, volunteer, _ => said.map(animal => Text(animal.name))) == id
      @model.answer(volunteer, id, said)
    }
    :identify(index, animal, listed) => {
      id = @state.pictures.all().keys().get(index) else return
      (taxon, seen) = (animal?.name else "deer", listed.map(species => Text(species.name)))
      if @model.has_unseen_report(id, animal, listed) {
        expect experts.identify(edit @state, id, taxon, "eve", seen) fails error.Error {
          status: 409,
          ..,
        }
      } else {
        @change((state, expert) => experts.identify(edit state, id, taxon, expert, seen))
        @model.identify(id, animal)
      }
    }
    :list_as_rare(animal, is_rare) => {
      expect @state.taxa.update(animal.name, taxon => { taxon.is_rare = is_rare })
      @model.list_as_rare(animal, is_rare)
    }
    :suspend(number, is_suspended) => {
      set_suspended(edit @members, @volunteers[number], is_suspended)
      @model.suspend(@volunteers[number], is_suspended)
    }
    :open_or_close => if phase is :closed {
      new = NewRound { known: 4, policy: @model.policy }
      _ = open_round(edit @state, new, copy @members) catch error.Error { status: 409, .. } {
        return
      }
    } else {
      while not @close_some(batch_size) {}
    }
    :close_some(extra_slots) => if phase is not :closed { _ = @close_some(1 + extra_slots) }
  }

  @model.expect_to_match(@state)
}

// Makes a change for an expert. A rule that refused it would be too strict, and could stop a round
// from ever closing.
fn Trial.change(edit self, make_edit: fn(edit State, Str)) {
  tx = change_by(:expert, copy @members)
  expert = copy tx.user_id
  var after = copy @state
  make_edit(edit after, expert)
  expect broken_for(tx, @state, state => { state = copy after }) == ""
  @state = after
}

// Does one batch, and returns true if that closed the round. The model is only told which pictures
// the batch finished with.
fn Trial.close_some(edit self, max_slots: Size) -> Bool {
  number = @state.latest_round()
  if @state.round(number).phase is :open { @known_at_close = @model.named.keys() }
  begin(edit @state, number)
  before = @state.slots.all().under(number).values()
  members = copy @members
  @change((state, _) => do_batch(edit state, members, number, max_slots))
  after = @state.slots.all().under(number).values()
  for at, slot in after {
    if slot.outcome is some(outcome) and before[at].outcome is none {
      @model.finish(slot.picture, outcome)
    }
  }

  // No answer is weighed until the records have all of this round's known pictures.
  if after.any(slot => slot.outcome is some(:decided(_))) {
    expect before.all(slot => slot.outcome is not none or not @known_at_close.has(slot.picture))
  }

  Round { phase, totals, .. } = @state.round(number)
  expect totals == Totals {
    settled: after.count(slot => slot.outcome is some(:decided(:settled(_)))),
    returned: after.count(slot => slot.outcome is some(:decided(:returned))),
    referred: after.count(slot => slot.outcome is some(:decided(:referred(_)))),
  }

  is_closed = phase is :closed
  expect not is_closed or after.all(slot => slot.outcome is not none)
  is_closed
}

test "records, verdicts and referrals always match a plain log of the answers" (steps: List<Step>) {
  var trial = Trial.new(Policy { min_answers: 1, threshold_percent: 60, max_rounds: 5 })
  opening: List<Step> = [:add(:fox, true), :add(:roe, false), :add(:roe, false), :open_or_close]
  for step in opening + steps + [:open_or_close] { trial.play(step) }
}

// A generated list seldom fills a round, so these runs are long, and take turns as a trust does.
// Experts and coordinators mostly act while a round is closing.
fn play_season(seed: Int) -> Trial {
  var rng = random.new(seed)
  var trial = Trial.new(Policy {
    threshold_percent: 51 + rng.below(49),
    answers_per_picture: 1 + rng.below(4),
    min_answers: 1 + rng.below(3),
    max_rounds: 1 + rng.below(3),
  })

  for _ in 0..4 {
    for i in 0..3 { trial.play(:add(any_animal(edit rng), i == 0)) }
    trial.play(:open_or_close)
    for _ in 0..rng.below(24) {
      trial.play(:label(rng.below(4), if rng.chance(0.15) { none } else { any_animal(edit rng) }))
      if rng.chance(0.03) { trial.play(interruption(edit rng)) }
      if rng.chance(0.05) { trial.play(:suspend(rng.below(4), rng.chance(0.3))) }
    }

    while trial.state.round(trial.state.latest_round()).phase is not :closed {
      trial.play(:close_some(rng.below(4)))
      if rng.chance(0.3) { trial.play(interruption(edit rng)) }
      if rng.chance(0.3) { trial.play(:suspend(rng.below(4), rng.chance(0.3))) }
    }
  }

  trial
}

// It's mostly a deer, so that answers often agree or nearly agree.
fn any_animal(edit rng: random.Rng) -> Animal {
  if rng.chance(0.7) { deer[rng.below(2)] } else { Animal.all[rng.below(Animal.all.size)] }
}

fn interruption(edit rng: random.Rng) -> Step {
  listed = Animal.all.filter(_ => rng.chance(0.5))
  match rng.below(6) {
    0 => :list_as_rare(Animal.all[rng.below(Animal.all.size)], rng.chance(0.5))
    1 => :identify(rng.below(8), none, listed)
    2 => :label(rng.below(4), :fox)
    else => :identify(rng.below(8), any_animal(edit rng), listed)
  }
}

test "they match over several rounds, whatever happens between two batches" (seed: Int) {
  _ = play_season(seed)
}

test "those runs come to every kind of verdict" {
  var kinds = Set<Text>()
  for seed in 0..40 {
    trial = play_season(seed)
    for id, verdict in trial.model.verdicts {
      kinds.add(match verdict {
        :settled(_) if trial.model.rounds[id] > 1 => "settled after being returned"
        :settled(settlement) => "{trial.state.taxa.get(settlement.taxon)?.kind else :species}"
        :returned => "returned"
        :referred(reason) => reason.name
      })
    }
  }

  expect kinds.size == 6
}
