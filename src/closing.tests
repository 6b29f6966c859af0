// These play whole rounds on a plain State, with simulated volunteers.
import random
import ./experts
import ./labelling
import ./picture { Identification, Picture }
import ./rounds { NewRound }
import ./samples { Animal, sample_taxa }

fn new_trust() -> State {
  var state = State {}
  for id, taxon in sample_taxa() { state.taxa.put(id, taxon) }
  state
}

// A picture's id begins with what it really shows.
fn add_picture(edit state: State, truth: Animal, is_known: Bool) {
  id = "{truth.name} {state.pictures.size()}"
  state.pictures.insert(id, Picture { image: id })
  if is_known { experts.identify(edit state, id, truth.name, "eve") }
}

fn truth_of(id: Str) -> Animal { Animal.from_name(id.cut(' ').0) else panic("it's in the id") }

// Returns false if there's nothing for them to label.
fn label_one(edit state: State, volunteer: Str, says: fn(Animal) -> Animal?) -> Bool {
  key = labelling.deal(edit state, volunteer) else return false
  said = says(truth_of(state.slot(key).picture))
  labelling.answer(edit state, volunteer, key, said.map(animal => Text(animal.name)))
  true
}

fn close_fully(edit state: State) {
  number = state.latest_round()
  begin(edit state, number, Moment.epoch())
  while state.round(number).phase is not :closed { do_batch(edit state, number) }
}

test "long records make for shorter batches, and the same results" {
  var state = new_trust()
  for i in 0..6 { add_picture(edit state, :fox, is_known: i == 0) }
  _ = rounds.open(
    edit state,
    NewRound { policy: Policy { min_answers: 1, threshold_percent: 60 } },
    Moment.epoch(),
  )
  while label_one(edit state, "ann", truth => truth) {}
  var at_once = copy state, batches = 0
  close_fully(edit at_once)

  begin(edit state, 1, Moment.epoch())
  while state.round(1).phase is not :closed {
    do_batch(edit state, 1, max_record_lines: 0)
    batches += 1
  }

  expect batches >= 1 + 5  // one to learn, and one for each waiting picture
  expect state.round(1).totals.settled == 5
  expect state.pictures.all().values() == at_once.pictures.all().values()
}

// ## How good the results are

type Character = careful | muddles_deer | calls_all_roe | guesses

const common: List<Animal> = [:boar, :roe, :fallow, :sika, :fox, :badger]
const deer: List<Animal> = [:roe, :fallow, :sika]

fn answer_by(character: Character, truth: Animal, edit rng: random.Rng) -> Animal {
  guess = common[rng.below(common.size)]
  match character {
    :careful => if rng.chance(0.9) { truth } else { guess }
    :muddles_deer => if deer.has(truth) { deer[rng.below(deer.size)] } else { truth }
    :calls_all_roe => :roe
    :guesses => guess
  }
}

fn is_within(state: State, truth: Animal, taxon: Str) -> Bool {
  var above: Text? = truth.name
  while above is some(id) {
    if id == taxon { return true }
    above = state.taxa.get(id)?.parent
  }

  false
}

// The species with more votes than any other.
fn plurality(state: State, id: Str) -> Animal? {
  reports = reports_in(state.answers.unsealed(id, state.rounds))
  votes = common.map(animal => reports.count(species => species == animal.name))
  most = try votes.max()
  if votes.count(count => count == most) == 1 { common[try votes.find(most)] } else { none }
}

test "with a mixed crowd, results are as sure as the threshold says, and beat a plain vote" {
  var state = new_trust(), rng = random.new(each(1, 2, 3))
  for i in 0..750 {
    add_picture(edit state, common[i % common.size], is_known: i < 150)
  }

  _ = rounds.open(edit state, NewRound { known: 150 }, Moment.epoch())
  for _ in 0..5_000 {
    volunteer = rng.below(12)
    character = Character.all[volunteer % 4]
    answers = Animal.all.map(truth => answer_by(character, truth, edit rng))
    _ = label_one(edit state, "{volunteer}", truth => answers[Int(truth)])
  }

  close_fully(edit state)
  var settled = 0, as_groups = 0, wrong = 0, wrong_by_vote = 0
  for (id, picture) in state.pictures.all().to_list() {
    :settled(verdict.Settlement { taxon, .. }) = picture.stage else continue
    settled += 1
    if state.taxa.get(taxon)?.kind == :group { as_groups += 1 }
    if not is_within(state, truth_of(id), taxon) { wrong += 1 }
    if plurality(state, id) is some(winner) and winner != truth_of(id) { wrong_by_vote += 1 }
  }

  expect settled >= 400 and as_groups >= 50
  expect 100 * wrong <= 5 * settled
  expect 4 * wrong <= wrong_by_vote
}

// ## What holds after any run of steps

type Few = Int where 0 <= it < 4

type Step =
  | add(Animal, Bool)
  | label(Few, Animal?)
  | identify(Few, Animal?)
  | list_as_rare(Animal, Bool)
  | open_or_close

// What the test itself saw happen to an answer.
data Seen {
  volunteer: Text,
  picture: Text,
  said: Animal?,
  is_closed: Bool = false,
  is_marked: Bool = false,
  is_reviewed: Bool = false,
}

test "records and referrals always match a plain log of the answers" (steps: List<Step>) {
  var state = new_trust(), log = List<Seen>(), named = Map<Text, Animal?>()
  policy = Policy { min_answers: 1, threshold_percent: 60, max_rounds: 5 }
  opening: List<Step> = [:add(:fox, true), :add(:roe, false), :add(:roe, false), :open_or_close]
  for step in opening + steps + [:open_or_close] {
    match step {
      :add(truth, is_known) => {
        if is_known { named["{truth.name} {state.pictures.size()}"] = truth }
        add_picture(edit state, truth, is_known)
      }
      :label(number, said) => {
        volunteer = "{number}"
        key = labelling.deal(edit state, volunteer) else continue
        picture = state.slot(key).picture
        expect not log.any(seen => seen.volunteer == volunteer and seen.picture == picture)
        expect label_one(edit state, volunteer, _ => said)
        log.push(Seen { volunteer, picture, said })
      }
      :identify(index, animal) => {
        id = state.pictures.all().keys().get(index) else continue
        experts.identify(edit state, id, animal?.name else "deer", "eve")
        named[id] = animal
        for edit seen in log {
          if seen.picture == id and seen.is_closed { seen.is_reviewed = true }
        }
      }
      :list_as_rare(animal, is_rare) => {
        expect state.taxa.update(animal.name, taxon => { taxon.is_rare = is_rare })
      }
      :open_or_close => if state.rounds.get(state.latest_round())?.phase == :open {
        close_fully(edit state)
        for edit seen in log {
          if seen.is_closed { continue }
          seen.is_closed = true
          seen.is_marked = named.has(seen.picture)
          seen.is_reviewed = named.get(seen.picture) == some(seen.said)
        }
      } else {
        _ = rounds.open(
          edit state,
          NewRound { known: 4, policy },
          Moment.epoch(),
        ) catch error.Error { status: 409, .. } {
          continue
        }
      }
    }

    expect_to_match(state, log, named)
  }
}

// `named` has what experts last said of each picture, which is none for a group.
fn expect_to_match(state: State, log: [Seen], named: Map<Text, Animal?>) {
  var tallies = Map<(Text, Text, Text), Int>(), for_experts = Set<Text>()
  for seen in log {
    said = seen.said else continue
    if seen.is_marked and named[seen.picture] is some(shown) {
      tallies.increment((seen.volunteer, shown.name, said.name))
    }

    is_rare = state.taxa.get(said.name)?.is_rare == true
    if is_rare and seen.is_closed and not seen.is_reviewed { for_experts.add(seen.picture) }
  }

  expect state.tallies.size() == tallies.size
  for key, count in tallies { expect state.tallies.get(key) == count }

  for (id, picture) in state.pictures.all().to_list() {
    if picture.stage is :referred(_) { for_experts.add(id) }
  }

  expect experts.referrals(state, "", 1_000) == for_experts.keys().sorted()
}
