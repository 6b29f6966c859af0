// A slow, plain model of the service, written from NOTES.md. It keeps a log of the answers, and
// works everything out from that each time. It mustn't call the code that it checks.
import ./experts
import ./round { Outcome, Policy }
import ./samples { Animal }
import ./state { State }
import ./verdict { Settlement, Verdict }

// What happened to an answer. It's finished once closing has given its picture an outcome.
data Seen {
  volunteer: Text,
  picture: Text,
  said: Animal?,
  is_finished: Bool = false,
  is_marked: Bool = false,
  is_reviewed: Bool = false,
}

pub data Model {
  policy: Policy,
  verdicts: Map<Text, Verdict> = Map(),  // each picture's latest
  rounds: Map<Text, Int> = Map(),        // how many have counted for each picture
  log: List<Seen> = [],
  named: Map<Text, Animal?> = Map(),  // what experts last said of a picture, or none for a group
  rare: List<Animal> = [:wildcat],
  suspended: List<Text> = [],
}

pub fn Model.answer(edit self, volunteer: Str, picture: Str, said: Animal?) {
  expect not @log.any(seen => seen.volunteer == volunteer and seen.picture == picture)
  @log.push(Seen { volunteer, picture, said })
}

pub fn Model.identify(edit self, picture: Str, animal: Animal?) {
  @named[picture] = animal
  for edit seen in @log {
    if seen.picture == picture and seen.is_finished { seen.is_reviewed = true }
  }
}

// Whether the picture has a rare report that an expert who names `animal` hasn't listed.
pub fn Model.has_unseen_report(self, picture: Str, animal: Animal?, listed: [Animal]) -> Bool {
  @log.any(seen => {
    seen.picture == picture
      and seen.is_finished
      and not seen.is_reviewed
      and seen.said is some(said)
      and @rare.has(said)
      and said != animal
      and not listed.has(said)
  })
}

pub fn Model.list_as_rare(edit self, animal: Animal, is_rare: Bool) {
  @rare.retain(other => other != animal)
  if is_rare { @rare.push(animal) }
}

pub fn Model.suspend(edit self, volunteer: Text, is_suspended: Bool) {
  @suspended.retain(other => other != volunteer)
  if is_suspended { @suspended.push(volunteer) }
}

// Closing has got to this picture, and given it this outcome.
pub fn Model.finish(edit self, picture: Str, outcome: Outcome) {
  expect (outcome is :known) == @named.has(picture)
  for edit seen in @log {
    if seen.picture != picture or seen.is_finished { continue }
    seen.is_finished = true
    seen.is_marked = @named.has(picture)
    seen.is_reviewed = @named.get(picture) == some(seen.said)
  }

  :decided(verdict) = outcome else return
  expect @verdicts.get(picture) is none | some(:returned)
  if @log.count(seen => seen.picture == picture) >= @policy.min_answers {
    @rounds.increment(picture)
  }

  expect [-rounding, rounding].map(error => @verdict_on(picture, error)).has(verdict)
  @verdicts[picture] = verdict
}

// The service rounds each of 7 weights to a billionth of the largest. So a share that's this close
// to a whole percentage may fall on either side of it.
const rounding = 1e-6

// The sample's taxa that hold any species, with each ahead of the groups that it's in.
fn narrowest_first() -> List<(Text, List<Animal>)> {
  groups: List<(Text, List<Animal>)> = [
    ("dogs", [:fox]),
    ("deer", [:roe, :fallow, :sika]),
    ("hoofed", [:boar, :roe, :fallow, :sika]),
  ]

  Animal.all.map<(Text, List<Animal>)>(animal => (animal.name, [animal])) + groups
}

// The hoofed animals, the dogs, the badger and the wildcat have a quarter each, as there are no
// birds. The boar has half of the first, and the three deer share the rest.
table starting_share(animal: Animal) -> F64 {
  :fox or :badger or :wildcat => 1.0 / 4.0
  :boar                       => 1.0 / 8.0
  :roe or :fallow or :sika    => 1.0 / 24.0
}

fn Model.is_all_rare(self, taxon: Str) -> Bool {
  narrowest_first().any(((id, animals)) => id == taxon and animals.all(animal => @rare.has(animal)))
}

// `error` is added to each group's percentage.
fn Model.verdict_on(self, picture: Str, error: F64) -> Verdict {
  all_reports = @log.filter(seen => seen.picture == picture and seen.said is not none)
  if @rare.any(animal => all_reports.any(seen => seen.said == animal)) {
    return :referred(:rare_report)
  }

  reports = all_reports.filter(seen => not @suspended.has(seen.volunteer))
  var likelihoods = Animal.all.map(shown => {
    var product = starting_share(shown)
    for seen in reports {
      if seen.said is some(said) { product *= @chance(seen.volunteer, shown, said) }
    }

    product
  })

  @keep_ties(edit likelihoods, reports, Animal.all)
  for (taxon, animals) in narrowest_first() {
    percent = 100.0 * animals.sum(animal => likelihoods[Int(animal)]) / likelihoods.sum() + error
    if reports.size < @policy.min_answers or percent < F64(@policy.threshold_percent) { continue }
    if @is_all_rare(taxon) { return :referred(:rare_result) }
    return :settled(Settlement { taxon, confidence_percent: percent.to_int_clamped(0, 100) })
  }

  if (@rounds.get(picture) else 0) < @policy.max_rounds { :returned } else { :referred(:undecided) }
}

// The sample's choices. The fox is all that `dogs` holds, so that group isn't one.
fn options_among(animals: [Animal]) -> List<List<Animal>> {
  match animals.size {
    7 => [[:boar, :roe, :fallow, :sika], [:fox], [:badger], [:wildcat]]
    4 => [[:boar], [:roe, :fallow, :sika]]
    3 => [[:roe], [:fallow], [:sika]]
    else => []
  }
}

fn total_of(animals: [Animal], weights: [F64]) -> F64 {
  animals.sum(animal => weights[Int(animal)])
}

fn likeliest_of(animals: [Animal], weights: [F64]) -> Animal {
  animals.max_by(animal => weights[Int(animal)]) else panic("no option is empty")
}

fn naming(animals: [Animal], reports: [Seen]) -> List<Seen> {
  reports.filter(seen => seen.said is some(said) and animals.has(said))
}

// Limits the lead of the likeliest option among these animals, and then does the same inside it.
fn Model.keep_ties(self, edit weights: [F64], reports: [Seen], animals: [Animal]) {
  options = options_among(animals)
  leader = options.max_by(option => total_of(option, weights)) else return
  (best, leading, total) =
    (likeliest_of(leader, weights), total_of(leader, weights), total_of(animals, weights))
  backers = naming(leader, reports)
  is_misnamed = backers.is_empty()
    and reports.any(seen => seen.said is some(said) and @sign_of(said, best, seen) < -0.4)

  for rival in options {
    dissenters = naming(rival, reports)
    if rival == leader or dissenters.is_empty() or is_misnamed { continue }
    other = likeliest_of(rival, weights)
    (pros, cons) = (@strengths(backers, best, other), @strengths(dissenters, best, other))
    left_over = if pros.sum() > cons.sum() { 1.0 - cons.sum() / pros.sum() } else { 0.0 }
    if left_over > 0.0 and pros.count(pro => pro > 0.4) > cons.count(con => con > 0.4) { continue }
    odds = (left_over * backers.sum(seen => max(@sign_of(best, other, seen), 0.0))).exp()
    weights[Int(other)] += max(leading / odds - total_of(rival, weights), 0.0)
  }

  scale = total / total_of(animals, weights)
  for animal in animals { weights[Int(animal)] *= scale }
  @keep_ties(edit weights, reports, leader)
}

// How well each of these volunteers tells two species apart.
fn Model.strengths(self, reports: [Seen], a: Animal, b: Animal) -> List<F64> {
  reports.map(seen => max(min(@sign_of(a, b, seen), @sign_of(b, a, seen)), 0.01))
}

fn Model.sign_of(self, named: Animal, other: Animal, seen: Seen) -> F64 {
  @chance(seen.volunteer, named, named).ln() - @chance(seen.volunteer, other, named).ln()
}

// What each known picture showed, and what the volunteer said of it.
fn Model.record(self, volunteer: Str) -> List<(Animal, Animal)> {
  @log
    .filter(seen => seen.volunteer == volunteer and seen.is_marked)
    .filter_map(seen => { (try @named[seen.picture], try seen.said) })
}

fn is_deer(animal: Animal) -> Bool { animal is :roe | :fallow | :sika }

// The chance that a volunteer who is shown one species names another, as src/weighing.stet
// describes it. In the sample, only the deer have siblings.
fn Model.chance(self, volunteer: Str, shown: Animal, said: Animal) -> F64 {
  record = @record(volunteer)
  mistakes = record.filter(line => line.0 != line.1)
  wild = mistakes.filter(line => not (is_deer(line.0) and is_deer(line.1)))
  blind = (F64(wild.size) + if is_deer(shown) { 0.75 } else { 1.0 }) / F64(record.size + 2)
  habit = (F64(wild.count(line => line.1 == said)) + 10.0 / 7.0) / F64(wild.size + 10)

  // These are shares of the answers that aren't blind.
  muddled = if is_deer(shown) { deer_muddles(record, 1.0 - blind) } else { List.filled(7, 0.0) }
  guess = muddled[Int(said)] + if said == shown { 1.0 - muddled.sum() } else { 0.0 }
  learned = (F64(record.count(line => line == (shown, said))) + 4.0 * guess)
    / F64(record.count(line => line.0 == shown) + 4)
  blind * habit + (1.0 - blind) * learned
}

// How often they give each answer for a deer without recognizing it, as a share of `not_blind`.
fn deer_muddles(record: [(Animal, Animal)], not_blind: F64) -> List<F64> {
  on_deer = record.filter(line => is_deer(line.0))
  mix_ups = F64(on_deer.count(line => is_deer(line.1) and line.0 != line.1))
  per_deer = (mix_ups + 4.0 * (mix_ups + 0.25) / F64(record.size + 2)) / F64(on_deer.size + 4)
  shares = Animal.all.map(said => {
    if not is_deer(said) { return 0.0 }
    others = on_deer.filter(line => line.0 != said)
    imagined = min(5.0, 10.0 / per_deer * not_blind / 3.0)
    (F64(others.count(line => line.1 == said)) + imagined) / (F64(others.size) + 10.0 / per_deer)
      / not_blind
  })

  shares.map(share => share / max(shares.sum(), 1.0))
}

pub fn Model.expect_to_match(self, state: State) {
  var tallies = Map<(Text, Text, Text), Int>(), for_experts = Set<Text>()
  for seen in @log {
    said = seen.said else continue
    if seen.is_marked and @named[seen.picture] is some(shown) {
      tallies.increment((seen.volunteer, shown.name, said.name))
    }

    if @rare.has(said) and seen.is_finished and not seen.is_reviewed {
      for_experts.add(seen.picture)
    }
  }

  expect state.tallies.size() == tallies.size
  for key, count in tallies { expect state.tallies.get(key) == count }

  for (id, picture) in state.pictures.all().to_list() {
    verdict = @verdicts.get(id) else :returned
    is_rare_result = verdict is :settled(found) and @is_all_rare(found.taxon)
    if (verdict is :referred(_) or is_rare_result) and not @named.has(id) { for_experts.add(id) }
    expect match picture.stage {
      :identified(found) =>
        @named.get(id) is some(named) and found.taxon == (named?.name else "deer")
      :waiting => not @named.has(id) and verdict is :returned
      :settled(settlement) => not @named.has(id) and verdict == :settled(settlement)
      :referred(reason) => not @named.has(id) and verdict == :referred(reason)
    }
  }

  expect experts.referrals(state, "", 1_000) == for_experts.keys().sorted()
}
