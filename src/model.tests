// A slow, plain model of the service, written from NOTES.md. It keeps a log of the answers, and
// works everything out from that each time. It mustn't call the code that it checks.
import ./experts
import ./round { Outcome, Policy }
import ./samples { Animal }
import ./state { State }
import ./verdict { Settlement, Verdict }

// What happened to an answer. It's finished once closing has given its picture an outcome.
data Seen {
  volunteer: Text,
  picture: Text,
  said: Animal?,
  is_finished: Bool = false,
  is_marked: Bool = false,
  is_reviewed: Bool = false,
}

pub data Model {
  policy: Policy,
  verdicts: Map<Text, Verdict> = Map(),  // each picture's latest
  rounds: Map<Text, Int> = Map(),        // how many have counted for each picture
  log: List<Seen> = [],
  named: Map<Text, Animal?> = Map(),  // what experts last said of a picture, or none for a group
  rare: List<Animal> = [:wildcat],
  suspended: List<Text> = [],
}

pub fn Model.answer(edit self, volunteer: Str, picture: Str, said: Animal?) {
  expect not @log.any(seen => seen.volunteer == volunteer and seen.picture == picture)
  @log.push(Seen { volunteer, picture, said })
}

pub fn Model.identify(edit self, picture: Str, animal: Animal?) {
  @named[picture] = animal
  for edit seen in @log {
    if seen.picture == picture and seen.is_finished { seen.is_reviewed = true }
  }
}

// Whether the picture has a rare report that an expert who names `animal` hasn't listed.
pub fn Model.has_unseen_report(self, picture: Str, animal: Animal?, listed: [Animal]) -> Bool {
  @log.any(seen => {
    seen.picture == picture
      and seen.is_finished
      and not seen.is_reviewed
      and seen.said is some(said)
      and @rare.has(said)
      and said != animal
      and not listed.has(said)
  })
}

pub fn Model.list_as_rare(edit self, animal: Animal, is_rare: Bool) {
  @rare.retain(other => other != animal)
  if is_rare { @rare.push(animal) }
}

pub fn Model.suspend(edit self, volunteer: Text, is_suspended: Bool) {
  @suspended.retain(other => other != volunteer)
  if is_suspended { @suspended.push(volunteer) }
}

// Closing has got to this picture, and given it this outcome.
pub fn Model.finish(edit self, picture: Str, outcome: Outcome) {
  expect (outcome is :known) == @named.has(picture)
  for edit seen in @log {
    if seen.picture != picture or seen.is_finished { continue }
    seen.is_finished = true
    seen.is_marked = @named.has(picture)
    seen.is_reviewed = @named.get(picture) == some(seen.said)
  }

  :decided(verdict) = outcome else return
  expect @verdicts.get(picture) is none | some(:returned)
  if @log.count(seen => seen.picture == picture) >= @policy.min_answers {
    @rounds.increment(picture)
  }

  expect [-rounding, rounding].map(error => @verdict_on(picture, error)).has(verdict)
  @verdicts[picture] = verdict
}

// The service rounds each of 7 weights to a billionth of the largest. So a share that's this close
// to a whole percentage may fall on either side of it.
const rounding = 1e-6

// The sample's taxa that hold any species, with each ahead of the groups that it's in.
fn narrowest_first() -> List<(Text, List<Animal>)> {
  groups: List<(Text, List<Animal>)> = [
    ("dogs", [:fox]),
    ("deer", [:roe, :fallow, :sika]),
    ("hoofed", [:boar, :roe, :fallow, :sika]),
  ]

  Animal.all.map<(Text, List<Animal>)>(animal => (animal.name, [animal])) + groups
}

// The hoofed animals, the dogs, the badger and the wildcat have a quarter each, as there are no
// birds. The boar has half of the first, and the three deer share the rest.
table starting_share(animal: Animal) -> F64 {
  :fox or :badger or :wildcat => 1.0 / 4.0
  :boar                       => 1.0 / 8.0
  :roe or :fallow or :sika    => 1.0 / 24.0
}

fn Model.is_all_rare(self, taxon: Str) -> Bool {
  narrowest_first().any(((id, animals)) => id == taxon and animals.all(animal => @rare.has(animal)))
}

// `error` is added to each group's percentage.
fn Model.verdict_on(self, picture: Str, error: F64) -> Verdict {
  all_reports = @log.filter(seen => seen.picture == picture and seen.said is not none)
  if @rare.any(animal => all_reports.any(seen => seen.said == animal)) {
    return :referred(:rare_report)
  }

  reports = all_reports.filter(seen => not @suspended.has(seen.volunteer))
  var likelihoods = Animal.all.map(shown => {
    var product = starting_share(shown)
    for seen in reports {
      if seen.said is some(said) { product *= @chance(seen.volunteer, shown, said) }
    }

    product
  })

  @keep_ties(edit likelihoods, reports, Animal.all)
  for (taxon, animals) in narrowest_first() {
    percent = 100.0 * animals.sum(animal => likelihoods[Int(animal)]) / likelihoods.sum() + error
    if reports.size < @policy.min_answers or percent < F64(@policy.threshold_percent) { continue }
    if @is_all_rare(taxon) { return :referred(:rare_result) }
    return :settled(Settlement { taxon, confidence_percent: percent.to_int_clamped(0, 100) })
  }

  if (@rounds.get(picture) else 0) < @policy.max_rounds { :returned } else { :referred(:undecided) }
}

// The sample's choices. The fox is all that `dogs` holds, so that group isn't one.
fn options_among(animals: [Animal]) -> List<List<Animal>> {
  match animals.size {
    7 => [[:boar, :roe, :fallow, :sika], [:fox], [:badger], [:wildcat]]
    4 => [[:boar], [:roe, :fallow, :sika]]
    3 => [[:roe], [:fallow], [:sika]]
    else => []
  }
}

fn total_of(animals: [Animal], weights: [F64]) -> F64 {
  animals.sum(animal => weights[Int(animal)])
}

// The service lists the species in order of name, and takes the first of those that are level.
fn likeliest_of(animals: [Animal], weights: [F64]) -> Animal {
  animals.sorted_by(animal => animal.name).first_where(animal => {
    animals.all(other => weights[Int(other)] - weights[Int(animal)] <= 1e-9 * weights[Int(animal)])
  }) else panic("one of them is the likeliest")
}

fn naming(animals: [Animal], reports: [Seen]) -> List<Seen> {
  reports.filter(seen => seen.said is some(said) and animals.has(said))
}

// Limits the lead of the likeliest option among these animals, and then does the same inside it.
fn Model.keep_ties(self, edit weights: [F64], reports: [Seen], animals: [Animal]) {
  options = options_among(animals)
  leader = options.max_by(option => total_of(option, weights)) else return
  (best, leading, total) =
    (likeliest_of(leader, weights), total_of(leader, weights), total_of(animals, weights))
  backers = naming(leader, reports)
  is_misnamed = backers.is_empty() and reports.any(seen => {
    @record(seen.volunteer).any(pair => pair.0 == best)
      and seen.said is some(said)
      and @sign_of(said, best, seen) < -0.4
  })

  fit = Animal.all.map(animal => weights[Int(animal)] / starting_share(animal))
  leading_fit = leader.map(animal => fit[Int(animal)]).max() else panic("no option is empty")
  for rival in options {
    if rival == leader { continue }
    other = likeliest_of(rival, weights)
    var least = 0.0
    for animal in rival {
      if not backers.is_empty() and not naming([animal], reports).is_empty() { continue }
      least = max(least, leading * min(fit[Int(animal)] / leading_fit, 1.0))
    }

    dissenters = naming(rival, reports)
    (pros, cons) = (@strengths(backers, best, other), @strengths(dissenters, best, other))
    left_over = if pros.sum() > cons.sum() { 1.0 - cons.sum() / pros.sum() } else { 0.0 }
    is_outvoted = left_over > 0.0 and pros.count(pro => pro > 0.4) > cons.count(con => con > 0.4)
    if not (dissenters.is_empty() or is_outvoted or is_misnamed) {
      odds = (left_over * backers.sum(seen => max(@sign_of(best, other, seen), 0.0))).exp()
      least = max(least, leading / odds)
    }

    weights[Int(other)] += max(least - total_of(rival, weights), 0.0)
  }

  scale = total / total_of(animals, weights)
  for animal in animals { weights[Int(animal)] *= scale }
  @keep_ties(edit weights, reports, leader)
}

// How well each of these volunteers tells two species apart.
fn Model.strengths(self, reports: [Seen], a: Animal, b: Animal) -> List<F64> {
  reports.map(seen => max(min(@sign_of(a, b, seen), @sign_of(b, a, seen)), 0.01))
}

fn Model.sign_of(self, named: Animal, other: Animal, seen: Seen) -> F64 {
  @chance(seen.volunteer, named, named).ln() - @chance(seen.volunteer, other, named).ln()
}

// What each known picture showed, and what the volunteer said of it.
fn Model.record(self, volunteer: Str) -> List<(Animal, Animal)> {
  @log
    .filter(seen => seen.volunteer == volunteer and seen.is_marked)
    .filter_map(seen => { (try @named[seen.picture], try seen.said) })
}

fn Model.chance(self, volunteer: Str, shown: Animal, said: Animal) -> F64 {
  chance_by_record(@record(volunteer), shown, said)
}

// One known picture in a record, with how much it counts beside the others.
data Mark { shown: Animal, said: Animal, weight: F64 }

// The species of each ever narrower taxon that holds this one, starting with the top level's.
fn taxa_holding(animal: Animal, among: [Animal] = Animal.all) -> List<List<Animal>> {
  option = options_among(among).first_where(each => each.has(animal)) else return []
  [option] + taxa_holding(animal, option)
}

// The chance that a volunteer who is shown one species names another, as src/profile.stet and
// the files that it names describe it.
pub fn chance_by_record(pairs: [(Animal, Animal)], shown: Animal, said: Animal) -> F64 {
  record = pairs.map(pair => {
    Mark {
      shown: pair.0,
      said: pair.1,
      weight: 1.0 / F64(pairs.count(each => each.0 == pair.0) + 2),
    }
  })

  in_groups = taxa_holding(:roe)[..2].flat_map(group => trials(record, group, _ => 1.0))
  muddling = rate(in_groups, 0.125)

  var chance = 1.0, assumed = 0.5, animals = copy Animal.all[..]
  for option in taxa_holding(said) {
    apparent = rate(trials(record, animals, _ => 1.0), assumed)
    fork = Fork { animals, apparent, marks: marks_for(animals, record) }
    chance *= fork.chance(shown, option, assumed)

    by_luck = apparent * fork.portion(option)
    skilled = (1.0 - apparent) / (1.0 - apparent + by_luck)
    assumed = 1.0 - skilled * (1.0 - muddling)
    animals = option
  }

  stock = Animal.all.map(name => {
    wrong = record.count(mark => mark.said == name and mark.shown != name)
    others = record.count(mark => mark.said != name)
    F64(max(wrong - others - 1, 0)) / F64(wrong + others + 2)
  })

  stock[Int(said)] + (1.0 - stock.sum()) * chance
}

// One picture's part in a rate, which is `hit` out of `weight`.
data Trial { count: F64, weight: F64, hit: F64 }

fn rate(trials: [Trial], assumed: F64, strength: F64 = 2.0) -> F64 {
  if trials.is_empty() { return assumed }
  count = trials.sum(trial => trial.count)
  seen = trials.sum(trial => trial.hit) / trials.sum(trial => trial.weight)
  min(assumed + (seen - assumed) * count / (count + strength), 1.0)
}

// The chances that they've had to show that they guess among these animals.
fn trials(marks: [Mark], animals: [Animal], part_of: fn(Mark) -> F64) -> List<Trial> {
  marks.filter(mark => animals.has(mark.shown) and animals.has(mark.said)).map(mark => {
    (right, part) = (taxa_holding(mark.shown, animals)[0], part_of(mark))
    risk = F64(animals.size - right.size) / F64(animals.size)
    Trial {
      count: if mark.said == mark.shown { part } else { part * risk },
      weight: mark.weight * part * risk,
      hit: if right.has(mark.said) { 0.0 } else { mark.weight * part },
    }
  })
}

// The marks whose answer is one of these animals. Those on other animals' pictures need a pattern.
fn marks_for(animals: [Animal], record: [Mark]) -> List<Mark> {
  marks = record.filter(mark => animals.has(mark.said))
  strays = marks.filter(mark => not animals.has(mark.shown))
  is_lopsided = options_among(animals).any(option => {
    (all, chance) = (F64(strays.size), F64(option.size) / F64(animals.size))
    F64(strays.count(mark => option.has(mark.said)) - 1)
      > all * chance + 3.0 * (all * chance * (1.0 - chance)).sqrt()
  })

  is_repeated = strays.any(stray => strays.count(other => other == stray) >= 3)
  if is_lopsided or is_repeated { marks } else { marks.filter(mark => animals.has(mark.shown)) }
}

// A choice among these animals.
data Fork { animals: List<Animal>, apparent: F64, marks: List<Mark> }

fn Fork.portion(self, option: [Animal]) -> F64 { F64(option.size) / F64(@animals.size) }

// For each taxon that holds this animal and not the whole fork, the marks on its pictures.
fn Fork.marks_near(self, animal: Animal) -> List<List<Mark>> {
  taxa_holding(animal)
    .filter(taxon => not @animals.all(each => taxon.has(each)))
    .map(taxon => @marks.filter(mark => taxon.has(mark.shown)))
}

fn Fork.marks_outside(self, option: [Animal]) -> List<Mark> {
  @marks.filter(mark => not option.has(mark.shown))
}

// How much of this answer is put down to a habit.
fn Fork.habit_in(self, mark: Mark) -> F64 {
  option = taxa_holding(mark.said, @animals)[0]
  if option.has(mark.shown) { return 0.0 }
  parts = (@marks_near(mark.shown) + [@marks_outside(option)]).map(marks => {
    (all, wrong) = (F64(marks.size), F64(marks.count(each => option.has(each.said))))
    guesses = marks.sum(each => if @animals.has(each.shown) { @apparent } else { 1.0 })
    expected = guesses * @portion(option)
    (wrong - expected - 1.0) * all / (all - expected) / wrong
  })

  max(parts.max() else 0.0, 0.0)
}

fn Fork.habit_rate(self, marks: [Mark], option: [Animal], assumed: F64) -> F64 {
  rate(
    marks.map(mark => Trial {
      count: 1.0,
      weight: mark.weight,
      hit: if option.has(mark.said) { mark.weight * @habit_in(mark) } else { 0.0 },
    }),
    assumed,
  )
}

fn Fork.chance(self, shown: Animal, chosen: [Animal], assumed: F64) -> F64 {
  options = options_among(@animals)
  var habits = options.map(option => @habit_rate(@marks_outside(option), option, 0.0))
  (total, most) = (habits.sum(), F64(@marks.size) / F64(@marks.size + 2))
  if total > most { habits = habits.map(habit => habit * most / total) }

  var guessing = if @animals.has(shown) {
    rate(trials(@marks, @animals, mark => 1.0 - @habit_in(mark)), assumed)
  } else {
    1.0
  }

  for marks in @marks_near(shown) {
    for at, option in options { habits[at] = @habit_rate(marks, option, habits[at]) }
    own = rate(trials(marks, @animals, mark => 1.0 - @habit_in(mark)), guessing, strength: 1.0)
    guessing = max(guessing, own)
  }

  habit = habits[options.find_where(option => option == chosen) else panic("it's an option")]
  otherwise = guessing * @portion(chosen) + if chosen.has(shown) { 1.0 - guessing } else { 0.0 }
  habit + (1.0 - habits.sum()) * otherwise
}

pub fn Model.expect_to_match(self, state: State) {
  var tallies = Map<(Text, Text, Text), Int>(), for_experts = Set<Text>()
  for seen in @log {
    said = seen.said else continue
    if seen.is_marked and @named[seen.picture] is some(shown) {
      tallies.increment((seen.volunteer, shown.name, said.name))
    }

    if @rare.has(said) and seen.is_finished and not seen.is_reviewed {
      for_experts.add(seen.picture)
    }
  }

  expect state.tallies.size() == tallies.size
  for key, count in tallies { expect state.tallies.get(key) == count }

  for (id, picture) in state.pictures.all().to_list() {
    verdict = @verdicts.get(id) else :returned
    is_rare_result = verdict is :settled(found) and @is_all_rare(found.taxon)
    if (verdict is :referred(_) or is_rare_result) and not @named.has(id) { for_experts.add(id) }
    expect match picture.stage {
      :identified(found) =>
        @named.get(id) is some(named) and found.taxon == (named?.name else "deer")
      :waiting => not @named.has(id) and verdict is :returned
      :settled(settlement) => not @named.has(id) and verdict == :settled(settlement)
      :referred(reason) => not @named.has(id) and verdict == :referred(reason)
    }
  }

  expect experts.referrals(state, "", 1_000) == for_experts.keys().sorted()
}
