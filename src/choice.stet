// How one volunteer chooses at one fork, once their answer has got that far.
//
// First they may follow a habit, which is a mistake that they repeat more than guessing explains.
// If not, they may guess, and then each option is as likely as the number of species in it. If not,
// they're right. Someone who has come to a fork that the picture isn't in can only guess.
//
// Both rates start from the fork as a whole, and are then corrected for each taxon by its own known
// pictures. Those can only raise the rate of guessing. Otherwise a dissenting answer would count
// most against the species that has had the most known pictures.
import ./forks { Forks, Node, Place, whole_list }

// What's assumed about a rate counts for as much as this many known pictures.
pub const assumption_strength = 2.0

// It counts for less against a taxon's own signs of guessing, as that's the safer way to be wrong.
const benefit_of_doubt = 1.0

// A line of a record. `weight` is how much it counts beside other species' lines. It's less than 1
// for all of a species' lines together, so that a common species can't drown out the rest.
pub data Line { shown: Place, said: Place, count: F64, weight: F64 }

// How often something happened on some known pictures. `hits` is the weight of those where it did.
pub data Rate { pictures: F64 = 0.0, weight: F64 = 0.0, hits: F64 = 0.0 }

pub fn Rate.add(edit self, other: Rate, part: F64 = 1.0) {
  @pictures += other.pictures * part
  @weight += other.weight * part
  @hits += other.hits * part
}

// What's assumed, corrected by the pictures.
pub fn Rate.estimate(self, assumed: F64, strength: F64 = assumption_strength) -> F64 {
  if @pictures == 0.0 { return assumed }
  min((strength * assumed * @weight + @pictures * @hits) / ((strength + @pictures) * @weight), 1.0)
}

// What a line shows about guessing, at the fork where `right` was the option to choose. A guess
// only shows if it misses, so a picture counts for as much as the chance of that. But an answer
// that went on to name the very species was no guess, however large the option.
pub fn Line.guesses(self, right: Node) -> Rate {
  would_miss = 1.0 - right.portion
  Rate {
    pictures: @count * if @said == @shown { 1.0 } else { would_miss },
    weight: @weight * would_miss,
    hits: if right.holds(@said) { 0.0 } else { @weight },
  }
}

// What they do when they're shown some taxon. `kept` is how much of a fork's habit is left after
// the taxon's own pictures, and `habit_free` is how often they follow none.
data Manner { kept: F64, habit_free: F64, guessing: F64 }

fn Manner.lucky(self, option: Node) -> F64 { @habit_free * @guessing * option.portion }
fn Manner.skilled(self) -> F64 { @habit_free * (1.0 - @guessing) }

// Their manner for the species from the end of the previous span to the end of this one.
data Span { end: Place, manner: Manner }

// A habit of choosing some option for these species. Its chance is `rate` times their `kept`.
data Habit { first: Place, end: Place, rate: F64 }

pub type Choice {
  apparent_guessing: F64,  // the rate of guessing, if none of their mistakes were a habit
  spans: List<Span> = [],

  // These are by the option's rank. `lines` has those that chose it, if it's another fork.
  habits: List<List<Habit>>,
  lines: List<List<Line>>,
}

// The chance that they choose this option when they're shown this species.
pub fn Choice.chance(self, option: Node, shown: Place) -> F64 {
  manner = @spans[@span_of(shown)].manner
  var habit = 0.0
  for each in @habits[option.rank] {
    if each.first > shown { break }
    if shown < each.end { habit += each.rate }
  }

  chance = manner.kept * habit + manner.lucky(option)
  if option.holds(shown) { chance + manner.skilled() } else { chance }
}

// The same, for each species. It's several times as fast as asking for each in turn.
pub fn Choice.find_chances(self, edit chances: [F64], option: Node) {
  chances.fill(0.0)
  for habit in @habits[option.rank] {
    for edit chance in chances[habit.first..habit.end] { chance += habit.rate }
  }

  var at = 0
  for Span { end, manner } in @spans {
    (kept, lucky) = (manner.kept, manner.lucky(option))
    for edit chance in chances[at..end] { chance = kept * chance + lucky }
    at = end
  }

  at = @span_of(option.first)
  for shown in option.first..option.end {
    if @spans[at].end == shown { at += 1 }
    chances[shown] += @spans[at].manner.skilled()
  }
}

fn Choice.span_of(self, species: Place) -> Size {
  @spans.partition_point(span => span.end <= species)
}

// Learns how they choose inside one of this choice's options. `muddling` is how often they're taken
// to guess in a group, apart from when they only got to it by a lucky guess.
pub fn Choice.inside(self, option: Node, muddling: F64, forks: Forks) -> Choice {
  lucky = @apparent_guessing * option.portion
  assumed = muddling + (1.0 - muddling) * lucky / (lucky + 1.0 - @apparent_guessing)
  Choice.new(option, @lines[option.rank], assumed, forks)
}

// ## Learning a choice from a record

// A line whose answer got to the fork. `chosen` is an option's rank, and `by_habit` is the part of
// it that's put down to a habit.
data Mark { line: Line, chosen: Size, is_mistake: Bool, guesses: Rate, by_habit: F64 = 0.0 }

// `lines` are those whose answer is in the fork, in order of the species shown. `assumed` is the
// rate of guessing to start from.
pub fn Choice.new(fork: Node, lines: [Line], assumed: F64, forks: Forks) -> Choice {
  var marks = List<Mark>(), guesses = Rate {}
  var lines_by_option = List.filled(fork.options.size, List<Line>())
  skips_strays = not strays_have_a_pattern(fork, lines, forks)
  for line in lines {
    chosen = forks.option_for(line.said, fork)
    if not chosen.options.is_empty() { lines_by_option[chosen.rank].push(line) }
    if skips_strays and not fork.holds(line.shown) { continue }
    own = if fork.holds(line.shown) {
      line.guesses(forks.option_for(line.shown, fork))
    } else {
      Rate {}
    }

    guesses.add(own)
    marks.push(Mark {
      line,
      chosen: chosen.rank,
      is_mistake: not chosen.holds(line.shown),
      guesses: own,
    })
  }

  var learner = Learner {
    fork,
    forks,
    sums: List.filled(fork.options.size, 0.0),
    choice: Choice {
      apparent_guessing: guesses.estimate(assumed),
      habits: List.filled(fork.options.size, List<Habit>()),
      lines: lines_by_option,
    },
  }

  learner.learn(edit marks, assumed)
  take learner.choice
}

// Strays are answers that came to the fork for a picture that isn't in it. Most are scattered at
// random, and searching those for habits would double the time that closing takes. So they only
// count if one was given three times, or an option has three standard deviations more than its
// portion.
fn strays_have_a_pattern(fork: Node, lines: [Line], forks: Forks) -> Bool {
  var chosen = List.filled(fork.options.size, 0.0), strays = 0.0
  for line in lines {
    if fork.holds(line.shown) { continue }
    if line.count >= 3.0 { return true }
    chosen[forks.option_for(line.said, fork).rank] += line.count
    strays += line.count
  }

  strays > 0.0 and fork.options.any(at => {
    Node { rank, portion, .. } = forks.nodes[at]
    expected = strays * portion
    chosen[rank] - expected - 1.0 > 3.0 * (expected * (1.0 - portion)).sqrt()
  })
}

type Learner {
  fork: read Node,
  forks: read Forks,
  choice: Choice,
  sums: List<F64>,  // room to add something up for each option, which is left at 0
  done: Place = 0,  // where the spans so far end
}

fn Learner.learn(edit self, edit marks: [Mark], assumed: F64) {
  everything = @forks.nodes[whole_list]
  wrong_for = @pictures_outside_each_option(marks)
  @find_shared_habits(edit marks, wrong_for)
  @find_habits(edit marks, everything)

  var guesses = Rate {}
  for mark in marks { guesses.add(mark.guesses, 1.0 - mark.by_habit) }
  habit_free = 1.0 - @add_shared_habits(marks, wrong_for)
  manner = Manner { kept: 1.0, habit_free, guessing: guesses.estimate(assumed) }
  @add_spans(marks, everything, manner)
}

// Only those can show a habit of choosing it, so being right about it by luck is no defence.
fn Learner.pictures_outside_each_option(self, marks: [Mark]) -> List<Rate> {
  var all = Rate {}, outside = List.filled(@sums.size, Rate {})
  for mark in marks {
    pictures = Rate { pictures: mark.line.count, weight: mark.line.weight }
    all.add(pictures)
    if not @fork.holds(mark.line.shown) { continue }
    outside[@forks.option_for(mark.line.shown, @fork).rank].add(pictures, -1.0)
  }

  for edit rate in outside { rate.add(all) }
  outside
}

// Looks for habits that show on all of the pictures together.
fn Learner.find_shared_habits(edit self, edit marks: [Mark], wrong_for: [Rate]) {
  var strays = 0.0
  for mark in marks {
    if mark.is_mistake { @sums[mark.chosen] += mark.line.count }
    if not @fork.holds(mark.line.shown) { strays += mark.line.count }
  }

  for edit mark in marks {
    if not mark.is_mistake { continue }
    pictures = wrong_for[mark.chosen].pictures
    guesses = strays + @choice.apparent_guessing * (pictures - strays)
    mark.by_habit = beyond_chance(@sums[mark.chosen], pictures, guesses * @portion_of(mark))
  }

  @sums.fill(0.0)
}

// Adds the habits that every species starts with, and returns how often they follow one of those.
fn Learner.add_shared_habits(edit self, marks: [Mark], wrong_for: [Rate]) -> F64 {
  var pictures = 0.0, rates = List.filled(wrong_for.size, 0.0)
  for mark in marks {
    pictures += mark.line.count
    rates[mark.chosen] += mark.line.weight * mark.by_habit
  }

  for rank, edit rate in rates {
    if rate > 0.0 { rate = Rate { ..wrong_for[rank], hits: rate }.estimate(0.0) }
  }

  // As they were measured on different pictures, they can add up to too much.
  total = rates.sum()
  habitual = min(total, pictures / (pictures + assumption_strength))
  end = @forks.nodes[whole_list].end
  for rank, rate in rates {
    if rate == 0.0 { continue }
    @choice.habits[rank].push(Habit { first: 0, end, rate: rate * habitual / total })
  }

  habitual
}

fn Learner.portion_of(self, mark: Mark) -> F64 { @forks.nodes[@fork.options[mark.chosen]].portion }

fn Learner.holds_the_fork(self, node: Node) -> Bool {
  node.first <= @fork.first and @fork.end <= node.end
}

// Looks for habits that show on a node's own pictures, and then on those of each node inside it.
fn Learner.find_habits(edit self, edit marks: [Mark], node: Node) {
  if marks.sum(mark => if mark.is_mistake { mark.line.count } else { 0.0 }) <= 1.0 { return }
  if not @holds_the_fork(node) {
    var pictures = 0.0
    for mark in marks {
      pictures += mark.line.count
      @sums[mark.chosen] += mark.line.count
    }

    guesses = pictures * if @fork.holds(node.first) { @choice.apparent_guessing } else { 1.0 }
    for edit mark in marks {
      if not mark.is_mistake { continue }
      part = beyond_chance(@sums[mark.chosen], pictures, guesses * @portion_of(mark))
      mark.by_habit = max(mark.by_habit, part)
    }

    for mark in marks { @sums[mark.chosen] = 0.0 }
  }

  var start = 0
  while start < marks.size and not node.options.is_empty() {
    inner = @forks.option_for(marks[start].line.shown, node)
    end = end_of_run(marks, start, inner)

    // allow(may-not-terminate): it goes one level down the list, which has at most ten
    @find_habits(edit marks[start..end], inner)
    start = end
  }
}

// Where the marks on a node's pictures end.
fn end_of_run(marks: [Mark], start: Size, node: Node) -> Size {
  var end = start
  while end < marks.size and marks[end].line.shown < node.end { end += 1 }
  end
}

// The part of these mistakes that's left after those that guessing is expected to make on so many
// pictures. One more than that is always put down to luck.
fn beyond_chance(mistakes: F64, pictures: F64, expected: F64) -> F64 {
  excess = mistakes - expected - 1.0
  if excess > 0.0 { excess * pictures / ((pictures - expected) * mistakes) } else { 0.0 }
}

// Adds the spans for a node, given their manner for whatever is around it.
fn Learner.add_spans(edit self, marks: [Mark], node: Node, around: Manner) {
  manner = if @holds_the_fork(node) { around } else { @correct(around, marks, node) }
  var start = 0
  while start < marks.size and not node.options.is_empty() {
    inner = @forks.option_for(marks[start].line.shown, node)
    end = end_of_run(marks, start, inner)
    @extend_to(inner.first, manner)

    // allow(may-not-terminate): it goes one level down the list, which has at most ten
    @add_spans(marks[start..end], inner, manner)
    start = end
  }

  @extend_to(node.end, manner)
}

// Gives this manner to the species before `end` that have none yet.
fn Learner.extend_to(edit self, end: Place, manner: Manner) {
  if end <= @done { return }
  outside = Manner { ..manner, guessing: 1.0 }
  @add_span(min(end, @fork.first), outside)
  @add_span(min(end, @fork.end), manner)
  @add_span(end, outside)
}

fn Learner.add_span(edit self, end: Place, manner: Manner) {
  if end <= @done { return }
  @choice.spans.push(Span { end, manner })
  @done = end
}

// Corrects a manner by a node's own pictures, and adds the habits that they show.
fn Learner.correct(edit self, around: Manner, marks: [Mark], node: Node) -> Manner {
  var habitual = Rate {}, guesses = Rate {}
  for mark in marks {
    weight = mark.line.weight
    habitual.add(Rate { pictures: mark.line.count, weight, hits: weight * mark.by_habit })
    guesses.add(mark.guesses, 1.0 - mark.by_habit)
    @sums[mark.chosen] += weight * mark.by_habit
  }

  kept = around.kept * assumption_strength / (assumption_strength + habitual.pictures)
  for mark in marks {
    hits = replace(edit @sums[mark.chosen], 0.0)
    if hits == 0.0 { continue }
    rate = Rate { ..habitual, hits }.estimate(0.0) / kept
    @choice.habits[mark.chosen].push(Habit { first: node.first, end: node.end, rate })
  }

  Manner {
    kept,
    habit_free: 1.0 - habitual.estimate(1.0 - around.habit_free),
    guessing: max(around.guessing, guesses.estimate(around.guessing, benefit_of_doubt)),
  }
}
