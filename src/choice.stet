// How one volunteer chooses at one fork, once their answer has got that far.
//
// First they may follow a habit, which is a mistake that they repeat more than guessing explains.
// If not, they may guess, and then each option is as likely as the number of species in it. If not,
// they're right. Someone who has come to a fork that the picture isn't in can only guess.
//
// Both rates start from the fork as a whole, and are then corrected for each taxon by its own known
// pictures. Those can only raise the rate of guessing, so being right is never held against a
// species when somebody disagrees.
import ./forks { Forks, whole_list }

// What's assumed about a rate counts for as much as this many known pictures.
pub const assumption_strength = 2.0

// It counts for less against a taxon's own sign of guessing, as that's the cautious way to be
// wrong.
const benefit_of_doubt = 1.0

// A line of a record. `weight` is how much it counts beside other species' lines. It's less than 1
// for all of a species' lines together, so that a common species can't drown out the rest.
pub data Line { shown: Size, said: Size, count: F64, weight: F64 }

// How often something happened on some known pictures.
pub data Rate { pictures: F64 = 0.0, weight: F64 = 0.0, hits: F64 = 0.0 }

// What's assumed, corrected by the pictures.
pub fn Rate.estimate(self, assumed: F64, strength: F64 = assumption_strength) -> F64 {
  if @pictures == 0.0 { return assumed }
  min((strength * assumed + @pictures * @hits / @weight) / (strength + @pictures), 1.0)
}

// Counts `part` of a line towards the rate of guessing, at the fork where `right` was the option to
// choose. A guess only shows if it misses, so a picture counts for as much as the chance of that.
// But an answer that went on to name the very species was no guess, however large the option.
pub fn Rate.add_choice(edit self, line: Line, part: F64, right: Size, forks: Forks) {
  would_miss = 1.0 - forks.portion(right)
  @pictures += line.count * part * if line.said == line.shown { 1.0 } else { would_miss }
  @weight += line.weight * part * would_miss
  if not forks.holds(right, line.said) { @hits += line.weight * part }
}

// What they do when they're shown some taxon. `kept` is how much of a fork's habit is left after
// the taxon's own pictures, and `habit_free` is how often they follow none.
data Manner { kept: F64, habit_free: F64, guessing: F64 }

// A habit of choosing some option for the species in a node. Its chance is `rate` times their
// `kept`.
data Habit { node: Size, rate: F64 }

pub type Choice {
  fork: Size,
  inside: Manner,  // for a species in the fork, if they've been shown nothing closer to it
  outside: Manner,  // the same, for one that isn't in it
  manners: Map<Size, Manner> = Map(),  // by node, with each ahead of those inside it
  habits: Map<Size, List<Habit>> = Map(),  // by option
}

// The chance that they choose this option when they're shown this species.
pub fn Choice.chance(self, option: Size, shown: Size, forks: Forks) -> F64 {
  var manner = if forks.holds(@fork, shown) { @inside } else { @outside }
  for node in forks.path_below(@fork, shown) { manner = @manners.get(node) else break }

  var habit = 0.0
  if @habits.get(option) is some(habits) {
    habit = habits.sum(each => if forks.holds(each.node, shown) { each.rate } else { 0.0 })
  }

  manner.chance(habit, forks.portion(option), forks.holds(option, shown))
}

// Multiplies each species' chance by what `chance` gives for it, much faster than asking for each.
pub fn Choice.multiply(self, edit chances: [F64], option: Size, forks: Forks) {
  var manners = List.filled(chances.size, @outside), habits = List.filled(chances.size, 0.0)
  for shown in forks.nodes[@fork].species { manners[shown] = @inside }
  for node, manner in @manners {
    for shown in forks.nodes[node].species { manners[shown] = manner }
  }

  if @habits.get(option) is some(found) {
    for habit in found {
      for shown in forks.nodes[habit.node].species { habits[shown] += habit.rate }
    }
  }

  portion = forks.portion(option)
  for shown, edit chance in chances {
    chance *= manners[shown].chance(habits[shown], portion, forks.holds(option, shown))
  }
}

fn Manner.chance(self, habit: F64, portion: F64, is_right: Bool) -> F64 {
  skill = if is_right { 1.0 - @guessing } else { 0.0 }
  @kept * habit + @habit_free * (@guessing * portion + skill)
}

// ## Learning them from a record

// Of the answers that got to a fork, the ones about a node's pictures.
data Sums {
  habitual: Rate = Rate {},
  guessed: Rate = Rate {},  // among the rest

  // These are about one option at a time.
  wrongly_chosen: F64 = 0.0,
  weight_by_habit: F64 = 0.0,
}

// Both are by node. `naming` has the lines whose answer is in the node. `sums` is shared by the
// forks, and each leaves it empty, so that one that's seldom named costs next to nothing.
pub type Learner { naming: List<List<Line>>, sums: List<Sums> }

pub fn Learner.new(lines: [Line], forks: Forks) -> Learner {
  var naming = List.filled(forks.nodes.size, List<Line>())
  for line in lines {
    for node in forks.paths[line.said] { naming[node].push(line) }
  }

  Learner { naming, sums: List.filled(forks.nodes.size, Sums {}) }
}

// `assumed` is the rate of guessing to start from, and `apparent` is what that rate would be if
// none of their mistakes were a habit.
pub fn Learner.learn(edit self, fork: Size, assumed: F64, apparent: F64, forks: Forks) -> Choice {
  var shown = List<Size>()  // nodes, with each ahead of those inside it
  for line in @naming[fork] {
    for node in forks.paths[line.shown] {
      if @sums[node].habitual.pictures == 0.0 { shown.push(node) }
      @sums[node].habitual.pictures += line.count
      @sums[node].habitual.weight += line.weight
    }
  }

  var habits = Map<Size, List<Habit>>()
  for option in forks.nodes[fork].options {
    found = @sort_out_mistakes(option, apparent, forks)
    if not found.is_empty() { habits[option] = found }
  }

  // Each option's habit was measured on different pictures, so together they can come to too much.
  pictures = @sums[whole_list].habitual.pictures
  var total = 0.0
  for _, found in habits { total += found[0].rate }
  habitual = min(total, pictures / (pictures + assumption_strength))

  outside = Manner { kept: 1.0, habit_free: 1.0 - habitual, guessing: 1.0 }
  inside = Manner { ..outside, guessing: @sums[fork].guessed.estimate(assumed) }
  var choice = Choice { fork, inside, outside }
  choice.manners.reserve(shown.size)
  for node in shown {
    sums = replace(edit @sums[node], Sums {})
    if forks.encloses(node, fork) { continue }
    parent = forks.nodes[node].parent
    around = choice.manners.get(parent) else if parent == fork { inside } else { outside }
    choice.manners[node] = around.corrected_by(sums)
  }

  for _, edit found in habits {
    found[0].rate *= habitual / total
    for edit habit in found[1..] { habit.rate /= choice.manners[habit.node].kept }
  }

  choice.habits = habits
  choice
}

fn Manner.corrected_by(self, sums: Sums) -> Manner {
  Manner {
    kept: @kept * assumption_strength / (assumption_strength + sums.habitual.pictures),
    habit_free: 1.0 - sums.habitual.estimate(1.0 - @habit_free),
    guessing: max(@guessing, sums.guessed.estimate(@guessing, benefit_of_doubt)),
  }
}

// Splits the answers that chose an option into habits and the rest. Returns how much each node's
// pictures add to the habit of choosing it, if any do, with the whole list first.
fn Learner.sort_out_mistakes(edit self, option: Size, apparent: F64, forks: Forks) -> List<Habit> {
  fork = forks.nodes[option].parent
  var mistaken = List<Size>()
  for line in @naming[option] {
    if forks.holds(option, line.shown) { continue }
    for node in forks.paths[line.shown] {
      if @sums[node].wrongly_chosen == 0.0 { mistaken.push(node) }
      @sums[node].wrongly_chosen += line.count
    }
  }

  for line in @naming[option] {
    path = forks.paths[line.shown]
    is_mistake = not forks.holds(option, line.shown)
    by_habit = if is_mistake { @part_by_habit(line.shown, option, apparent, forks) } else { 0.0 }
    for node in path {
      @sums[node].habitual.hits += line.weight * by_habit
      @sums[node].weight_by_habit += line.weight * by_habit
    }

    if not forks.holds(fork, line.shown) { continue }
    depth = forks.nodes[fork].depth
    for node in path[depth..] {
      @sums[node].guessed.add_choice(line, 1.0 - by_habit, path[depth + 1], forks)
    }
  }

  var habits = List<Habit>()
  for node in mistaken {
    @sums[node].wrongly_chosen = 0.0
    var rate = Rate { ..@sums[node].habitual, hits: replace(edit @sums[node].weight_by_habit, 0.0) }
    if rate.hits == 0.0 { continue }
    if node == whole_list {
      rate.pictures -= @sums[option].habitual.pictures
      rate.weight -= @sums[option].habitual.weight
    } else if forks.encloses(node, fork) {
      continue
    }

    habits.push(Habit { node, rate: rate.estimate(0.0) })
  }

  habits
}

// How much of wrongly choosing an option for this species is a habit. It may show on the species'
// own pictures, on those of any group that it's in, or on all that aren't in the option.
fn Learner.part_by_habit(self, shown: Size, option: Size, apparent: F64, forks: Forks) -> F64 {
  (fork, portion) = (forks.nodes[option].parent, forks.portion(option))
  inside = @sums[fork].habitual.pictures - @sums[option].habitual.pictures
  outside = @sums[whole_list].habitual.pictures - @sums[fork].habitual.pictures
  var part = beyond_chance(
    @sums[whole_list].wrongly_chosen,
    inside + outside,
    portion * (apparent * inside + outside) / (inside + outside),
  )

  chance = portion * if forks.holds(fork, shown) { apparent } else { 1.0 }
  for node in forks.path_below(fork, shown) {
    part =
      max(part, beyond_chance(@sums[node].wrongly_chosen, @sums[node].habitual.pictures, chance))
  }

  part
}

// The part of these mistakes that guessing doesn't explain, if it makes one with this chance. One
// more than expected is always put down to luck.
fn beyond_chance(mistakes: F64, pictures: F64, chance: F64) -> F64 {
  excess = mistakes - pictures * chance - 1.0
  if excess > 0.0 { excess / (1.0 - chance) / mistakes } else { 0.0 }
}
