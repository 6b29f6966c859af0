// How one volunteer chooses at one fork, once their answer has got that far. src/learning.stet
// works that out from their record.
//
// First they may follow a habit, which src/habits.stet describes. If not, they may guess, and then
// each option is as likely as the number of species in it. If not, they're right. Someone who has
// come to a fork that the picture isn't in can only guess.
import ./forks { Node, Place }

// What they do when they're shown some taxon. `kept` is how much of a shared habit is left after
// the taxon's own pictures, and `habit_free` is how often they follow none.
pub data Manner { kept: F64, habit_free: F64, guessing: F64 }

fn Manner.lucky(self, option: Node) -> F64 { @habit_free * @guessing * option.portion }
fn Manner.skilled(self) -> F64 { @habit_free * (1.0 - @guessing) }

// Their manner for the species from the end of the previous span to the end of this one.
pub data Span { end: Place, manner: Manner }

// A habit of choosing some option for these species. Its chance is `rate` times their `kept`.
pub data Habit { first: Place, end: Place, rate: F64 }

// The spans cover every species, in order. The habits are by the option's rank, and each option's
// are in order of their first species.
pub data Choice { spans: List<Span> = [], habits: List<List<Habit>> }

// The chance that they choose this option when they're shown this species.
pub fn Choice.chance(self, option: Node, shown: Place) -> F64 {
  manner = @spans[@span_of(shown)].manner
  var habit = 0.0
  for each in @habits[option.rank] {
    if each.first > shown { break }
    if shown < each.end { habit += each.rate }
  }

  chance = manner.kept * habit + manner.lucky(option)
  if option.holds(shown) { chance + manner.skilled() } else { chance }
}

// The same, for each species. It's several times as fast as asking for each in turn.
pub fn Choice.find_chances(self, edit chances: [F64], option: Node) {
  chances.fill(0.0)
  for habit in @habits[option.rank] {
    for edit chance in chances[habit.first..habit.end] { chance += habit.rate }
  }

  var at = 0
  for Span { end, manner } in @spans {
    (kept, lucky) = (manner.kept, manner.lucky(option))
    for edit chance in chances[at..end] { chance = kept * chance + lucky }
    at = end
  }

  at = @span_of(option.first)
  for shown in option.first..option.end {
    if @spans[at].end == shown { at += 1 }
    chances[shown] += @spans[at].manner.skilled()
  }
}

fn Choice.span_of(self, species: Place) -> Size {
  @spans.partition_point(span => span.end <= species)
}
