// Finds a volunteer's habits, which are mistakes that they repeat more than guessing explains.
// There are three forms, from the widest to the narrowest:
//
// - A stock answer is one name for everything, such as "fox". It's judged on the whole record,
//   since a single fork may see too little of it. It comes before any choice: at its rate they give
//   that name without looking, and only otherwise do they go through the forks.
// - A shared habit is an option that they pick at one fork whatever is shown, as when "roe" is the
//   only deer that they ever name. Every species starts with it.
// - A taxon's own habit is an option that they pick at one fork when they're shown that taxon, as
//   when they call every sika a roe. The more pictures a taxon has, the more its own habits replace
//   the shared ones, and those of the groups around it.
//
// The last two are both a `choice.Habit`, and are learned in two steps. The `blame` functions say
// how much of each mistake is down to a habit, and the `add` functions then turn that into rates.
import ./choice { Choice, Habit, Manner }
import ./forks { Node, Place }
import ./picks { Line, Pick, Run }
import ./rate { Rate, assumption_strength }

// ## A stock answer

pub type StockAnswer { species: Place, rate: F64 }

// The rate is 0 unless they've given one name wrongly more often than they've given all the others.
// Giving it rightly is no defence, and one mistake is put down to luck.
pub fn StockAnswer.new(lines: [Line], species_count: Size) -> StockAnswer {
  var wrongly_said = List.filled(species_count, 0.0)
  for line in lines {
    if line.said != line.shown { wrongly_said[line.said] += line.count }
  }

  species = wrongly_said.find_max_by(count => count)
    else return StockAnswer { species: 0, rate: 0.0 }
  wrong = wrongly_said[species]
  others = lines.sum(line => if line.said == species { 0.0 } else { line.count })
  rate = max(wrong - others - 1.0, 0.0) / (wrong + others + assumption_strength)
  StockAnswer { species, rate }
}

// The chance of an answer, given the chance that their choices lead to it.
pub fn StockAnswer.mixed_with(self, said: Place, chance: F64) -> F64 {
  (1.0 - @rate) * chance + if said == @species { @rate } else { 0.0 }
}

// ## Which mistakes are habits

// Puts mistakes down to the habits that show on all of the pictures together. `wrong_for` has the
// pictures outside each option, and `guessing` is how often they'd be guessing if they had no
// habits.
pub fn blame_shared(edit picks: [Pick], wrong_for: [Rate], fork: Node, guessing: F64) {
  var mistakes = List.filled(fork.options.size, 0.0), strays = 0.0
  for pick in picks {
    if pick.is_mistake { mistakes[pick.chosen.rank] += pick.line.count }
    if not fork.holds(pick.line.shown) { strays += pick.line.count }
  }

  for edit pick in picks {
    if not pick.is_mistake { continue }
    Node { rank, portion, .. } = pick.chosen
    pictures = wrong_for[rank].pictures
    guesses = strays + guessing * (pictures - strays)
    pick.by_habit = beyond_chance(mistakes[rank], pictures, guesses * portion)
  }
}

// Puts more of a mistake down to habit, if some taxon's own pictures show more.
pub fn blame_own(edit picks: [Pick], runs: [Run], fork: Node, guessing: F64) {
  var times_chosen = List.filled(fork.options.size, 0.0)
  for run in runs {
    edit own = picks[run.start..run.end]
    if own.sum(pick => if pick.is_mistake { pick.line.count } else { 0.0 }) <= 1.0 { continue }
    add_up_by_option(edit times_chosen, own, pick => pick.line.count)
    pictures = own.sum(pick => pick.line.count)
    guesses = pictures * if fork.holds(run.taxon.first) { guessing } else { 1.0 }
    for edit pick in own {
      if not pick.is_mistake { continue }
      part = beyond_chance(times_chosen[pick.chosen.rank], pictures, guesses * pick.chosen.portion)
      pick.by_habit = max(pick.by_habit, part)
    }
  }
}

// Sets the total of each option that these picks chose. It leaves the others alone, since a fork
// can have a thousand options, and most taxa have only a few picks.
fn add_up_by_option(edit totals: [F64], picks: [Pick], amount: fn(Pick) -> F64) {
  for pick in picks { totals[pick.chosen.rank] = 0.0 }
  for pick in picks { totals[pick.chosen.rank] += amount(pick) }
}

// The part of these mistakes that's left after those that guessing is expected to make on so many
// pictures. One more than that is always put down to luck.
fn beyond_chance(mistakes: F64, pictures: F64, expected: F64) -> F64 {
  excess = mistakes - expected - 1.0
  if excess > 0.0 { excess * pictures / ((pictures - expected) * mistakes) } else { 0.0 }
}

// ## How often they're followed

// Adds the habits that every species starts with, and returns how often they follow one of those.
pub fn add_shared(
  edit choice: Choice,
  picks: [Pick],
  wrong_for: [Rate],
  species_count: Size,
) -> F64 {
  var pictures = 0.0, rates = List.filled(wrong_for.size, 0.0)
  for pick in picks {
    pictures += pick.line.count
    rates[pick.chosen.rank] += pick.line.weight * pick.by_habit
  }

  for rank, edit rate in rates {
    if rate > 0.0 { rate = Rate { ..wrong_for[rank], hits: rate }.estimate(0.0) }
  }

  // As they were measured on different pictures, they can add up to too much.
  total = rates.sum()
  habitual = min(total, pictures / (pictures + assumption_strength))
  for rank, rate in rates {
    if rate == 0.0 { continue }
    choice.habits[rank].push(Habit { first: 0, end: species_count, rate: rate * habitual / total })
  }

  habitual
}

// Adds the habits of one taxon after another, at a fork. Its list saves making one for each, and
// carries nothing from one to the next.
pub type OwnHabits { hits: List<F64> }

pub fn OwnHabits.new(fork: Node) -> OwnHabits {
  OwnHabits { hits: List.filled(fork.options.size, 0.0) }
}

// Adds those that the picks on a taxon's pictures show, and corrects the manner around it for them.
pub fn OwnHabits.add(
  edit self,
  edit choice: Choice,
  picks: [Pick],
  taxon: Node,
  around: Manner,
) -> Manner {
  var habitual = Rate {}
  for pick in picks {
    weight = pick.line.weight
    habitual.add(Rate { pictures: pick.line.count, weight, hits: weight * pick.by_habit })
  }

  kept = around.kept * assumption_strength / (assumption_strength + habitual.pictures)
  if habitual.hits > 0.0 {
    add_up_by_option(edit @hits, picks, pick => pick.line.weight * pick.by_habit)
    for pick in picks {
      hits = replace(edit @hits[pick.chosen.rank], 0.0)  // so that an option gets just one habit
      if hits == 0.0 { continue }
      rate = Rate { ..habitual, hits }.estimate(0.0) / kept
      choice.habits[pick.chosen.rank].push(Habit { first: taxon.first, end: taxon.end, rate })
    }
  }

  Manner { ..around, kept, habit_free: 1.0 - habitual.estimate(1.0 - around.habit_free) }
}
