// A record as it's seen from one fork: which option the volunteer picked, on each of its lines.
import ./forks { Forks, Node, Place }
import ./rate { Rate }

// A line of a record. `weight` is how much it counts beside other species' lines. It's less than 1
// for all of a species' lines together, so that a common species can't drown out the rest.
pub data Line { shown: Place, said: Place, count: F64, weight: F64 }

// What a line shows about guessing, at the fork where `right` was the option to choose. A guess
// only shows if it misses, so a picture counts for as much as the chance of that. But an answer
// that went on to name the very species was no guess, however large the option.
pub fn Line.guesses(self, right: Node) -> Rate {
  would_miss = 1.0 - right.portion
  Rate {
    pictures: @count * if @said == @shown { 1.0 } else { would_miss },
    weight: @weight * would_miss,
    hits: if right.holds(@said) { 0.0 } else { @weight },
  }
}

// A line whose answer got to the fork. `by_habit` is the part of it that's put down to a habit.
pub data Pick {
  line: Line,
  chosen: read Node,
  is_mistake: Bool,
  guesses: Rate,
  by_habit: F64 = 0.0,
}

// `lines` are those whose answer is in the fork, in order of the species shown, and so are the
// picks.
pub fn picks_at(fork: Node, lines: [Line], forks: Forks) -> List<Pick> {
  from forks

  keeps_strays = strays_have_a_pattern(fork, lines, forks)
  var picks = List<Pick>()
  picks.reserve(lines.size)
  for line in lines {
    is_stray = not fork.holds(line.shown)
    if is_stray and not keeps_strays { continue }
    chosen = forks.option_for(line.said, fork)
    guesses = if is_stray { Rate {} } else { line.guesses(forks.option_for(line.shown, fork)) }
    picks.push(Pick { line, chosen, is_mistake: not chosen.holds(line.shown), guesses })
  }

  picks
}

// Strays are answers that came to the fork for a picture that isn't in it. Most are scattered at
// random, and searching those for habits would double the time that closing takes. So they only
// count if one was given three times, or an option has three standard deviations more than its
// portion.
fn strays_have_a_pattern(fork: Node, lines: [Line], forks: Forks) -> Bool {
  var chosen = List.filled(fork.options.size, 0.0), strays = 0.0
  for line in lines {
    if fork.holds(line.shown) { continue }
    if line.count >= 3.0 { return true }
    chosen[forks.option_for(line.said, fork).rank] += line.count
    strays += line.count
  }

  strays > 0.0 and fork.options.any(at => {
    Node { rank, portion, .. } = forks.nodes[at]
    expected = strays * portion
    chosen[rank] - expected - 1.0 > 3.0 * (expected * (1.0 - portion)).sqrt()
  })
}

// What these picks show about guessing, apart from what has been put down to habits.
pub fn guesses_in(picks: [Pick]) -> Rate {
  var guesses = Rate {}
  for pick in picks { guesses.add(pick.guesses, 1.0 - pick.by_habit) }
  guesses
}

// The pictures that each option is wrong for, by its rank. Only those can show a habit of choosing
// it, so being right about it by luck is no defence.
pub fn pictures_outside_each_option(picks: [Pick], fork: Node, forks: Forks) -> List<Rate> {
  var all = Rate {}, outside = List.filled(fork.options.size, Rate {})
  for pick in picks {
    pictures = Rate { pictures: pick.line.count, weight: pick.line.weight }
    all.add(pictures)
    if not fork.holds(pick.line.shown) { continue }
    outside[forks.option_for(pick.line.shown, fork).rank].add(pictures, -1.0)
  }

  for edit rate in outside { rate.add(all) }
  outside
}

// The picks from `start` to `end` are on one taxon's pictures.
pub data Run { taxon: read Node, start: Size, end: Size }

// The taxa that they were shown, in the list's order, with each group ahead of those in it. One
// that holds the whole fork gets no run, since the fork as a whole is judged first.
pub fn runs_of(picks: [Pick], fork: Node, forks: Forks) -> List<Run> {
  from forks

  var runs = List<Run>(), start = 0
  runs.reserve(picks.size)
  while start < picks.size {
    shown = picks[start].line.shown
    previous = if start == 0 { -1 } else { picks[start - 1].line.shown }
    var end = start
    for node in forks.paths[shown][1..] {
      taxon = forks.nodes[node]
      has_a_run = taxon.first <= previous
      if has_a_run or (taxon.first <= fork.first and fork.end <= taxon.end) { continue }
      end = start
      while end < picks.size and picks[end].line.shown < taxon.end { end += 1 }
      runs.push(Run { taxon, start, end })
    }

    start = end  // The last of those was the species itself.
  }

  runs
}
