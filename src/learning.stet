// Learns from a volunteer's record how they choose at one fork.
//
// Their habits and their rate of guessing both start from the fork as a whole, and are then
// corrected for each taxon by its own known pictures. Those can only raise the rate of guessing.
// Otherwise a dissenting answer would count most against the species that has had the most known
// pictures.
import ./choice { Choice, Habit, Manner, Span }
import ./forks { Forks, Node, Place }
import ./habits { OwnHabits }
import ./picks { Line, Pick, Run, guesses_in, picks_at, pictures_outside_each_option, runs_of }

// What's assumed counts for less than usual against a taxon's own signs of guessing, as that's the
// safer way to be wrong.
const benefit_of_doubt = 1.0

// What has been learned at a fork, and what's needed to go on to the forks inside it.
pub type Lesson {
  pub readonly choice: Choice,
  apparent_guessing: F64,   // the rate of guessing, if none of their mistakes were a habit
  lines: List<List<Line>>,  // by rank, those that chose each option that's another fork
}

// `lines` are those whose answer is in the fork, in order of the species shown. `assumed` is the
// rate of guessing to start from.
pub fn Lesson.new(fork: Node, lines: [Line], assumed: F64, forks: Forks) -> Lesson {
  var picks = picks_at(fork, lines, forks)
  runs = runs_of(picks, fork, forks)
  wrong_for = pictures_outside_each_option(picks, fork, forks)
  apparent_guessing = guesses_in(picks).estimate(assumed)
  habits.blame_shared(edit picks, wrong_for, fork, apparent_guessing)
  habits.blame_own(edit picks, runs, fork, apparent_guessing)

  species_count = forks.paths.size
  var choice = Choice { habits: List.filled(fork.options.size, List<Habit>()) }
  habit_free = 1.0 - habits.add_shared(edit choice, picks, wrong_for, species_count)
  manner = Manner { kept: 1.0, habit_free, guessing: guesses_in(picks).estimate(assumed) }
  add_spans(edit choice, picks, runs, Span { end: species_count, manner }, fork)
  Lesson { choice, apparent_guessing, lines: lines_by_option(fork, lines, forks) }
}

// Learns how they choose inside one of this fork's options. `muddling` is how often they're taken
// to guess in a group, apart from when they only got to it by a lucky guess.
pub fn Lesson.inside(self, option: Node, muddling: F64, forks: Forks) -> Lesson {
  lucky = @apparent_guessing * option.portion
  assumed = muddling + (1.0 - muddling) * lucky / (lucky + 1.0 - @apparent_guessing)
  Lesson.new(option, @lines[option.rank], assumed, forks)
}

fn lines_by_option(fork: Node, lines: [Line], forks: Forks) -> List<List<Line>> {
  if fork.options.size == fork.end - fork.first { return [] }  // Each is a single species.
  var by_rank = List.filled(fork.options.size, List<Line>())
  for line in lines {
    chosen = forks.option_for(line.said, fork)
    if not chosen.options.is_empty() { by_rank[chosen.rank].push(line) }
  }

  by_rank
}

// Gives each species the manner of the narrowest taxon around it that has a run, or else the whole
// list's.
fn add_spans(edit choice: Choice, picks: [Pick], runs: [Run], whole_list: Span, fork: Node) {
  var around = copy whole_list, further_out = List<Span>(), own_habits = OwnHabits.new(fork)
  for run in runs {
    while around.end <= run.taxon.first {
      extend_to(edit choice.spans, around.end, around.manner, fork)
      around = further_out.pop() else panic("the whole list is around every taxon")
    }

    extend_to(edit choice.spans, run.taxon.first, around.manner, fork)
    own = picks[run.start..run.end]
    var manner = own_habits.add(edit choice, own, run.taxon, around.manner)
    manner.guessing =
      max(manner.guessing, guesses_in(own).estimate(manner.guessing, benefit_of_doubt))
    further_out.push(around)
    around = Span { end: run.taxon.end, manner }
  }

  further_out.push(around)
  for span in reverse further_out { extend_to(edit choice.spans, span.end, span.manner, fork) }
}

// Gives this manner to the species before `end` that have none yet. At those outside the fork, they
// can only guess.
fn extend_to(edit spans: List<Span>, end: Place, manner: Manner, fork: Node) {
  if end <= end_of(spans) { return }
  outside = Manner { ..manner, guessing: 1.0 }
  add_span(edit spans, min(end, fork.first), outside)
  add_span(edit spans, min(end, fork.end), manner)
  add_span(edit spans, end, outside)
}

fn add_span(edit spans: List<Span>, end: Place, manner: Manner) {
  if end > end_of(spans) { spans.push(Span { end, manner }) }
}

fn end_of(spans: [Span]) -> Place { spans.last()?.end else 0 }
