// What a volunteer's record says of them: the chance that they name one species when they're shown
// another. An answer is taken as a series of choices, such as birds, then owls, then the barn owl,
// and each choice is judged by its own known pictures. src/choice.stet gives the chances at one
// fork, src/learning.stet learns them, and src/habits.stet says how the three forms of habit fit
// together.
import ./forks { Forks, Place, whole_list }
import ./habits { StockAnswer }
import ./learning { Lesson }
import ./picks { Line }
import ./rate { Rate, assumption_strength }
import ./taxonomy { Tree }

// A line of a record: how often the volunteer said one species when a known picture showed another,
// or the same one.
pub data Tally { shown: Text, said: Text, count: Size }

// One answer about a picture. `volunteer` is the index of its author's profile.
pub data Vote { volunteer: Size, said: Place }

// How often someone with no record is taken to guess, at the top level and then inside a group.
const first_guessing = 0.5
const first_muddling = 0.125

// What has been learned about one volunteer.
pub type Profile {
  times_shown: List<F64>,  // by place
  stock_answer: StockAnswer,
  muddling: F64,               // how often they guess inside groups, taking all of those together
  lessons: Map<Size, Lesson>,  // by fork, each learned when it's first needed
}

pub fn Profile.new(record: [Tally], tree: Tree) -> Profile {
  forks = tree.forks
  var times_shown = List.filled(tree.species.size, 0.0), lines = List<Line>()
  for tallies in record.chunks_by(tally => tally.shown[..]) {
    shown = tree.place(tallies[0].shown)
    for tally in tallies {
      if tally.count == 0 { continue }
      count = F64(tally.count)
      times_shown[shown] += count
      lines.push(Line { shown, said: tree.place(tally.said), count, weight: 0.0 })
    }
  }

  lines.sort_by_int(line => line.shown)
  var in_groups = Rate {}
  for edit line in lines {
    line.weight = line.count / (times_shown[line.shown] + assumption_strength)
    path = forks.paths[line.shown]
    for depth in 2..path.size {
      if not forks.nodes[path[depth - 1]].holds(line.said) { break }
      in_groups.add(line.guesses(forks.nodes[path[depth]]))
    }
  }

  var lessons = Map<Size, Lesson>()
  if tree.species.size > 1 {
    lessons[whole_list] = Lesson.new(forks.nodes[whole_list], lines, first_guessing, forks)
  }

  Profile {
    times_shown,
    stock_answer: StockAnswer.new(lines, tree.species.size),
    muddling: in_groups.estimate(first_muddling),
    lessons,
  }
}

pub fn Profile.has_been_shown(self, species: Place) -> Bool { @times_shown[species] > 0.0 }

// The chance that this volunteer gives the answer `said` when they're shown this species.
pub fn Profile.chance(edit self, said: Place, shown: Place, forks: Forks) -> F64 {
  @learn_choices(said, forks)
  path = forks.paths[said]
  var chance = 1.0
  for depth in 1..path.size {
    chance *= @lessons[path[depth - 1]].choice.chance(forks.nodes[path[depth]], shown)
  }

  @stock_answer.mixed_with(said, chance)
}

// The same, for each species.
pub fn Profile.chances(edit self, said: Place, forks: Forks) -> List<F64> {
  @learn_choices(said, forks)
  path = forks.paths[said]
  var chances = List.filled(forks.paths.size, 1.0), at_fork = List.filled(forks.paths.size, 0.0)
  for depth in 1..path.size {
    @lessons[path[depth - 1]].choice.find_chances(edit at_fork, forks.nodes[path[depth]])
    for shown, edit chance in chances { chance *= at_fork[shown] }
  }

  for edit chance in chances { chance = @stock_answer.mixed_with(said, chance) }
  chances
}

// Learns the choices that lead to this answer, unless that has been done.
fn Profile.learn_choices(edit self, said: Place, forks: Forks) {
  path = forks.paths[said]
  for depth in 1..path.size - 1 {
    if @lessons.has(path[depth]) { continue }
    group = forks.nodes[path[depth]]
    @lessons[path[depth]] = @lessons[path[depth - 1]].inside(group, @muddling, forks)
  }
}
