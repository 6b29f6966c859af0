// Works out how likely each species is, from what volunteers said and their records.
//
// A record gives the chance that its volunteer says one species when they're shown another. By
// Bayes's rule, a species' weight is its starting share times the product of those chances over the
// picture's answers, as in Dawid and Skene's model. An answer is taken as a series of choices, such
// as birds, then owls, then the barn owl, and each choice is judged by its own known pictures.
import ./choice { Choice, Learner, Rate, assumption_strength }
import ./forks { Forks, whole_list }
import ./taxonomy { Tree }
import ./ties

// A line of a record: how often the volunteer said one species when a known picture showed another,
// or the same one.
pub data Tally { shown: Text, said: Text, count: Size }

// How often someone with no record is taken to guess, at the top level and then inside a group.
const first_guessing = 0.5
const first_muddling = 0.125

// What has been learned about one volunteer. Species are named by their positions in the Tree.
pub type Profile {
  times_shown: List<F64>,
  stock_answer: StockAnswer,
  choices: Map<Size, Choice>,  // by fork
}

// A name that they give this often without looking. It's judged on the whole record, since a single
// fork may see too little of it, and it's just as likely whatever is shown.
data StockAnswer { species: Size, rate: F64 }

pub fn Profile.new(record: [Tally], tree: Tree) -> Profile {
  var times_shown = List.filled(tree.species.size, 0.0), lines = List<choice.Line>()
  for tally in record {
    if tally.count == 0 { continue }
    (shown, said) = (tree.position(tally.shown), tree.position(tally.said))
    times_shown[shown] += F64(tally.count)
    lines.push(choice.Line { shown, said, count: F64(tally.count), weight: 0.0 })
  }

  for edit line in lines {
    line.weight = line.count / (times_shown[line.shown] + assumption_strength)
  }

  stock_answer = StockAnswer.new(lines, tree.species.size)
  Profile { times_shown, stock_answer, choices: learn_choices(lines, tree.forks) }
}

// The rate is 0 unless they've given one name wrongly more often than they've given all the others.
// Giving it rightly is no defence, and one mistake is put down to luck.
fn StockAnswer.new(lines: [choice.Line], species_count: Size) -> StockAnswer {
  var wrongly_said = List.filled(species_count, 0.0)
  for line in lines {
    if line.said != line.shown { wrongly_said[line.said] += line.count }
  }

  species = wrongly_said.find_max_by(count => count)
    else return StockAnswer { species: 0, rate: 0.0 }
  wrong = wrongly_said[species]
  others = lines.sum(line => if line.said == species { 0.0 } else { line.count })
  rate = max(wrong - others - 1.0, 0.0) / (wrong + others + assumption_strength)
  StockAnswer { species, rate }
}

// The chance of an answer, given the chance that their choices lead to it.
fn StockAnswer.mixed_with(self, said: Size, chance: F64) -> F64 {
  (1.0 - @rate) * chance + if said == @species { @rate } else { 0.0 }
}

fn learn_choices(lines: [choice.Line], forks: Forks) -> Map<Size, Choice> {
  // At first, every mistake is taken for a guess.
  var guesses = List.filled(forks.nodes.size, Rate {}), in_any_group = Rate {}
  for line in lines {
    for right in forks.paths[line.shown][1..] {
      fork = forks.nodes[right].parent
      guesses[fork].add_choice(line, 1.0, right, forks)
      if fork != whole_list { in_any_group.add_choice(line, 1.0, right, forks) }
      if not forks.holds(right, line.said) { break }
    }
  }

  muddling = in_any_group.estimate(first_muddling)
  var learner = Learner.new(lines, forks)
  var choices = Map<Size, Choice>()
  var apparent = Map<Size, F64>()
  for fork, node in forks.nodes {
    if node.options.is_empty() { continue }

    // Someone who only got to a group by a lucky guess goes on guessing.
    assumed = if fork == whole_list {
      first_guessing
    } else {
      lucky = apparent[node.parent] * forks.portion(fork)
      muddling + (1.0 - muddling) * lucky / (lucky + 1.0 - apparent[node.parent])
    }

    apparent[fork] = guesses[fork].estimate(assumed)
    choices[fork] = learner.learn(fork, assumed, apparent[fork], forks)
  }

  choices
}

pub fn Profile.has_been_shown(self, species: Size) -> Bool { @times_shown[species] > 0.0 }

// The chance that this volunteer gives the answer `said` when they're shown this species.
pub fn Profile.chance(self, said: Size, shown: Size, tree: Tree) -> F64 {
  forks = tree.forks
  var chance = 1.0
  for option in forks.paths[said][1..] {
    chance *= @choices[forks.nodes[option].parent].chance(option, shown, forks)
  }

  @stock_answer.mixed_with(said, chance)
}

// The same, for each species.
pub fn Profile.chances(self, said: Size, tree: Tree) -> List<F64> {
  forks = tree.forks
  var chances = List.filled(tree.species.size, 1.0)
  for option in forks.paths[said][1..] {
    @choices[forks.nodes[option].parent].multiply(edit chances, option, forks)
  }

  for edit chance in chances { chance = @stock_answer.mixed_with(said, chance) }
  chances
}

// How likely a species is, compared with the others. It's a whole number so that comparing a group
// with the threshold is exact.
const full_weight = 1_000_000_000
pub type Weight = Int where 0 <= it <= full_weight

// One answer about a picture, with its volunteer's profile.
pub data Vote { profile: read Profile, said: Size }

pub fn weigh(votes: [Vote], tree: Tree) -> List<Weight> {
  var likelihoods = copy tree.forks.shares
  for vote in votes {
    for species, chance in vote.profile.chances(vote.said, tree) { likelihoods[species] *= chance }
    scale_to_one(edit likelihoods)
  }

  ties.limit_leads(edit likelihoods, votes, tree)
  scale_to_one(edit likelihoods)
  likelihoods.map<Weight>(likelihood => {
    (likelihood * F64(full_weight)).to_int(0, full_weight) else panic("no chance is ever 0")
  })
}

// Leaves the likeliest species at 1, so that a long run of small chances can't round them all to 0.
fn scale_to_one(edit likelihoods: [F64]) {
  var highest = 0.0
  for likelihood in likelihoods { highest = max(highest, likelihood) }
  for edit likelihood in likelihoods { likelihood /= highest }
}
