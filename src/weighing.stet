// Works out how likely each species is, from what volunteers said and their records.
//
// A record gives the chance that its volunteer says one species when they're shown another. By
// Bayes's rule, a species' weight is its starting share times the product of those chances over the
// picture's answers, as in Dawid and Skene's model. Most pairs of species never come up in a
// record, so each chance starts from a guess that's based on the record as a whole.
import ./taxonomy { Species, Tree }
import ./ties

// A line of a record: how often the volunteer said one species when a known picture showed another,
// or the same one.
pub data Tally { shown: Text, said: Text, count: Size }

// The guess about a species or a family counts for as much as this many known pictures of it.
const guess_strength = 4.0

// After this many mistakes of a kind, a volunteer's favourite wrong answers are half believed.
const habit_strength = 10.0

// A record is taken to start with one right answer and one wrong. For a species that has siblings,
// this much of the wrong one is a near miss.
const first_near_miss = 0.25

// What has been learned about one volunteer. Species are named by their positions in the Tree. A
// mistake is a near miss if it names a sibling of the species that was shown, and otherwise blind.
pub type Profile {
  right: Int = 0,
  near_misses: Int = 0,
  blind_mistakes: Int = 0,
  times_shown: List<Int>,
  times_blindly_said: List<Int>,
  times_nearly_said: Map<Size, Int> = Map(),
  shown_when_said: Map<Size, List<(Size, Size)>> = Map(),  // each species shown, and how often
}

pub fn Profile.new(record: [Tally], tree: Tree) -> Profile {
  zeros = List.filled(tree.species.size, 0)
  var profile = Profile { times_shown: zeros, times_blindly_said: zeros }
  for tally in record {
    (shown, said) = (tree.position(tally.shown), tree.position(tally.said))
    profile.times_shown[shown] += tally.count
    profile.shown_when_said.get_or_insert(said, []).push((shown, tally.count))
    if said == shown {
      profile.right += tally.count
    } else if share_a_family(tree.species[shown], tree.species[said]) {
      profile.near_misses += tally.count
      profile.times_nearly_said.get_or_insert(said, 0) += tally.count
    } else {
      profile.blind_mistakes += tally.count
      profile.times_blindly_said[said] += tally.count
    }
  }

  profile
}

fn share_a_family(a: Species, b: Species) -> Bool { a.family is not none and a.family == b.family }

// For each species, the chance that this volunteer gives the answer `said` when they're shown it.
//
// Some answers are blind, and follow the volunteer's habits whatever is shown. So someone who calls
// everything a fox tells us nothing by saying "fox". A species' own known pictures never lessen
// that part, or a disagreement would favour whichever species has had the fewest of them.
//
// The other answers follow what they've said of that species, starting from a guess that's based on
// its family.
pub fn Profile.chances(self, said: Size, tree: Tree) -> List<F64> {
  habit = (F64(@times_blindly_said[said]) + habit_strength / F64(tree.species.size))
    / (F64(@blind_mistakes) + habit_strength)
  muddle = @muddle(said, tree)

  var times_said = List.filled(tree.species.size, 0)
  if @shown_when_said.get(said) is some(counts) {
    for (shown, count) in counts { times_said[shown] += count }
  }

  List.filled_by(tree.species.size, shown => {
    blind = @blind_rate(tree.species[shown])
    guess = if shown == said {
      1.0 - blind - muddle.rate + muddle.naming_it
    } else if share_a_family(tree.species[shown], tree.species[said]) {
      muddle.naming_it
    } else {
      0.0
    }

    sighted = (guess_strength * guess + (1.0 - blind) * F64(times_said[shown]))
      / (guess_strength + F64(@times_shown[shown]))
    blind * habit + sighted
  })
}

pub fn Profile.chance(self, said: Size, shown: Size, tree: Tree) -> F64 {
  @chances(said, tree)[shown]
}

fn Profile.answers(self) -> F64 { F64(@right + @near_misses + @blind_mistakes + 2) }

fn Profile.blind_rate(self, shown: Species) -> F64 {
  (F64(@blind_mistakes + 1) - if shown.siblings > 0 { first_near_miss } else { 0.0 }) / @answers()
}

// A muddled answer gets the family right, and then follows the volunteer's habits in it, so it may
// be right by luck. Calling every bird a pigeon tells us that it's a bird, and no more.
data Muddle { rate: F64, naming_it: F64 }

// How often they're muddled by the family of `said`, and how often they are and give that answer.
fn Profile.muddle(self, said: Size, tree: Tree) -> Muddle {
  species = tree.species[said]
  if species.siblings == 0 { return Muddle { rate: 0.0, naming_it: 0.0 } }

  var family = List<Size>()
  for at, other in tree.species {
    if share_a_family(other, species) { family.push(at) }
  }

  // Their near misses elsewhere only count until they've been shown some of this family.
  shown = family.sum(at => @times_shown[at])
  overall = (F64(@near_misses) + first_near_miss) / @answers()
  near_miss_rate = (F64(family.sum(at => @nearly_said(at))) + guess_strength * overall)
    / (F64(shown) + guess_strength)

  // How often they give each answer for a sibling. Only the siblings' pictures can show that, so it
  // starts from near misses that fall evenly, and are no commoner than in pure guessing.
  not_blind = 1.0 - @blind_rate(species)
  evenly = min(near_miss_rate / F64(species.siblings), not_blind / F64(family.size))
  start = habit_strength / near_miss_rate
  var total = 0.0, own = 0.0
  for at in family {
    habit = (F64(@nearly_said(at)) + start * evenly) / (F64(shown - @times_shown[at]) + start)
    total += habit
    if at == said { own = habit }
  }

  rate = min(total, not_blind)
  Muddle { rate, naming_it: rate * own / total }
}

fn Profile.nearly_said(self, species: Size) -> Int { @times_nearly_said.get(species) else 0 }

// How likely a species is, compared with the others. It's a whole number so that comparing a group
// with the threshold is exact.
const full_weight = 1_000_000_000
pub type Weight = Int where 0 <= it <= full_weight

// One answer about a picture, with its volunteer's profile.
pub data Vote { profile: read Profile, said: Size }

pub fn weigh(votes: [Vote], tree: Tree) -> List<Weight> {
  var likelihoods = copy tree.forks.shares
  for vote in votes {
    for species, chance in vote.profile.chances(vote.said, tree) { likelihoods[species] *= chance }
    scale_to_one(edit likelihoods)
  }

  ties.limit_leads(edit likelihoods, votes, tree)
  scale_to_one(edit likelihoods)
  likelihoods.map<Weight>(likelihood => {
    (likelihood * F64(full_weight)).to_int(0, full_weight) else panic("no chance is ever 0")
  })
}

// Leaves the likeliest species at 1, so that a long run of small chances can't round them all to 0.
fn scale_to_one(edit likelihoods: [F64]) {
  var highest = 0.0
  for likelihood in likelihoods { highest = max(highest, likelihood) }
  for edit likelihood in likelihoods { likelihood /= highest }
}
