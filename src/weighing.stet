// Works out how likely each species is, from what volunteers said and their records.
//
// A record gives the chance that its volunteer says one species when they're shown another. By
// Bayes's rule, a species' weight is the product of those chances over the picture's answers, as in
// Dawid and Skene's model. Most pairs of species never come up in a record, so each chance starts
// from a guess that's based on the record as a whole.
import ./taxonomy { Tree }

// A line of a record: how often the volunteer said one species when a known picture showed another,
// or the same one.
pub data Tally { shown: Text, said: Text, count: Size }

// The guess about one species counts for as much as this many known pictures of it.
const guess_strength = 4.0

// After this many mistakes, a volunteer's favourite wrong answers are half believed.
const habit_strength = 10.0

// What has been learned about one volunteer. Species are named by their positions in the Tree.
pub type Profile {
  skill: F64,  // their share of right answers, which starts at a half
  mistakes: Int,
  times_shown: List<Int>,
  times_wrongly_said: List<Int>,
  shown_when_said: Map<Size, List<(Size, Size)>>,  // each species that was shown, and how often
}

pub fn Profile.new(record: [Tally], tree: Tree) -> Profile {
  var times_shown = List.filled(tree.species.size, 0)
  var times_wrongly_said = List.filled(tree.species.size, 0)
  var shown_when_said = Map<Size, List<(Size, Size)>>()
  for tally in record {
    (shown, said) = (tree.position(tally.shown), tree.position(tally.said))
    times_shown[shown] += tally.count
    if said != shown { times_wrongly_said[said] += tally.count }
    shown_when_said.get_or_insert(said, []).push((shown, tally.count))
  }

  (answers, mistakes) = (times_shown.sum(), times_wrongly_said.sum())
  skill = F64(answers - mistakes + 1) / F64(answers + 2)
  Profile { skill, mistakes, times_shown, times_wrongly_said, shown_when_said }
}

// For each species, the chance that this volunteer gives the answer `said` when they're shown it.
pub fn Profile.chances(self, said: Size, tree: Tree) -> List<F64> {
  // The guess is that they recognize the species, mistake it for a sibling, or answer blindly.
  // Mistaking a sibling takes some skill too. A blind answer follows their habits, so someone who
  // calls everything a fox tells us nothing by saying "fox".
  near_miss = @skill * (1.0 - @skill) / 2.0
  habit = (F64(@times_wrongly_said[said]) + habit_strength / F64(tree.species.size))
    / (F64(@mistakes) + habit_strength)
  family = tree.species[said].family

  var chances = List.filled_by(tree.species.size, shown => {
    species = tree.species[shown]
    blind = 1.0 - @skill - (if species.siblings > 0 { near_miss } else { 0.0 })
    sighted = if shown == said {
      @skill
    } else if family is not none and species.family == family {
      near_miss / F64(species.siblings)
    } else {
      0.0
    }

    guess_strength * (sighted + blind * habit)
  })

  if @shown_when_said.get(said) is some(counts) {
    for (shown, count) in counts { chances[shown] += F64(count) }
  }

  for shown, edit chance in chances { chance /= F64(@times_shown[shown]) + guess_strength }
  chances
}

// How likely a species is, compared with the others. It's a whole number so that comparing a group
// with the threshold is exact.
const full_weight = 1_000_000_000
pub type Weight = Int where 0 <= it <= full_weight

// What a picture's answers say so far. The likeliest species is kept at 1, so that a long run of
// small chances can't round them all to 0.
pub type Evidence { likelihoods: List<F64> }

pub fn Evidence.new(tree: Tree) -> Evidence {
  Evidence { likelihoods: List.filled(tree.species.size, 1.0) }
}

pub fn Evidence.add(edit self, profile: Profile, said: Str, tree: Tree) {
  var highest = 0.0
  for species, chance in profile.chances(tree.position(said), tree) {
    @likelihoods[species] *= chance
    highest = max(highest, @likelihoods[species])
  }

  for edit likelihood in @likelihoods { likelihood /= highest }
}

pub fn Evidence.weights(self) -> List<Weight> {
  @likelihoods.map<Weight>(likelihood => {
    (likelihood * F64(full_weight)).to_int(0, full_weight) else panic("no chance is ever 0")
  })
}
