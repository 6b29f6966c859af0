// Works out how likely each species is, from what volunteers said and their records.
//
// A record gives the chance that its volunteer says one species when they're shown another, and
// src/profile.stet works that out. By Bayes's rule, a species' weight is its starting share times
// the product of those chances over the picture's answers, as in Dawid and Skene's model.
// src/ties.stet then keeps an even split from being settled.
import ./forks { Forks }
import ./profile { Profile, Vote }
import ./ties

// How likely a species is, compared with the others. It's a whole number so that comparing a group
// with the threshold is exact.
const full_weight = 1_000_000_000
pub type Weight = Int where 0 <= it <= full_weight

// Returns each species' weight, by place.
pub fn weigh(votes: [Vote], edit profiles: [Profile], forks: Forks) -> List<Weight> {
  var likelihoods = copy forks.shares
  for vote in votes {
    chances = profiles[vote.volunteer].chances(vote.said, forks)
    for species, chance in chances { likelihoods[species] *= chance }

    // Otherwise a long run of small chances could round them all to 0.
    scale = 1.0 / likelihoods.sum()
    for edit likelihood in likelihoods { likelihood *= scale }
  }

  ties.limit_leads(edit likelihoods, votes, edit profiles, forks)
  var highest = 0.0
  for likelihood in likelihoods { highest = max(highest, likelihood) }
  likelihoods.map<Weight>(likelihood => {
    weight = likelihood / highest * F64(full_weight)
    weight.to_int(0, full_weight) else panic("no chance is ever 0")
  })
}
