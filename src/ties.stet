// Keeps an even split from being settled.
//
// Bayes's rule breaks a tie by whatever else differs between the sides, such as their starting
// shares, or which of them has had known pictures. None of that is a reason to publish a result. So
// at each fork, the leading option needs a majority of the answers, or better records behind it.
import ./forks { Forks, whole_list }
import ./taxonomy { Tree }
import ./weighing { Vote }

// Evidence here is the natural log of a ratio of chances. This much, about 3 to 2, is the least
// that shows anything, and a volunteer who is weaker than that doesn't help to make a majority.
const telling = 0.4

// Every answer has this much strength, so that even those who can't tell two species apart can tie.
const least_strength = 0.01

// Moves weight from a leading option to its rivals, until it leads them by no more than it may. So
// it can only make a result broader, or keep a picture from being settled.
pub fn limit_leads(edit weights: [F64], votes: [Vote], tree: Tree) {
  forks = tree.forks
  var fork: Size = whole_list
  while forks.nodes[fork].options.max_by(option => weight_of(option, weights, forks))
      is some(best) {
    leader = Contender.new(best, weights, forks)
    if not is_misnamed(leader, votes, tree) { limit_lead(edit weights, fork, leader, votes, tree) }
    fork = best
  }
}

// One of a fork's options, with its likeliest species.
data Contender { node: Size, weight: F64, species: Size }

fn Contender.new(node: Size, weights: [F64], forks: Forks) -> Contender {
  // Of species that are equally likely, it's the first, and not whichever rounding has favoured.
  all = forks.nodes[node].species
  var species = all[0]
  for other in all {
    if weights[other] > weights[species] * (1.0 + 1e-9) { species = other }
  }

  Contender { node, weight: weight_of(node, weights, forks), species }
}

fn weight_of(node: Size, weights: [F64], forks: Forks) -> F64 {
  forks.nodes[node].species.sum(species => weights[species])
}

// Nobody named it, but somebody gave the answer that they've given to its known pictures.
fn is_misnamed(leader: Contender, votes: [Vote], tree: Tree) -> Bool {
  not votes.any(vote => tree.forks.holds(leader.node, vote.said)) and votes.any(vote => {
    vote.profile.has_been_shown(leader.species)
      and evidence(vote, vote.said, leader.species, tree) < -telling
  })
}

fn limit_lead(edit weights: [F64], fork: Size, leader: Contender, votes: [Vote], tree: Tree) {
  forks = tree.forks
  total = weight_of(fork, weights, forks)
  var added = 0.0
  for option in named_options(fork, votes, forks) {
    if option == leader.node { continue }
    rival = Contender.new(option, weights, forks)
    lead = greatest_lead(leader, rival, votes, tree) else continue
    shortfall = max(leader.weight / lead.exp() - rival.weight, 0.0)
    weights[rival.species] += shortfall
    added += shortfall
  }

  for species in forks.nodes[fork].species { weights[species] *= total / (total + added) }
}

fn named_options(fork: Size, votes: [Vote], forks: Forks) -> Set<Size> {
  inside = votes.filter(vote => forks.holds(fork, vote.said))
  Set.of(inside.map(vote => forks.paths[vote.said][forks.nodes[fork].depth + 1]))
}

// The most evidence that the leader may have over this rival, or none if there's no limit. The
// rival's answers cancel their own strength of the leader's, and what's left over is the limit.
fn greatest_lead(leader: Contender, rival: Contender, votes: [Vote], tree: Tree) -> F64? {
  backers = Side.new(leader, rival, votes, tree)
  dissenters = Side.new(rival, leader, votes, tree)
  if backers.strength <= dissenters.strength { return 0.0 }
  if backers.heads > dissenters.heads { return none }
  backers.evidence * (1.0 - dissenters.strength / backers.strength)
}

// Those who named one of two contenders.
data Side { heads: Int = 0, strength: F64 = 0.0, evidence: F64 = 0.0 }

fn Side.new(own: Contender, other: Contender, votes: [Vote], tree: Tree) -> Side {
  var side = Side {}
  for vote in votes {
    if not tree.forks.holds(own.node, vote.said) { continue }

    // It's what the weaker of the two answers would be worth, whichever they gave. That's what
    // makes equal records cancel exactly.
    for_own = evidence(vote, own.species, other.species, tree)
    strength = min(for_own, evidence(vote, other.species, own.species, tree))
    if strength > telling { side.heads += 1 }
    side.strength += max(strength, least_strength)
    side.evidence += max(for_own, 0.0)
  }

  side
}

// How much more of a sign of `named` than of `other` it would be, if this volunteer named it.
fn evidence(vote: Vote, named: Size, other: Size, tree: Tree) -> F64 {
  (vote.profile.chance(named, named, tree) / vote.profile.chance(named, other, tree)).ln()
}
