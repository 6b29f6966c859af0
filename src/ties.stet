// Keeps a picture from being settled when its answers leave two options level.
//
// Bayes's rule breaks a tie by whatever else differs between the sides, such as their starting
// shares, or which of them has had known pictures. None of that is a reason to publish a result. So
// at each fork, the leading option needs a majority of the answers, or better records behind it.
// And the answers have to fit it better than they fit any species that nobody named.
import ./forks { Forks, Node, Place, whole_list }
import ./profile { Profile, Vote }

// Evidence here is the natural log of a ratio of chances. This much, about 3 to 2, is the least
// that shows anything, and a volunteer who is weaker than that doesn't help to make a majority.
const telling = 0.4

// Every answer has this much strength, so that even those who can't tell two species apart can tie.
const least_strength = 0.01

// Moves weight from a leading option to its rivals, until it leads them by no more than it may. So
// it can only make a result broader, or keep a picture from being settled.
pub fn limit_leads(edit weights: [F64], votes: [Vote], edit profiles: [Profile], forks: Forks) {
  var at: Size = whole_list
  loop {
    fork = forks.nodes[at]
    at = fork.options.max_by(option => weight_of(forks.nodes[option], weights)) else return
    leader = Contender.new(forks.nodes[at], weights)
    is_named = votes.any(vote => leader.node.holds(vote.said))
    heeds_dissent = is_named or not is_misnamed(leader, votes, edit profiles, forks)
    dissent = if is_named { votes } else { [] }
    leading_fit = best_fit(leader.node, weights, [], forks)

    total = weight_of(fork, weights)
    var added = 0.0
    for option in fork.options {
      if option == at { continue }
      rival = Contender.new(forks.nodes[option], weights)
      var odds = min(best_fit(rival.node, weights, dissent, forks) / leading_fit, 1.0)
      if heeds_dissent and votes.any(vote => rival.node.holds(vote.said)) {
        backers = Side.new(leader, rival, votes, edit profiles, forks)
        dissenters = Side.new(rival, leader, votes, edit profiles, forks)
        odds = max(odds, dissenters.least_odds_against(backers))
      }

      shortfall = max(leader.weight * odds - rival.weight, 0.0)
      weights[rival.species] += shortfall
      added += shortfall
    }

    if added == 0.0 { continue }
    for edit weight in weights[fork.first..fork.end] { weight *= total / (total + added) }
  }
}

fn weight_of(node: Node, weights: [F64]) -> F64 { weights[node.first..node.end].sum() }

// How well the answers fit the best of a node's species, whatever its starting share. Those that
// `dissent` names are left out, since a majority may outvote them.
fn best_fit(node: Node, weights: [F64], dissent: [Vote], forks: Forks) -> F64 {
  var best = 0.0
  for species in node.first..node.end {
    fit = weights[species] / forks.shares[species]
    if fit > best and not dissent.any(vote => vote.said == species) { best = fit }
  }

  best
}

// One of a fork's options, with its likeliest species.
data Contender { node: read Node, weight: F64, species: Place }

fn Contender.new(node: Node, weights: [F64]) -> Contender {
  from node

  // Of species that are equally likely, it's the first, and not whichever rounding has favoured.
  var species = node.first
  for other in node.first..node.end {
    if weights[other] > weights[species] * (1.0 + 1e-9) { species = other }
  }

  Contender { node, weight: weight_of(node, weights), species }
}

// Somebody gave the answer that they've given to its known pictures.
fn is_misnamed(leader: Contender, votes: [Vote], edit profiles: [Profile], forks: Forks) -> Bool {
  votes.any(vote => {
    profiles[vote.volunteer].has_been_shown(leader.species)
      and evidence(edit profiles[vote.volunteer], vote.said, leader.species, forks) < -telling
  })
}

// Those who named one of two contenders.
data Side { heads: Int = 0, strength: F64 = 0.0, evidence: F64 = 0.0 }

fn Side.new(
  own: Contender,
  other: Contender,
  votes: [Vote],
  edit profiles: [Profile],
  forks: Forks,
) -> Side {
  var side = Side {}
  for vote in votes {
    if not own.node.holds(vote.said) { continue }

    // It's what the weaker of the two answers would be worth, whichever they gave. That's what
    // makes equal records cancel exactly.
    edit profile = profiles[vote.volunteer]
    for_own = evidence(edit profile, own.species, other.species, forks)
    strength = min(for_own, evidence(edit profile, other.species, own.species, forks))
    if strength > telling { side.heads += 1 }
    side.strength += max(strength, least_strength)
    side.evidence += max(for_own, 0.0)
  }

  side
}

// The least weight that their option keeps, as a part of the leader's. Unless they're outvoted,
// they cancel as much strength as they have, and the leader only has what's left of its evidence.
fn Side.least_odds_against(self, backers: Side) -> F64 {
  if backers.strength <= @strength { return 1.0 }
  if backers.heads > @heads { return 0.0 }
  (-backers.evidence * (1.0 - @strength / backers.strength)).exp()
}

// How much more of a sign of `named` than of `other` it would be, if this volunteer named it.
fn evidence(edit profile: Profile, named: Place, other: Place, forks: Forks) -> F64 {
  (profile.chance(named, named, forks) / profile.chance(named, other, forks)).ln()
}
