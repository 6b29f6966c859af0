// Keeps a picture from being settled when its answers leave two options level.
//
// Bayes's rule breaks a tie by whatever else differs between the sides, such as their starting
// shares, or which of them has had known pictures. None of that is a reason to publish a result. So
// at each fork, two rules limit how far the leading option may be ahead of each rival:
//
// - Equal records cancel out. The leader needs a majority of the answers, or better records.
// - A starting share doesn't beat an equal fit. The answers have to fit the leader better.
//
// Each rule gives the rival's odds, which is the least weight that it keeps, as a part of the
// leader's. Odds of 1 hold the two level, and 0 sets no limit.
import ./forks { Forks, Node, Place, whole_list }
import ./profile { Profile, Vote }

// Evidence here is the natural log of a ratio of chances. This much, about 3 to 2, is the least
// that shows anything, and a volunteer who is weaker than that doesn't help to make a majority.
const telling = 0.4

// Every answer has this much strength, so that even those who can't tell two species apart can tie.
const least_strength = 0.01

// Follows the leading options down from the top level, and limits the lead of each. That can only
// make a result broader, or keep a picture from being settled.
pub fn limit_leads(edit weights: [F64], votes: [Vote], edit profiles: [Profile], forks: Forks) {
  var at: Size = whole_list
  loop {
    fork = forks.nodes[at]
    at = fork.options.max_by(option => weight_of(forks.nodes[option], weights)) else return
    limit_lead(edit weights, fork, forks.nodes[at], votes, edit profiles, forks)
  }
}

// Moves weight to each rival that has less than its odds give it. The fork's total stays the same.
fn limit_lead(
  edit weights: [F64],
  fork: Node,
  leading: Node,
  votes: [Vote],
  edit profiles: [Profile],
  forks: Forks,
) {
  leader = Contender.new(leading, weights)
  backing = backing_of(leader, votes, edit profiles, forks)
  leading_fit = best_fit(leading, weights, [], forks)
  total = weight_of(fork, weights)
  var added = 0.0
  for rank, option in fork.options {
    if rank == leading.rank { continue }
    rival = Contender.new(forks.nodes[option], weights)
    odds = match backing {
      // A majority may outvote a species that was named, so those are left to the rule on records.
      :named => max(
        odds_by_records(rival, leader, votes, edit profiles, forks),
        odds_by_fit(rival, leading_fit, weights, left_out: votes, forks: forks),
      )

      // With no answers behind it, it can't be ahead of a rival that has any.
      :unnamed if rival.is_named(votes) => 1.0
      :unnamed | :misnamed => odds_by_fit(rival, leading_fit, weights, left_out: [], forks: forks)
    }

    shortfall = max(leader.weight * odds - rival.weight, 0.0)
    weights[rival.species] += shortfall
    added += shortfall
  }

  if added == 0.0 { return }
  for edit weight in weights[fork.first..fork.end] { weight *= total / (total + added) }
}

fn weight_of(node: Node, weights: [F64]) -> F64 { weights[node.first..node.end].sum() }

// One of a fork's options, with its likeliest species.
data Contender { node: read Node, weight: F64, species: Place }

fn Contender.new(node: Node, weights: [F64]) -> Contender {
  from node

  // Of species that are equally likely, it's the first, and not whichever rounding has favoured.
  var species = node.first
  for other in node.first..node.end {
    if weights[other] > weights[species] * (1.0 + 1e-9) { species = other }
  }

  Contender { node, weight: weight_of(node, weights), species }
}

fn Contender.is_named(self, votes: [Vote]) -> Bool { votes.any(vote => @node.holds(vote.said)) }

// How much more of a sign of `named` than of `other` it would be, if this volunteer named it.
fn evidence(edit profile: Profile, named: Place, other: Place, forks: Forks) -> F64 {
  (profile.chance(named, named, forks) / profile.chance(named, other, forks)).ln()
}

// ## Why an option leads

// It's `misnamed` if nobody named it, but a record shows that one of the answers is that
// volunteer's name for it. Someone who swaps roe and sika says "roe" of a sika, so their answer
// isn't dissent. Without this exception, no learned confusion could ever overturn an answer.
type Backing = named | misnamed | unnamed

fn backing_of(leader: Contender, votes: [Vote], edit profiles: [Profile], forks: Forks) -> Backing {
  if leader.is_named(votes) { return :named }

  // They must have been shown it, or a species could win just for having no known pictures.
  is_misnamed = votes.any(vote => {
    profiles[vote.volunteer].has_been_shown(leader.species)
      and evidence(edit profiles[vote.volunteer], vote.said, leader.species, forks) < -telling
  })

  if is_misnamed { :misnamed } else { :unnamed }
}

// ## Equal records cancel out

// Unless those who named the rival are outvoted, they cancel as much strength as they have, and the
// leader only has what's left of its evidence.
fn odds_by_records(
  rival: Contender,
  leader: Contender,
  votes: [Vote],
  edit profiles: [Profile],
  forks: Forks,
) -> F64 {
  if not rival.is_named(votes) { return 0.0 }
  backers = Side.new(leader, rival, votes, edit profiles, forks)
  dissenters = Side.new(rival, leader, votes, edit profiles, forks)
  if backers.strength <= dissenters.strength { return 1.0 }
  if backers.heads > dissenters.heads { return 0.0 }
  (-backers.evidence * (1.0 - dissenters.strength / backers.strength)).exp()
}

// Those who named one of two contenders.
data Side { heads: Int = 0, strength: F64 = 0.0, evidence: F64 = 0.0 }

fn Side.new(
  own: Contender,
  other: Contender,
  votes: [Vote],
  edit profiles: [Profile],
  forks: Forks,
) -> Side {
  var side = Side {}
  for vote in votes {
    if not own.node.holds(vote.said) { continue }

    // It's what the weaker of the two answers would be worth, whichever they gave. That's what
    // makes equal records cancel exactly.
    edit profile = profiles[vote.volunteer]
    for_own = evidence(edit profile, own.species, other.species, forks)
    strength = min(for_own, evidence(edit profile, other.species, own.species, forks))
    if strength > telling { side.heads += 1 }
    side.strength += max(strength, least_strength)
    side.evidence += max(for_own, 0.0)
  }

  side
}

// ## A starting share doesn't beat an equal fit

// The rival keeps as much as its best fit is of the leader's, up to being level.
fn odds_by_fit(
  rival: Contender,
  leading_fit: F64,
  weights: [F64],
  left_out: [Vote],
  forks: Forks,
) -> F64 {
  min(best_fit(rival.node, weights, left_out, forks) / leading_fit, 1.0)
}

// How well the answers fit the best of a node's species, whatever its starting share. It passes
// over the species that are named in `left_out`.
fn best_fit(node: Node, weights: [F64], left_out: [Vote], forks: Forks) -> F64 {
  var best = 0.0
  for species in node.first..node.end {
    fit = weights[species] / forks.shares[species]
    if fit > best and not left_out.any(vote => vote.said == species) { best = fit }
  }

  best
}
