// Keeps an even split from being settled.
//
// Bayes's rule breaks a tie by whatever else differs between the sides, such as their starting
// shares, or which of them has had known pictures. None of that is a reason to publish a result. So
// at each fork, the leading option needs a majority of the answers, or better records behind it.
import ./forks { Forks, Node, Place, whole_list }
import ./weighing { Profile, Vote }

// Evidence here is the natural log of a ratio of chances. This much, about 3 to 2, is the least
// that shows anything, and a volunteer who is weaker than that doesn't help to make a majority.
const telling = 0.4

// Every answer has this much strength, so that even those who can't tell two species apart can tie.
const least_strength = 0.01

// Moves weight from a leading option to its rivals, until it leads them by no more than it may. So
// it can only make a result broader, or keep a picture from being settled.
pub fn limit_leads(edit weights: [F64], votes: [Vote], edit profiles: [Profile], forks: Forks) {
  var at: Size = whole_list
  loop {
    fork = forks.nodes[at]
    at = fork.options.max_by(option => weight_of(forks.nodes[option], weights)) else return
    leader = Contender.new(forks.nodes[at], weights)
    if is_misnamed(leader, votes, edit profiles, forks) { continue }

    total = weight_of(fork, weights)
    var added = 0.0
    for rank in named_options(fork, votes, forks) {
      if rank == leader.node.rank { continue }
      rival = Contender.new(forks.nodes[fork.options[rank]], weights)
      backers = Side.new(leader, rival, votes, edit profiles, forks)
      dissenters = Side.new(rival, leader, votes, edit profiles, forks)
      lead = backers.greatest_lead(dissenters) else continue
      shortfall = max(leader.weight / lead.exp() - rival.weight, 0.0)
      weights[rival.species] += shortfall
      added += shortfall
    }

    if added == 0.0 { continue }
    for edit weight in weights[fork.first..fork.end] { weight *= total / (total + added) }
  }
}

fn weight_of(node: Node, weights: [F64]) -> F64 { weights[node.first..node.end].sum() }

// The ranks of the options that hold any answer.
fn named_options(fork: Node, votes: [Vote], forks: Forks) -> Set<Size> {
  inside = votes.filter(vote => fork.holds(vote.said))
  Set.of(inside.map(vote => forks.option_for(vote.said, fork).rank))
}

// One of a fork's options, with its likeliest species.
data Contender { node: read Node, weight: F64, species: Place }

fn Contender.new(node: Node, weights: [F64]) -> Contender {
  from node

  // Of species that are equally likely, it's the first, and not whichever rounding has favoured.
  var species = node.first
  for other in node.first..node.end {
    if weights[other] > weights[species] * (1.0 + 1e-9) { species = other }
  }

  Contender { node, weight: weight_of(node, weights), species }
}

// Nobody named it, but somebody gave the answer that they've given to its known pictures.
fn is_misnamed(leader: Contender, votes: [Vote], edit profiles: [Profile], forks: Forks) -> Bool {
  not votes.any(vote => leader.node.holds(vote.said)) and votes.any(vote => {
    profiles[vote.volunteer].has_been_shown(leader.species)
      and evidence(edit profiles[vote.volunteer], vote.said, leader.species, forks) < -telling
  })
}

// Those who named one of two contenders.
data Side { heads: Int = 0, strength: F64 = 0.0, evidence: F64 = 0.0 }

fn Side.new(
  own: Contender,
  other: Contender,
  votes: [Vote],
  edit profiles: [Profile],
  forks: Forks,
) -> Side {
  var side = Side {}
  for vote in votes {
    if not own.node.holds(vote.said) { continue }

    // It's what the weaker of the two answers would be worth, whichever they gave. That's what
    // makes equal records cancel exactly.
    edit profile = profiles[vote.volunteer]
    for_own = evidence(edit profile, own.species, other.species, forks)
    strength = min(for_own, evidence(edit profile, other.species, own.species, forks))
    if strength > telling { side.heads += 1 }
    side.strength += max(strength, least_strength)
    side.evidence += max(for_own, 0.0)
  }

  side
}

// The most evidence that their option may have over the dissenters', or none if there's no limit.
// The dissenters cancel as much strength as they have, and what's left over is the limit.
fn Side.greatest_lead(self, dissenters: Side) -> F64? {
  if @strength <= dissenters.strength { return 0.0 }
  if @heads > dissenters.heads { return none }
  @evidence * (1.0 - dissenters.strength / @strength)
}

// How much more of a sign of `named` than of `other` it would be, if this volunteer named it.
fn evidence(edit profile: Profile, named: Place, other: Place, forks: Forks) -> F64 {
  (profile.chance(named, named, forks) / profile.chance(named, other, forks)).ln()
}
