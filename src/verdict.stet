// Decides what becomes of a picture, once its answers have been weighed.
import json { Json }
import ./round { Policy, Threshold }
import ./taxonomy { Branch, Taxon, Tree, is_within, species_under }
import ./weighing { Weight }

pub data Settlement { taxon: Text, confidence_percent: Int }

// Why a picture goes to an expert. It's `rare_result` if the answers point to a rare species that
// nobody named, as they can when the volunteers are known to mistake it for another.
pub type Reason = rare_report | rare_result | undecided
pub Reason is Json

pub type Verdict = settled(Settlement) | returned | referred(Reason)

// `reports` has every species that was named, even by a suspended member. `weighed` is how many of
// those answers count, and `weights` is what they came to. `rounds` includes the one that's
// closing.
pub data Case { reports: List<Text>, weighed: Size, weights: List<Weight>, rounds: Int }

// `rare` has the rare species, and the groups that hold no others.
pub fn decide(case: Case, branches: [Branch], rare: Set<Text>, policy: Policy) -> Verdict {
  spec is_rare_reported = any species in case.reports { rare.has(species) }
  spec can_settle = case.weighed >= policy.min_answers
    and any branch in branches { reaches(branch, case.weights, policy.threshold_percent) }

  claim (result is :referred(:rare_report)) == is_rare_reported
  claim (result is :settled(_) | :referred(:rare_result)) == (can_settle and not is_rare_reported)
  claim if result is :settled(settlement) {
    any branch in branches {
      branch.id == settlement.taxon
        and is_narrowest(branch, branches, case.weights, policy.threshold_percent)
        and is_percentage(settlement.confidence_percent, branch.species, case.weights)
    }
  }

  claim if result is :referred(:rare_result) {
    any branch in branches {
      rare.has(branch.id) and is_narrowest(branch, branches, case.weights, policy.threshold_percent)
    }
  }

  // The harms: a coin toss is published as a result, a rare animal is recorded with no expert's
  // word for it, a picture goes round for ever, or an expert is called in too soon.
  claim if result is :settled(settlement) {
    settlement.confidence_percent > 50 and settlement.confidence_percent >= policy.threshold_percent
  }

  claim if result is :settled(settlement) { not rare.has(settlement.taxon) }
  claim if result is :returned { case.rounds < policy.max_rounds }
  claim if result is :referred(:undecided) { case.rounds >= policy.max_rounds }

  if case.reports.any(species => rare.has(species)) { return :referred(:rare_report) }

  if case.weighed >= policy.min_answers
      and narrowest(branches, case.weights, policy.threshold_percent) is some(settlement) {
    return if rare.has(settlement.taxon) { :referred(:rare_result) } else { :settled(settlement) }
  }

  if case.rounds >= policy.max_rounds { :referred(:undecided) } else { :returned }
}

// Rule 4, in terms of the taxa themselves and not of how they're arranged in branches.
pub proof fn settles_at_the_narrowest(
  taxa: Map<Text, Taxon>,
  case: Case,
  rare: Set<Text>,
  policy: Policy,
) {
  claim if Tree.new(taxa) returns tree
      and decide(case, tree.branches, rare, policy) returns :settled(settlement) {
    // It's a real taxon, and the confidence is the share of the species under it.
    taxa.has(settlement.taxon)
      and is_percentage(
        settlement.confidence_percent,
        species_under(taxa, settlement.taxon, tree.species),
        case.weights,
      )
      and settlement.confidence_percent >= policy.threshold_percent
      and every inner, _ in taxa {
        if inner != settlement.taxon and is_within(taxa, inner, settlement.taxon) {
          100 * held(species_under(taxa, inner, tree.species), case.weights)
            < policy.threshold_percent * case.weights.sum()
        }
      }
  }

  if Tree.new(taxa) returns tree {
    prove every inner, _ in taxa {
      any branch in tree.branches { branch.id == inner }
    }

    prove every outer in tree.branches {
      every inner in tree.branches {
        if inner.id != outer.id and is_within(taxa, inner.id, outer.id) {
          inner.species.size <= outer.species.size and inner.depth > outer.depth
        }
      }
    } by {
      taxonomy.holds_no_more(taxa, inner.id, outer.id, tree.species)
      taxonomy.lies_deeper(taxa, inner.id, outer.id, inner.depth, outer.depth)
    }
  }
}

spec fn held(species: [Int], weights: [Weight]) -> Int { species.sum(at => weights.get(at) else 0) }

// It's the share of all the weight that these species hold, rounded down.
spec fn is_percentage(percent: Int, species: [Int], weights: [Weight]) -> Bool {
  weights.sum() > 0 and percent == 100 * held(species, weights) / weights.sum()
}

spec fn reaches(branch: Branch, weights: [Weight], threshold: Int) -> Bool {
  weights.sum() > 0 and 100 * held(branch.species, weights) >= threshold * weights.sum()
}

spec fn is_narrowest(
  branch: Branch,
  branches: [Branch],
  weights: [Weight],
  threshold: Int,
) -> Bool {
  reaches(branch, weights, threshold) and every other in branches {
    if reaches(other, weights, threshold) {
      other.species.size > branch.species.size
        or (other.species.size == branch.species.size and other.depth <= branch.depth)
    }
  }
}

fn narrowest(branches: [Branch], weights: [Weight], threshold: Threshold) -> Settlement? {
  claim (result is not none) == any branch in branches { reaches(branch, weights, threshold) }
  claim if result is some(settlement) {
    settlement.confidence_percent >= threshold and any branch in branches {
      branch.id == settlement.taxon
        and is_narrowest(branch, branches, weights, threshold)
        and is_percentage(settlement.confidence_percent, branch.species, weights)
    }
  }

  total = weights.sum()
  if total == 0 { return none }

  var best: Size? = none
  for at, branch in branches {
    invariant match best {
      some(so_far) =>
        so_far < at and is_narrowest(branches[so_far], branches[..at], weights, threshold)
      none => every earlier in branches[..at] { not reaches(earlier, weights, threshold) }
    }

    if 100 * weight_of(branch, weights) < threshold * total { continue }
    if best is some(other) and not is_narrower(branch, branches[other]) { continue }
    best = at
  }

  branch = branches[try best]
  Settlement { taxon: branch.id, confidence_percent: 100 * weight_of(branch, weights) / total }
}

fn weight_of(branch: Branch, weights: [Weight]) -> Int {
  claim result == held(branch.species, weights)

  branch.species.sum(species => weights[species])
}

// Depth tells a group from the only taxon in it.
fn is_narrower(branch: Branch, other: Branch) -> Bool {
  (branch.species.size, -branch.depth) < (other.species.size, -other.depth)
}
