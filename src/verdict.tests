import ./profile { Profile }
import ./samples { Animal, NewTaxon, drawn_taxa, sample_tree }
import ./weighing

const three_reports: List<Text> = ["roe", "roe", "fox"]

// `shares` gives the weight of each species that has any.
fn verdict_on(
  shares: [(Animal, Weight)],
  reports: List<Text> = three_reports,
  rounds: Int = 1,
) -> Verdict {
  var weights = List<Weight>.filled(Animal.all.size, 0)
  for (animal, weight) in shares { weights[Int(animal)] = weight }
  case = Case { reports, weighed: reports.size, weights, rounds }
  decide(case, sample_tree().branches, Set.of(["wildcat"]), Policy {})
}

fn settled(taxon: Str, confidence_percent: Int) -> Verdict {
  :settled(Settlement { taxon, confidence_percent })
}

test "a picture retreats just as far as it has to" {
  expect verdict_on([(:roe, 950), (:fallow, 50)]) == settled("roe", 95)
  expect verdict_on([(:roe, 949), (:fallow, 51)]) == settled("deer", 100)
  expect verdict_on([(:roe, 500), (:fallow, 449), (:boar, 20), (:fox, 31)]) == settled("hoofed", 96)
  expect verdict_on([(:roe, 949), (:fox, 51)]) == :returned
}

test "a species is narrower than a group that holds nothing else" {
  expect verdict_on([(:fox, 1)]) == settled("fox", 100)
}

test "an empty group isn't settled on, even if nothing has any weight" {
  expect verdict_on([]) == :returned
}

test "too few answers settle nothing" {
  expect verdict_on([(:roe, 1)], ["roe", "roe"]) == :returned
}

test "the last round settles a picture or sends it to an expert" {
  expect verdict_on([(:roe, 1), (:fox, 1)], rounds: 2) == :returned
  expect verdict_on([(:roe, 1), (:fox, 1)], rounds: 3) == :referred(:undecided)
  expect verdict_on([(:roe, 1)], rounds: 3) == settled("roe", 100)
}

test "a rare report goes to an expert, whether it's alone or outvoted 59 to 1" {
  reports = List.filled_by(each(0, 59), _ => Text("fox")) + ["wildcat"]
  expect verdict_on([(:fox, 1)], reports) == :referred(:rare_report)
}

test "only an expert says that a picture shows a rare species" {
  expect verdict_on([(:wildcat, 1)]) == :referred(:rare_result)
}

// Such answers multiply every species' weight by the same amount, and so leave them as they began.
test "answers that favour no species settle nothing, unless one top-level taxon holds them all" (
  additions: List<NewTaxon>,
  threshold_percent: Threshold,
) {
  tree = Tree.new(drawn_taxa(additions))
  var nobody = List<Profile>()
  weights = weighing.weigh([], edit nobody, tree.forks)
  case = Case { reports: three_reports, weighed: 3, weights, rounds: 1 }

  holders = tree.branches.count(branch => branch.depth == 0 and not branch.species.is_empty())
  for threshold in [51, threshold_percent] {
    verdict = decide(case, tree.branches, Set(), Policy { threshold_percent: threshold })
    expect (verdict is :settled(_)) == (holders == 1)
  }
}
