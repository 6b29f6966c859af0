// What a crowd's records and answers must settle, and mustn't, on lists of any shape. These only
// look at results, so they hold however the weights are worked out.
import ./round { Policy, Threshold }
import ./samples { NewTaxon, drawn_taxa }
import ./taxonomy { Branch, Tree }
import ./verdict { Case }
import ./weighing { Profile, Tally, Vote }

// Species are named by their positions in the Tree.
fn tally(tree: Tree, shown: Int, said: Int, count: Size) -> Tally {
  Tally { shown: tree.species[shown].id, said: tree.species[said].id, count }
}

// What a picture is settled as, if each of these volunteers gives the answer in their position.
fn settled_as(tree: Tree, crowd: [Profile], answers: [Int], threshold: Threshold = 95) -> Branch? {
  var votes = List<Vote>()
  for at, said in answers { votes.push(Vote { profile: crowd[at], said }) }
  case = Case {
    reports: [],
    weighed: answers.size,
    weights: weighing.weigh(votes, tree),
    rounds: 1,
  }

  policy = Policy { threshold_percent: threshold, min_answers: 1 }
  :settled(settlement) = verdict.decide(case, tree.branches, Set(), policy) else return none
  tree.branches.first_where(branch => branch.id == settlement.taxon)
}

// ## Ties

// A record is about a few species, so that its lines often bear on the ones in dispute.
type OneOfFew = Int where 0 <= it < 6
data Line { shown: OneOfFew, said: OneOfFew?, count: u8 }  // `said` is none if they were right

type Sides = Int where 2 <= it <= 3
type Backers = Int where 1 <= it <= 3

test "when volunteers with the same record split evenly, no side wins, at any threshold" (
  additions: List<NewTaxon>,
  few: [u16; 6],
  lines: List<Line>,
  sides: Sides,
  backers: Backers,
) {
  tree = Tree.new(drawn_taxa(additions))
  if tree.species.is_empty() { return }
  species = few.map(number => Int(number) % tree.species.size)
  disputed = species[..sides]
  if Set.of(disputed).size < sides { return }

  record = lines.map(line => {
    tally(tree, species[line.shown], species[line.said else line.shown], line.count)
  })

  answers = List.filled_by(sides * backers, turn => disputed[turn % sides])
  crowd = List.filled(answers.size, Profile.new(record, tree))
  if settled_as(tree, crowd, answers, threshold: 51) is some(taxon) {
    expect disputed.count(side => taxon.species.has(side)) != 1
  }
}
