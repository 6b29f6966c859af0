// What a crowd's records and answers must settle, and mustn't, on lists of any shape. These only
// look at results, so they hold however the weights are worked out. src/weighing.tests has the
// tests of chances and percentages.
import random { Rng }
import ./crowds { DrawnLine, all_species, drawn_record, pick, tally, weights_for }
import ./forks { Place }
import ./profile { Profile }
import ./round { Policy, Threshold }
import ./rounds { NewRound }
import ./samples { Animal, NewTaxon, drawn_taxa, taxa_of, tree_of }
import ./state { State }
import ./taxonomy { Branch, Tree }
import ./trust {
  add_known, add_picture, close_round, label_one, new_trust, open_round, play_as_named,
}
import ./verdict { Case }

// What a picture is settled as, if each of these volunteers gives the answer in their position.
fn settled_as(
  tree: Tree,
  edit crowd: [Profile],
  answers: [Place],
  threshold: Threshold = 95,
) -> Branch? {
  weights = weights_for(tree, edit crowd, answers)
  case = Case { reports: [], weighed: answers.size, weights, rounds: 1 }
  policy = Policy { threshold_percent: threshold, min_answers: 1 }
  :settled(settlement) = verdict.decide(case, tree.branches, Set(), policy) else return none
  tree.branches.first_where(branch => branch.id == settlement.taxon)
}

// ## Cases that are written out, and closed as a real round is

// Plays a round, and returns what each of these pictures is settled as. Each lists its answers.
fn results_of(edit state: State, pictures: [Str]) -> List<Text> {
  ids = pictures.map(name => add_picture(edit state, name))
  play_as_named(edit state, volunteers: pictures[0].words().count())
  ids.map<Text>(id => match state.picture(id).stage {
    :settled(settlement) => settlement.taxon
    :waiting => "returned"
    :referred(_) | :identified(_) => "left to an expert"
  })
}

test "a split between deer and stoat isn't settled as a bird, for want of known birds" {
  var state = new_trust(taxa_of("deer: roe sika; mustelids: stoat weasel; birds: 30"))
  lookalikes = [("roe", "sika"), ("sika", "roe"), ("stoat", "weasel"), ("weasel", "stoat")]
  for (shown, lookalike) in lookalikes {
    add_known(edit state, 20, shown, lookalike)
    add_known(edit state, 30, shown, shown)
  }

  expect results_of(edit state, ["roe roe stoat stoat"]) == ["returned"]
}

test "volunteers who call every mammal a fox don't settle a picture as the commonest known one" {
  var state = new_trust(taxa_of("mammals: fox roe 18"))
  add_known(edit state, 26, "roe", "fox")
  for i in 0..4 { add_known(edit state, 1, "mammals-{i}", "fox") }
  expect results_of(edit state, ["fox fox fox fox fox"]) == ["mammals"]
}

test "volunteers who guess at deer aren't believed about one, for knowing the other animals" {
  var state = new_trust()
  for shown in ["fox", "badger", "boar"] { add_known(edit state, 100, shown, shown) }
  for said in ["roe", "fallow", "sika"] { add_known(edit state, 10, "roe", said) }
  expect results_of(edit state, ["sika sika sika"]) == ["deer"]
}

test "a split between two deer isn't settled as a third, because stoats and weasels are muddled" {
  var state = new_trust(taxa_of("deer: roe fallow sika; mustelids: stoat weasel"))
  for shown in ["roe", "fallow"] { add_known(edit state, 240, shown, shown) }
  for shown in ["stoat", "weasel"] {
    for said in ["stoat", "weasel"] { add_known(edit state, 120, shown, said) }
  }

  expect results_of(edit state, ["roe roe fallow fallow"]) == ["deer"]
}

test "an animal that half of them saw isn't settled as an empty frame" {
  var state = new_trust(taxa_of("nothing; mammals: fox hare 38; birds: crow 59"))
  for species in ["nothing", "fox", "crow"] { add_known(edit state, 10, species, species) }

  cases = [
    ("fox fox nothing nothing -", "returned"),
    ("fox hare nothing nothing -", "returned"),
    ("fox crow nothing - -", "returned"),
    ("fox fox fox fox nothing", "fox"),
    ("nothing nothing nothing nothing fox", "nothing"),
  ]

  expect results_of(edit state, cases.map(case => case.0)) == cases.map(case => Text(case.1))
}

test "a tie doesn't go to the deer that has no known pictures" {
  (known_deer, known, birds) = each(("roe", 50, 10), ("sika", 50, 10), ("roe", 20, 300))
  var state = new_trust(taxa_of("deer: roe sika; mustelids: stoat weasel; birds: {birds}"))
  add_known(edit state, known, known_deer, known_deer)
  for (shown, lookalike) in [("stoat", "weasel"), ("weasel", "stoat")] {
    add_known(edit state, 19, shown, shown)
    add_known(edit state, 6, shown, lookalike)
  }

  pictures = ["roe roe sika sika -", "sika sika sika sika sika", "roe roe roe roe roe"]
  expect results_of(edit state, pictures) == ["deer", "sika", "roe"]
}

// ## Ties, on drawn lists

// A record is about a few species, so that its lines often bear on the ones in dispute.
type OneOfFew = Int where 0 <= it < 6
type Sides = Int where 2 <= it <= 3
type Backers = Int where 1 <= it <= 3

test "when volunteers with the same record split evenly, no side wins, at any threshold" (
  additions: List<NewTaxon>,
  few: [u16; 6],
  lines: List<DrawnLine>,
  sides: Sides,
  backers: Backers,
) {
  tree = Tree.new(drawn_taxa(additions))
  if tree.species.is_empty() { return }
  species = few.map(number => pick(all_species(tree), number))
  disputed = species[..sides]
  if Set.of(disputed).size < sides { return }

  answers = List.filled_by(sides * backers, turn => disputed[turn % sides])
  var crowd = List.filled(answers.size, Profile.new(drawn_record(tree, lines, species), tree))
  if settled_as(tree, edit crowd, answers, threshold: 51) is some(taxon) {
    expect disputed.count(side => taxon.species.has(side)) != 1
  }
}

test "whatever their records, a species that nobody named or has been shown never wins" (
  additions: List<NewTaxon>,
  few: [u16; 6],
  records: List<(List<DrawnLine>, OneOfFew)>,
) {
  tree = Tree.new(drawn_taxa(additions))
  if tree.species.size < 2 or records.is_empty() { return }
  species = few.map(number => pick(all_species(tree), number))
  var crowd = records.map(record => Profile.new(drawn_record(tree, record.0, species), tree))
  answers = records.map(record => species[record.1])
  if settled_as(tree, edit crowd, answers, threshold: 51) is some(taxon) {
    expect taxon.species.any(at => answers.has(at) or crowd.any(who => who.has_been_shown(at)))
  }
}

// ## Simulated crowds

// How many pictures there are of a species.
data Pictures { known: Int, waiting: Int }

// The first three were settled as the species that they show, or as a group that holds it.
data Results {
  right: Int = 0,
  as_subgroup: Int = 0,
  as_top_group: Int = 0,
  wrong: Int = 0,
  returned: Int = 0,
}

// Five volunteers label every picture, in each of these draws. The results are added up.
fn play(
  tree: Tree,
  seeds: [Int],
  pictures: [Pictures],
  says: fn(Place, edit Rng) -> Place,
) -> Results {
  var results = Results {}
  for seed in seeds {
    var rng = random.new(seed)
    var crowd = List.filled_by(5, _ => {
      var counts = Map<(Int, Int), Int>()
      for shown in 0..tree.species.size {
        for _ in 0..pictures[shown].known { counts.increment((shown, says(shown, edit rng))) }
      }

      Profile.new(counts.map((pair, count) => tally(tree, pair.0, pair.1, count)), tree)
    })

    for shown in 0..tree.species.size {
      for _ in 0..pictures[shown].waiting {
        match settled_as(tree, edit crowd, List.filled_by(5, _ => says(shown, edit rng))) {
          none => results.returned += 1
          some(taxon) if not taxon.species.has(shown) => results.wrong += 1
          some(taxon) if taxon.species.size == 1 => results.right += 1
          some(taxon) if taxon.depth > 0 => results.as_subgroup += 1
          some(_) => results.as_top_group += 1
        }
      }
    }
  }

  results
}

const five_draws = [1, 2, 3, 4, 5]

// In this list, species 0 is `nothing`, for an empty frame.
fn list_with_nothing() -> Tree { tree_of("nothing; mammals: 20; birds: 20") }
const nothing = 0

fn mostly_empty(waiting: Int) -> List<Pictures> {
  [Pictures { known: 160, waiting: 0 }] + List.filled(40, Pictures { known: 1, waiting })
}

test "those who call everything nothing erase no animal, however many known frames are empty" {
  tree = list_with_nothing()
  expect play(tree, [0], mostly_empty(1), (_, _) => nothing) == Results { returned: 40 }
  expect play(tree, [0], mostly_empty(1), (shown, _) => shown) == Results { right: 40 }
}

test "getting the empty frames right doesn't make up for guessing at the animals" {
  results = play(list_with_nothing(), five_draws, mostly_empty(25), (shown, rng) => {
    if shown == nothing { nothing } else { 1 + rng.below(40) }
  })

  expect results.wrong <= 5 * 80
}

test "a careful crowd settles nearly every picture" {
  results = play(list_with_nothing(), five_draws, mostly_empty(25), (shown, rng) => {
    if rng.chance(0.8) { shown } else { rng.below(41) }
  })

  expect results.right >= 5 * 930 and results.wrong <= 5 * 10
}

test "answers that are given at random don't settle a picture as a group" {
  tree = tree_of("mammals: 25; birds: 25")
  pictures = List.filled(50, Pictures { known: 2, waiting: 20 })
  expect play(tree, five_draws, pictures, (_, rng) => rng.below(50)).returned >= 5 * 980
}

test "nor does calling everything a fox, when most known pictures are of mammals" {
  tree = tree_of("mammals: 20; birds: 20")
  pictures = List.filled_by(40, at => Pictures { known: if at < 20 { 4 } else { 1 }, waiting: 1 })
  expect play(tree, [0], pictures, (_, _) => 0) == Results { returned: 40 }
}

test "being good at mammals doesn't make up for guessing at birds that are in subgroups" {
  tree = tree_of("mammals: 4; birds/a: 4; birds/b: 4; birds/c: 4; birds/d: 4; birds/e: 4")
  pictures = List.filled(4, Pictures { known: 15, waiting: 0 })
    + List.filled(20, Pictures { known: 2, waiting: 50 })
  results = play(tree, five_draws, pictures, (shown, rng) => {
    if shown < 4 { shown } else { 4 + rng.below(20) }
  })

  expect results.as_top_group >= 5 * 900 and results.wrong <= 5 * 20
}

test "nor do many stray answers hide that they call every bird a fox" {
  pictures = [Pictures { known: 400, waiting: 0 }]
    + List.filled(20, Pictures { known: 4, waiting: 0 })
    + List.filled(20, Pictures { known: 1, waiting: 1 })
  results = play(list_with_nothing(), five_draws, pictures, (shown, rng) => {
    if shown > 20 { 1 } else if rng.chance(0.8) { shown } else { rng.below(41) }
  })

  expect results.wrong == 0
}

test "a species that they always call nothing isn't erased, for being one of many in its group" {
  otter = 1
  var pictures = mostly_empty(1)
  pictures[otter].known = 20
  results = play(list_with_nothing(), [0], pictures, (shown, _) => {
    if shown == otter { nothing } else { shown }
  })

  expect results == Results { right: 39, returned: 1 }
}

// ## A mixed crowd, in a real round

type Character = careful | muddles_deer | calls_all_roe | guesses

const common: List<Animal> = [:boar, :roe, :fallow, :sika, :fox, :badger]
const deer: List<Animal> = [:roe, :fallow, :sika]

fn answer_by(character: Character, truth: Animal, edit rng: Rng) -> Animal {
  guess = common[rng.below(common.size)]
  match character {
    :careful => if rng.chance(0.9) { truth } else { guess }
    :muddles_deer => if deer.has(truth) { deer[rng.below(deer.size)] } else { truth }
    :calls_all_roe => :roe
    :guesses => guess
  }
}

// A picture's id begins with what it really shows.
fn truth_of(id: Str) -> Animal { Animal.from_name(id.cut(' ').0) else panic("it's in the id") }

fn is_within(state: State, truth: Animal, taxon: Str) -> Bool {
  var above: Text? = truth.name
  while above is some(id) {
    if id == taxon { return true }
    above = state.taxa.get(id)?.parent
  }

  false
}

// The species with more votes than any other.
fn plurality(answers: [Animal]) -> Animal? {
  votes = common.map(animal => answers.count(said => said == animal))
  most = try votes.max()
  if votes.count(count => count == most) == 1 { common[try votes.find(most)] } else { none }
}

test "with a mixed crowd, results are as sure as the threshold says, and beat a plain vote" {
  var state = new_trust(), rng = random.new(each(1, 2, 3))
  for i in 0..750 {
    truth = common[i % common.size].name
    _ = add_picture(edit state, truth, known_as: if i < 150 { truth } else { none })
  }

  _ = open_round(edit state, NewRound { known: 150 })
  var said = Map<Text, List<Animal>>()
  for _ in 0..5_000 {
    volunteer = rng.below(12)
    character = Character.all[volunteer % 4]
    answers = Animal.all.map(truth => answer_by(character, truth, edit rng))
    id = label_one(edit state, "{volunteer}", dealt => answers[Int(truth_of(dealt))].name)
      else continue
    said.get_or_insert(id, []).push(answers[Int(truth_of(id))])
  }

  close_round(edit state)
  var settled = 0, as_groups = 0, wrong = 0, wrong_by_vote = 0
  for (id, picture) in state.pictures.all().to_list() {
    :settled(verdict.Settlement { taxon, .. }) = picture.stage else continue
    settled += 1
    if state.taxa.get(taxon)?.kind == :group { as_groups += 1 }
    if not is_within(state, truth_of(id), taxon) { wrong += 1 }
    if plurality(said[id]) is some(winner) and winner != truth_of(id) { wrong_by_vote += 1 }
  }

  expect settled >= 400 and as_groups >= 50
  expect 100 * wrong <= 5 * settled
  expect 4 * wrong <= wrong_by_vote
}

// ## A poor record, beside a good one

// One of the taxa that hold some of the species, and not all.
fn some_taxon(tree: Tree, number: u16) -> Branch? {
  taxa = tree.branches.filter(branch => 0 < branch.species.size < tree.species.size)
  if taxa.is_empty() { none } else { taxa[Int(number) % taxa.size] }
}

fn species_outside(taxon: Branch, tree: Tree) -> List<Place> {
  all_species(tree).filter(at => not taxon.species.has(at))
}

// Twenty pictures take turns among the species in `outside`. The `others` may be of anything, so
// the one name may be right any number of times.
data OneName { outside: (u16, List<u16>), others: List<(u16, u16)>, lucky: u16 }

test "five who gave one name to twenty pictures outside a taxon can't settle a picture as that" (
  additions: List<NewTaxon>,
  taxon_number: u16,
  name_number: u16,
  records: (OneName, List<OneName>),
) {
  tree = Tree.new(drawn_taxa(additions))
  taxon = some_taxon(tree, taxon_number) else return
  (outside, count) = (species_outside(taxon, tree), tree.species.size)
  name = each(pick(taxon.species, name_number), pick(outside, name_number))
  var crowd = List.filled_by(5, volunteer => {
    record = records.1.get(volunteer) else records.0
    turns = [record.outside.0] + record.outside.1
    lines = List.filled_by(20, at => tally(tree, pick(outside, turns[at % turns.size]), name, 1))
      + record.others.map(((shown, times)) => tally(tree, Int(shown) % count, name, times))
      + [tally(tree, name, name, record.lucky)]
    Profile.new(lines, tree)
  })

  // Nor as anything in it.
  if settled_as(tree, edit crowd, [name; 5]) is some(result) {
    expect result.species.any(species => outside.has(species))
  }
}

// Nearly any guess among the birds would be an owl, so choosing the owls shows no habit.
test "nor can they when it holds nearly all of its group, and each was shown something else" {
  tree = tree_of("mammals: 6; birds: crow; birds/owls: 30")
  (mammal, crow, owl) = (0, 6, 7)
  var crowd = [mammal, mammal, mammal, mammal, crow].map(shown => {
    Profile.new([tally(tree, shown, owl, 20), tally(tree, owl, owl, 1_000)], tree)
  })

  expect settled_as(tree, edit crowd, [owl; 5])?.id is none
}

// Guesses agree by luck. If the taxon is one species among many, that's more often than the record
// can rule out, since it looks like a crowd that's only sometimes wrong.
table Poorly         | most_percent_wrong: Int {
  one_name_in_it     | 0
  one_name_beside_it | 0
  one_name_anywhere  | 0
  guesses_in_it      | 5
  guesses_around_it  | 20
}

// The taxa that hold the same species as this one aren't counted as being around it.
fn species_around(taxon: Branch, tree: Tree) -> List<Place> {
  around = tree.branches.filter(branch => {
    branch.species.size > taxon.species.size and branch.species.has(taxon.species[0])
  })

  around.min_by(branch => branch.species.size)?.species else all_species(tree)
}

// They've been shown every species in the taxon, and 20 of its pictures or more. They're always
// right about the rest, and may have been shown any number of those.
test "however good they are at the rest, they seldom settle a taxon that they're poor at wrongly" (
  additions: List<NewTaxon>,
  taxon_number: u16,
  name_number: u16,
  known_elsewhere: (u8, List<u8>),
  seed: Int,
) {
  tree = Tree.new(drawn_taxa(additions))
  taxon = some_taxon(tree, taxon_number) else return
  around = species_around(taxon, tree)
  poorly = each(Poorly.all)
  answers: List<Place> = match poorly {
    :one_name_in_it => [pick(taxon.species, name_number)]
    :one_name_beside_it => [pick(around.filter(at => not taxon.species.has(at)), name_number)]
    :one_name_anywhere => [pick(species_outside(taxon, tree), name_number)]
    :guesses_in_it => taxon.species
    :guesses_around_it => around
  }

  size = taxon.species.size
  elsewhere = [known_elsewhere.0] + known_elsewhere.1
  pictures = List.filled_by(tree.species.size, at => if taxon.species.has(at) {
    Pictures { known: 20.ceil_div(size), waiting: 40.ceil_div(size) }
  } else {
    Pictures { known: elsewhere[at % elsewhere.size], waiting: 0 }
  })

  results = play(tree, five_draws.map(draw => seed ^ draw), pictures, (shown, rng) => {
    if pictures[shown].waiting == 0 { shown } else { answers[rng.below(answers.size)] }
  })

  expect 100 * results.wrong <= poorly.most_percent_wrong * 5 * pictures.sum(each => each.waiting)
}

// ## What a short record can't show, as README.md gives it

test "one mistake is put down to luck, and a second with the same name isn't" {
  tree = list_with_nothing()
  (missed, result) = each((1, "settled"), (2, "returned"))
  record = [tally(tree, nothing, nothing, 160)]
    + List.filled_by(missed, at => tally(tree, 1 + at, nothing, 1))
  var crowd = List.filled(5, Profile.new(record, tree))
  expect result
    == if settled_as(tree, edit crowd, [nothing; 5]) is none { "returned" } else { "settled" }
}

test "guessing at a fifth of the list gets through unless those species have a group" {
  pictures = List.filled(80, Pictures { known: 15, waiting: 0 })
    + List.filled(20, Pictures { known: 2, waiting: 50 })
  (list, most_wrong) = each(("100", 130), ("80; birds: 20", 0))
  results = play(tree_of(list), five_draws, pictures, (shown, rng) => {
    if shown < 80 { shown } else { 80 + rng.below(20) }
  })

  expect results.wrong <= 5 * most_wrong
}
