// The chances and percentages that the formulas give. What a crowd must or mustn't settle, whatever
// the formulas, is in src/settling.tests.
import ./crowds { DrawnLine, all_species, drawn_record, tally, weights_for }
import ./forks { Place }
import ./model
import ./profile { Tally }
import ./samples { Animal, NewTaxon, drawn_taxa, sample_tree, tree_of }
import ./taxonomy { Tree }

// ## On the sample list

fn profile_of(record: [Tally]) -> Profile { Profile.new(record, sample_tree()) }

fn sample_record(lines: [DrawnLine]) -> List<Tally> {
  drawn_record(sample_tree(), lines, all_species(sample_tree()))
}

// A volunteer who has been shown each species `times` times, and always answered by `says`.
fn who(times: Size, says: fn(Animal) -> Animal) -> Profile {
  profile_of(Animal.all.map(shown => Tally {
    shown: shown.name,
    said: says(shown).name,
    count: times,
  }))
}

fn newcomer() -> Profile { profile_of([]) }
fn reliable() -> Profile { who(10, shown => shown) }

// The chance of this answer for each species.
fn chances_of(take profile: Profile, said: Animal) -> List<F64> {
  profile.chances(Int(said), sample_tree().forks)
}

// The percentage that these answers give to a species.
fn percent(animal: Animal, answers: [(Profile, Animal)]) -> Int {
  var crowd = answers.map(answer => answer.0)
  weights = weights_for(sample_tree(), edit crowd, answers.map<Place>(answer => Int(answer.1)))
  100 * weights[Int(animal)] / weights.sum()
}

test "a newcomer's answer, worked by hand" {
  // At the top level they guess half of the time, and 4 in 7 guesses are hoofed. So 4/11 of their
  // hoofed answers for a hoofed animal are luck, and they guess at those and at 1/8 of the rest.
  (hoofed, guessing_hoofed) = (11.0 / 14.0, 39.0 / 88.0)

  // Likewise, 3 in 4 of those guesses are deer, which is 117/313 of their deer answers for a deer.
  (deer, guessing_deer) = (hoofed * 313.0 / 352.0, 283.0 / 626.0)
  (for_boar, for_others) = (hoofed * guessing_hoofed / 4.0, 0.5 / 7.0)
  for_sibling = deer * guessing_deer / 3.0
  for_roe = deer - 2.0 * for_sibling
  expected = [for_boar, for_roe, for_sibling, for_sibling, for_others, for_others, for_others]
  for species, chance in chances_of(newcomer(), Animal.roe) {
    expect (chance - expected[species]).abs() < 1e-12
  }
}

test "whatever the record, the chances of a volunteer's answers add up to 1" (
  lines: List<DrawnLine>,
  shown: Animal,
) {
  profile = profile_of(sample_record(lines))
  chances = Animal.all.map(said => chances_of(profile, said)[Int(shown)])
  expect chances.all(chance => chance > 0.0) and (chances.sum() - 1.0).abs() < 1e-9
}

type FewTimes = Int where 1 <= it <= 6

// The records in src/closing.tests are too short to show most habits.
test "the chances match the plain model's" (
  repeats: List<(Animal, Animal, FewTimes)>,
  shown: Animal,
  said: Animal,
) {
  pairs = repeats.first_items(16).flat_map(each => List.filled(each.2, (each.0, each.1)))
  var profile = profile_of(pairs.group_by(pair => pair).map((pair, all) => {
    Tally { shown: pair.0.name, said: pair.1.name, count: all.size }
  }))

  chance = profile.chance(Int(said), Int(shown), sample_tree().forks)
  expect (chance / model.chance_by_record(pairs, shown, said) - 1.0).abs() < 1e-9
}

test "asking for one chance gives the same as asking for them all" (
  lines: List<DrawnLine>,
  said: Animal,
) {
  var profile = profile_of(sample_record(lines))
  for shown, chance in chances_of(profile_of(sample_record(lines)), said) {
    expect profile.chance(Int(said), shown, sample_tree().forks) == chance
  }
}

fn is_deer(id: Str) -> Bool { id is "roe" | "fallow" | "sika" }
fn is_hoofed(animal: Animal) -> Bool { is_deer(animal.name) or animal is :boar }

// If they have given it wrongly, it may be a habit, which they're taken to have for the unseen too.
test "a new mistake is no likelier for a species that they've never seen than for one that they know" (
  lines: List<DrawnLine>,
  times_known: u16,
) {
  (unseen, known, said) = each((Animal.sika, Animal.roe, Animal.fox), (:wildcat, :badger, :fox))
  others = sample_record(lines).filter(line => {
    line.shown != unseen.name
      and line.shown != known.name
      and (line.said != said.name or line.shown == said.name)
  })

  profile = profile_of(others + [Tally { shown: known.name, said: known.name, count: times_known }])
  chances = chances_of(profile, said)
  expect chances[Int(unseen)] <= chances[Int(known)] * (1.0 + 1e-12)
}

test "mixing up the deer doesn't make a hoofed answer any more a sign of something else" (
  lines: List<DrawnLine>,
) {
  // The foxes keep a deer's name from being most of what they've ever said.
  record = sample_record(lines)
  right = record.flat_map(line => {
    [line.shown, "fox"].map(id => Tally { shown: id, said: id, count: line.count })
  })

  mix_ups = record.filter(line => is_deer(line.shown) and is_deer(line.said))
  shown = each(Animal.all.filter(animal => not is_hoofed(animal)))
  expect chance_of_hoofed(profile_of(right + mix_ups), shown)
    <= chance_of_hoofed(profile_of(right), shown) * (1.0 + 1e-12)
}

fn chance_of_hoofed(profile: Profile, shown: Animal) -> F64 {
  Animal.all.filter(is_hoofed).sum(said => chances_of(profile, said)[Int(shown)])
}

test "a good record outweighs two volunteers with none" {
  expect percent(:fox, [(reliable(), :fox), (newcomer(), :badger), (newcomer(), :badger)]) == 88
}

test "equal records that disagree are tied" {
  expect percent(each(Animal.fox, Animal.badger), [(reliable(), :fox), (reliable(), :badger)]) == 49
}

test "someone who confuses two deer is doubted about those, and trusted about the rest" {
  muddled = who(10, shown => if shown is :fallow { :roe } else { shown })
  expect 40 <= percent(:fallow, [(muddled, :roe)]) <= 50
  expect percent(:fox, [(muddled, :fox)]) >= 90
}

fn swaps_two_deer(shown: Animal) -> Animal {
  match shown {
    :roe => :sika
    :sika => :roe
    else => shown
  }
}

test "someone who swaps two species is understood, and more surely as their record grows" {
  expect percent(:sika, [(who(10, swaps_two_deer), :roe)]) == 67
  expect percent(:sika, [(who(100, swaps_two_deer), :roe)]) >= 90
}

test "calling everything a fox says little, even about species that they've never been shown" {
  record = [Animal.fox, Animal.roe, Animal.boar].map(shown => Tally {
    shown: shown.name,
    said: "fox",
    count: 20,
  })

  spammer = profile_of(record)
  expect percent(:fox, [(spammer, :fox)]) <= 32  // It starts at 25.
  expect percent(:badger, [(spammer, :fox), (spammer, :fox), (reliable(), :badger)]) >= 95
}

test "sixty answers from long records don't round every species to nothing" {
  veteran = who(1_000_000, shown => shown)
  answers =
    List.filled_by(61, i => (copy veteran, if i % 2 == 0 { Animal.fox } else { Animal.badger }))
  expect percent(:fox, answers) >= 99
}

// ## Whatever the groups

test "before any answer, taxa that are side by side are equally likely, unless they're empty" (
  additions: List<NewTaxon>,
) {
  taxa = drawn_taxa(additions)
  tree = Tree.new(taxa)
  var first_in = Map<Text, F64>()
  for branch in tree.branches {
    if branch.species.is_empty() { continue }
    share = branch.species.sum(species => tree.forks.shares[species])
    first = first_in.get_or_insert(taxa[branch.id].parent else "the top level", share)
    expect share > 0.0 and (share / first - 1.0).abs() < 1e-9
  }
}

// Each species' percentage, when volunteers who all have this record give these answers.
fn percentages(tree: Tree, record: [Tally], answers: [Place]) -> List<Int> {
  var crowd = List.filled(answers.size, Profile.new(record, tree))
  weights = weights_for(tree, edit crowd, answers)
  weights.map(weight => 100 * weight / weights.sum())
}

type FewSpecies = Int where 1 <= it <= 30
type FewPictures = Int where 0 <= it <= 20

// They've been wrong at least 20 times, and right by luck at most that often.
test "five who always give one answer never make a species 95% sure" (
  inside: FewSpecies,
  outside: FewSpecies,
  is_rest_grouped: Bool,
  commonest: u8,
  others: List<(u8, FewPictures)>,
  lucky: FewPictures,
) {
  rest = if is_rest_grouped { "rest: {outside}" } else { "rest:; {outside}" }
  tree = tree_of("first: {inside}; {rest}")
  wrong = ([(commonest, 20)] + others).map(((shown, count)) => {
    tally(tree, 1 + Int(shown) % (inside + outside - 1), 0, count)
  })

  expect percentages(tree, wrong + [tally(tree, 0, 0, lucky)], [0; 5]).all(percent => percent < 95)
}

test "they add next to nothing to one that starts with half of the weight" {
  tree = tree_of("first: 1; rest: 24")
  expect percentages(tree, [tally(tree, 1, 0, 20), tally(tree, 0, 0, 14)], [0; 5])[0] == 50
}

type Siblings = Int where 2 <= it <= 30

// They've been shown some of the group, and have given each of its answers equally often.
test "three who guess within a group never make one of it 95% sure, however they do elsewhere" (
  inside: Siblings,
  outside: FewSpecies,
  shown: (u8, List<u8>),
  elsewhere: List<DrawnLine>,
  said: u8,
) {
  tree = tree_of("first: {inside}; rest: {outside}")
  guesses = ([shown.0] + shown.1).flat_map(species => {
    List.filled_by(inside, guess => tally(tree, Int(species) % inside, guess, 10))
  })

  record = guesses + drawn_record(tree, elsewhere, all_species(tree)[inside..])
  expect percentages(tree, record, [Int(said) % inside; 3]).all(percent => percent < 95)
}

type Pairs = Int where 1 <= it <= 5

test "a split between two species that they always get right favours no third one" (
  siblings: Siblings,
  outside: FewSpecies,
  times: u16,
  elsewhere: List<DrawnLine>,
  pairs: Pairs,
) {
  tree = tree_of("first: {siblings + 1}; rest: {outside}")
  right = [tally(tree, 0, 0, 10 + Int(times)), tally(tree, 1, 1, 10 + Int(times))]
  record = right + drawn_record(tree, elsewhere, all_species(tree)[siblings + 1..])
  split = List.filled_by<Place>(2 * pairs, turn => turn % 2)
  found = percentages(tree, record, split)
  expect found[2..].all(percent => percent <= found[0])
}
