import ./samples { Animal, sample_tree }

// A volunteer who has been shown each species `times` times, and always answered by `says`.
fn who(times: Size, says: fn(Animal) -> Animal) -> Profile {
  Profile.new(
    Animal.all.map(shown => Tally { shown: shown.name, said: says(shown).name, count: times }),
    sample_tree(),
  )
}

fn newcomer() -> Profile { Profile.new([], sample_tree()) }
fn reliable() -> Profile { who(10, shown => shown) }

// The percentage that these answers give to a species.
fn percent(animal: Animal, answers: [(Profile, Animal)]) -> Int {
  var evidence = Evidence.new(sample_tree())
  for (profile, said) in answers { evidence.add(profile, said.name, sample_tree()) }
  weights = evidence.weights()
  100 * weights[Int(animal)] / weights.sum()
}

test "a newcomer's answer, worked by hand" {
  // Shown a deer, they're right by skill 1/2 of the time, name each other deer 1/16 of the time,
  // and otherwise pick any of the 7 species. Shown anything else, they have no sibling to name.
  (blind_on_deer, blind) = (0.375 / 7.0, 0.5 / 7.0)
  sibling = 0.0625 + blind_on_deer
  expected = [blind, 0.5 + blind_on_deer, sibling, sibling, blind, blind, blind]
  for species, chance in newcomer().chances(Int(Animal.roe), sample_tree()) {
    expect (chance - expected[species]).abs() < 1e-12
  }
}

test "whatever the record, the chances of a volunteer's answers add up to 1" (
  lines: List<(Animal, Animal, u16)>,
  shown: Animal,
) {
  record = lines.map(line => Tally { shown: line.0.name, said: line.1.name, count: line.2 })
  profile = Profile.new(record, sample_tree())
  chances = Animal.all.map(said => profile.chances(Int(said), sample_tree())[Int(shown)])
  expect chances.all(chance => chance > 0.0) and (chances.sum() - 1.0).abs() < 1e-9
}

test "a good record outweighs two volunteers with none" {
  expect percent(:fox, [(reliable(), :fox), (newcomer(), :badger), (newcomer(), :badger)]) >= 90
}

test "equal records that disagree are tied" {
  expect percent(each(Animal.fox, Animal.badger), [(reliable(), :fox), (reliable(), :badger)]) == 49
}

test "someone who confuses two deer is doubted about those, and trusted about the rest" {
  muddled = who(10, shown => if shown is :fallow { :roe } else { shown })
  expect 40 <= percent(:fallow, [(muddled, :roe)]) <= 50
  expect percent(:fox, [(muddled, :fox)]) >= 90
}

fn swaps_two_deer(shown: Animal) -> Animal {
  match shown {
    :roe => :sika
    :sika => :roe
    else => shown
  }
}

test "someone who swaps two species is understood, and more surely as their record grows" {
  expect 60 <= percent(:sika, [(who(10, swaps_two_deer), :roe)]) <= 70
  expect percent(:sika, [(who(100, swaps_two_deer), :roe)]) >= 90
}

test "calling everything a fox says little, even about species that they've never been shown" {
  record = [Animal.fox, Animal.roe, Animal.boar].map(shown => Tally {
    shown: shown.name,
    said: "fox",
    count: 20,
  })

  spammer = Profile.new(record, sample_tree())
  expect percent(:fox, [(spammer, :fox)]) <= 25
  expect percent(:badger, [(spammer, :fox), (spammer, :fox), (reliable(), :badger)]) >= 95
}

test "sixty answers from long records don't round every species to nothing" {
  veteran = who(1_000_000, shown => shown)
  answers =
    List.filled_by(61, i => (copy veteran, if i % 2 == 0 { Animal.fox } else { Animal.badger }))
  expect percent(:fox, answers) >= 99
}
