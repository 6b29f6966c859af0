import ./samples { Animal, sample_tree }

fn branch(id: Str) -> Branch {
  sample_tree().branches.first_where(each => each.id == id) else panic("it's in the sample")
}

test "a group holds the species of the groups inside it" {
  animal = each(Animal.all)
  expect sample_tree().position(animal.name) == Int(animal)
  expect branch(animal.name).species == [Int(animal)]
  expect branch("hoofed").species == [0, 1, 2, 3] and branch("deer").species == [1, 2, 3]
  expect branch("birds").species.is_empty()
  expect ["hoofed", "deer", "roe"].map(id => branch(id).depth) == [0, 1, 2]
}
