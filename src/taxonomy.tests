import ./samples { Animal, sample_tree, tree_of }

fn branch(id: Str) -> Branch {
  sample_tree().branches.first_where(each => each.id == id) else panic("it's in the sample")
}

test "a group holds the species of the groups inside it" {
  animal = each(Animal.all)
  expect sample_tree().place(animal.name) == Int(animal)
  expect branch(animal.name).species == [Int(animal)]
  expect branch("hoofed").species == [0, 1, 2, 3] and branch("deer").species == [1, 2, 3]
  expect branch("birds").species.is_empty()
  expect ["hoofed", "deer", "roe"].map(id => branch(id).depth) == [0, 1, 2]
}

test "each group's species are together, even if they weren't listed so" {
  tree = tree_of("deer: roe; fox; birds/owls: barn; deer: sika; birds: crow; birds/owls: tawny")
  expect tree.species == ["roe", "sika", "fox", "barn", "tawny", "crow"]
  expect tree.species.map(id => tree.place(id)) == [0, 1, 2, 3, 4, 5]
}
