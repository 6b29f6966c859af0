fn group(parent: Text?) -> Taxon { Taxon { name: "A group", kind: :group, parent } }

test "a parent has to be a group that's on the list" {
  var state = State {}
  add(edit state, "fox", Taxon { name: "Fox", kind: :species })
  expect add(edit state, "a", group(each("fox", "missing", "a"))) fails error.Error {
    status: 400,
    ..,
  }
}

test "a group can't be rare" {
  var state = State {}
  expect add(edit state, "a", Taxon { ..group(none), is_rare: true }) fails error.Error {
    status: 400,
    ..,
  }
}

test "the list has at most 10 levels and 1,000 taxa" {
  var state = State {}
  add(edit state, "1", group(none))
  for level in 2..=10 { add(edit state, "{level}", group("{level - 1}")) }
  expect add(edit state, "11", group("10")) fails error.Error { status: 400, .. }

  for number in 11..=1_000 { add(edit state, "{number}", group(none)) }
  expect add(edit state, "1001", group(none)) fails error.Error { status: 409, .. }
}
