import ./samples { Animal, NewTaxon, drawn_taxa, sample_tree }
import ./taxonomy { Tree }

test "a species is reached by one choice for each of its groups that holds anything else" {
  tree = sample_tree()
  held = [Animal.roe, Animal.boar, Animal.fox].map(animal => {
    path = tree.forks.paths[tree.place(animal.name)]
    path.map(node => tree.forks.nodes[node].end - tree.forks.nodes[node].first)
  })

  expect held == [[7, 4, 3, 1], [7, 4, 1], [7, 1]]
}

test "a fork's options split its species between them" (additions: List<NewTaxon>) {
  tree = Tree.new(drawn_taxa(additions))
  forks = tree.forks
  for at, node in forks.nodes {
    for place, path in forks.paths { expect node.holds(place) == (path.get(node.depth) == at) }
    expect node.options.size != 1 and node.options.is_empty() == (node.end - node.first <= 1)
    if node.options.is_empty() { continue }

    var next = node.first
    for rank, option in node.options {
      expect forks.nodes[option].first == next and forks.nodes[option].rank == rank
      next = forks.nodes[option].end
    }

    expect next == node.end
  }

  // No group is left out, unless it's empty.
  for branch in tree.branches {
    places = Set.of(branch.species)
    expect places.is_empty() or forks.nodes.any(node => {
      node.end - node.first == branch.species.size
        and places.size == branch.species.size
        and places.all(place => node.holds(place))
    })
  }
}
