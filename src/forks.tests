import ./samples { Animal, NewTaxon, drawn_taxa, sample_tree }
import ./taxonomy { Tree }

test "a species is reached by one choice for each of its groups that holds anything else" {
  forks = sample_tree().forks
  held = [Animal.roe, Animal.boar, Animal.fox].map(animal => {
    forks.paths[Int(animal)].map(node => forks.nodes[node].species.size)
  })

  expect held == [[7, 4, 3, 1], [7, 4, 1], [7, 1]]
}

test "a fork's options split its species between them" (additions: List<NewTaxon>) {
  tree = Tree.new(drawn_taxa(additions))
  forks = tree.forks
  for at, node in forks.nodes {
    for species in 0..tree.species.size {
      expect forks.holds(at, species) == node.species.has(species)
    }

    expect node.options.size != 1 and node.options.is_empty() == (node.species.size <= 1)
    if node.options.is_empty() { continue }
    expect node.options.flat_map(option => forks.nodes[option].species).sorted() == node.species
  }

  // No group is left out, unless it's empty.
  for branch in tree.branches {
    expect branch.species.is_empty() or forks.nodes.any(node => node.species == branch.species)
  }
}
