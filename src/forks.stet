// The list of taxa as a series of choices: first among those at the top level, and then among those
// in the group that was chosen. A taxon that holds all of its group's species is no choice, so the
// two share a node.

// A species' one number. They're lined up so that each group's are together, and this is its place
// in that line. `Tree.species`, and every list of weights or chances, is in that order.
pub type Place = Size

// The whole list, a group or a species. One that has any `options` is a fork, and has at least two.
// Nodes are named by their indexes in `Forks.nodes`.
pub data Node {
  first: Place,
  end: Place,
  depth: Size = 0,
  rank: Size = 0,      // its position among its fork's options
  portion: F64 = 1.0,  // the fraction of its fork's species that it holds
  options: List<Size> = [],
}

pub fn Node.holds(self, species: Place) -> Bool { @first <= species < @end }

pub const whole_list = 0

pub type Forks {
  pub readonly nodes: List<Node>,
  pub readonly paths: List<List<Size>>,  // by place, from the whole list down to the species
  pub readonly shares: List<F64> = [],   // by place, before any answer is weighed
}

// Lines up the species, and returns the forks and each one's place. A species' lineage is its own
// id, and then that of each group that it's in.
pub fn Forks.arrange(lineages: [List<Text>]) -> (Forks, Map<Text, Place>) {
  var sizes = Map<Text, Size>()
  for lineage in lineages {
    for id in lineage { sizes.get_or_insert(id, 0) += 1 }
  }

  var node_of = Map<Text, Size>(), places = Map<Text, Place>()
  var forks = Forks {
    nodes: [Node { first: 0, end: lineages.size }],
    paths: List.filled(lineages.size, List<Size>()),
  }

  for lineage in lineages {
    var path: List<Size> = [whole_list], node: Size = whole_list
    for id in reverse lineage {
      if sizes[id] == forks.nodes[node].end - forks.nodes[node].first { continue }
      if not node_of.has(id) { node_of[id] = forks.add_option(node, sizes[id]) }
      node = node_of[id]
      path.push(node)
    }

    place = forks.nodes[node].first
    places[lineage[0]] = place
    forks.paths[place] = path
  }

  forks.shares = forks.paths.map(path => forks.share_at_end_of(path))
  (forks, places)
}

fn Forks.add_option(edit self, fork: Size, size: Size) -> Size {
  Node { first, end, depth, options, .. } = @nodes[fork]
  start = if options.last() is some(previous) { @nodes[previous].end } else { first }
  option = Node {
    first: start,
    end: start + size,
    depth: depth + 1,
    rank: options.size,
    portion: F64(size) / F64(end - first),
  }

  added = @nodes.size
  @nodes.push(option)
  @nodes[fork].options.push(added)
  added
}

// Each fork splits its share evenly, so a group is no likelier for having a long list of species.
fn Forks.share_at_end_of(self, path: [Size]) -> F64 {
  var share = 1.0
  for fork in path[..path.size - 1] { share /= F64(@nodes[fork].options.size) }
  share
}

// The option that holds a species, which has to be in the fork.
pub fn Forks.option_for(self, species: Place, fork: Node) -> read Node {
  from self

  @nodes[@paths[species][fork.depth + 1]]
}
