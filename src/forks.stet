// The list of taxa as a series of choices: first among those at the top level, and then among those
// in the group that was chosen. A taxon that holds all of its group's species is no choice, so the
// two share a node.

// The whole list, a group or a species. One that has any `options` is a fork, and has at least two.
// Species are named by their positions in the Tree, and nodes by theirs in `Forks.nodes`.
pub data Node { parent: Size, depth: Size, species: List<Size> = [], options: List<Size> = [] }

pub const whole_list = 0  // It's its own parent.

pub type Forks {
  pub readonly nodes: List<Node> = [],  // each comes after the fork that it's an option of
  pub readonly paths: List<List<Size>> = [],  // for each species, from the whole list down to it
  pub readonly shares: List<F64> = [],  // how likely each species is before any answer is weighed
}

// A species' lineage is its own id, and then that of each group that it's in.
pub fn Forks.new(lineages: [List<Text>]) -> Forks {
  var sizes = Map<Text, Int>()
  for lineage in lineages {
    for id in lineage { sizes.increment(id) }
  }

  var forks = Forks { nodes: [Node { parent: whole_list, depth: 0 }] }, node_of = Map<Text, Size>()
  for species, lineage in lineages {
    var path: List<Size> = [whole_list], size = lineages.size
    for id in reverse lineage {
      if sizes[id] == size { continue }
      size = sizes[id]
      if not node_of.has(id) {
        parent = path[path.size - 1]
        node_of[id] = forks.nodes.size
        forks.nodes[parent].options.push(node_of[id])
        forks.nodes.push(Node { parent, depth: path.size })
      }

      path.push(node_of[id])
    }

    for node in path { forks.nodes[node].species.push(species) }
    forks.paths.push(path)
  }

  forks.shares = forks.paths.map(path => forks.share_at_end_of(path))
  forks
}

// Each fork splits its share evenly, so a group is no likelier for having a long list of species.
fn Forks.share_at_end_of(self, path: [Size]) -> F64 {
  var share = 1.0
  for fork in path[..path.size - 1] { share /= F64(@nodes[fork].options.size) }
  share
}

pub fn Forks.holds(self, node: Size, species: Size) -> Bool {
  @paths[species].get(@nodes[node].depth) == node
}

// It's the same node, or one that the other is inside.
pub fn Forks.encloses(self, outer: Size, inner: Size) -> Bool {
  @nodes[outer].depth <= @nodes[inner].depth and @holds(outer, @nodes[inner].species[0])
}

// The end of a species' path, without the nodes that enclose this fork.
pub fn Forks.path_below(self, fork: Size, species: Size) -> [Size] {
  var node = fork
  while not @holds(node, species) { node = @nodes[node].parent }
  @paths[species][@nodes[node].depth + 1..]
}

// How much of its fork's list of species an option holds.
pub fn Forks.portion(self, option: Size) -> F64 {
  F64(@nodes[option].species.size) / F64(@nodes[@nodes[option].parent].species.size)
}
