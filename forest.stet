// Picks the links that hold a network together.
import graph
import random
import ./network { Edge, Network }

// Returns a flag for each link, which is set for the originals in a random spanning forest. This is
// Kruskal's algorithm on a random order, and it ignores the direction of links.
pub fn random_forest(network: Network, edit rng: random.Rng) -> List<Bool> {
  claim result.size == network.edges.size
  claim every at, edge in network.edges {
    if result[at] { edge.original == at }
  }

  claim every group: Set<Text> { spans(result, network, group) }

  var trees = graph.UnionFind.new(), is_in_forest = List.filled(network.edges.size, false)
  order = network.shuffled_originals(edit rng)
  for step, at in order {
    invariant every done in order[..step] { is_in_one_tree(network.edges[done], trees) }
    invariant every group: Set<Text> {
      if not leaves(is_in_forest, network, group) { has_whole_trees(group, network.members, trees) }
    }

    edge = network.edges[at]
    if trees.union(edge.from, edge.to) { is_in_forest[at] = true }
  }

  prove every edge in network.edges { is_in_one_tree(network.edges[edge.original], trees) }
  is_in_forest
}

// Whether a flagged edge leads out of the group, if any edge does.
pub spec fn spans(flags: [Bool], network: Network, group: Set<Text>) -> Bool {
  leaves(flags, network, group)
    or every edge in network.edges { not crosses(edge, network.members, group) }
}

spec fn leaves(flags: [Bool], network: Network, group: Set<Text>) -> Bool {
  any at, edge in network.edges {
    flags.get(at) == true and crosses(edge, network.members, group)
  }
}

spec fn crosses(edge: Edge, members: [Text], group: Set<Text>) -> Bool {
  members.get(edge.from) is some(from)
    and members.get(edge.to) is some(to)
    and group.has(from) != group.has(to)
}

spec fn is_in_one_tree(edge: Edge, trees: graph.UnionFind) -> Bool {
  trees.smallest_in_set(edge.from) == trees.smallest_in_set(edge.to)
}

spec fn has_whole_trees(group: Set<Text>, members: [Text], trees: graph.UnionFind) -> Bool {
  every a in 0..members.size {
    every b in 0..members.size {
      trees.smallest_in_set(a) != trees.smallest_in_set(b)
        or group.has(members[a]) == group.has(members[b])
    }
  }
}
