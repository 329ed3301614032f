// Picks the links that hold a network together.
part proofs/forest

import graph
import random
import ./network { Edge, Network }

// Returns a flag for each link, which is set for the originals in a random spanning forest. This is
// Kruskal's algorithm on a random order, and it ignores the direction of links. It starts from the
// edges in `kept`, which stay in training anyway, and only flags links that join what they don't.
pub fn random_forest(network: Network, kept: [Edge], edit rng: random.Rng) -> List<Bool> {
  proved require every edge in kept { network.edges.has(edge) }
  claim result.size == network.edges.size
  claim every at, edge in network.edges {
    if result[at] { edge.original == at }
  }

  claim every group: SpecSet<Text> { spans(result, kept, network, group) }
  claim has_no_cycle(result, kept, network)

  var trees = graph.UnionFind.new(), is_in_forest = List.filled(network.edges.size, false)
  for step, edge in kept {
    invariant every done in kept[..step] { is_in_one_tree(done, trees) }
    invariant every group: SpecSet<Text> {
      if not any_crosses(kept, network.members, group) {
        has_whole_trees(group, network.members, trees)
      }
    }

    _ = trees.union(edge.from, edge.to)
  }

  order = network.shuffled_originals(edit rng)
  for step, at in order {
    invariant every edge in kept { is_in_one_tree(edge, trees) }
    invariant every done in order[..step] { is_in_one_tree(network.edges[done], trees) }
    invariant every group: SpecSet<Text> {
      if not leaves(is_in_forest, kept, network, group) {
        has_whole_trees(group, network.members, trees)
      }
    }

    invariant every done, edge in network.edges {
      if is_in_forest[done] { is_in_one_tree(edge, trees) }
    }

    invariant has_no_cycle(is_in_forest, kept, network)

    edge = network.edges[at]
    proof if not is_in_one_tree(edge, trees) {
      joining_trees_makes_no_cycle(at, is_in_forest, kept, network, trees)
    }

    if trees.union(edge.from, edge.to) { is_in_forest[at] = true }
  }

  is_in_forest
}

// Whether a flagged or kept edge leads out of the group, if any edge does.
pub spec fn spans(flags: [Bool], kept: [Edge], network: Network, group: SpecSet<Text>) -> Bool {
  leaves(flags, kept, network, group)
    or every edge in network.edges { not crosses(edge, network.members, group) }
}

spec fn leaves(flags: [Bool], kept: [Edge], network: Network, group: SpecSet<Text>) -> Bool {
  any_crosses(kept, network.members, group) or any at, edge in network.edges {
    flags.get(at) == true and crosses(edge, network.members, group)
  }
}

spec fn any_crosses(edges: [Edge], members: [Text], group: SpecSet<Text>) -> Bool {
  any edge in edges { crosses(edge, members, group) }
}

spec fn crosses(edge: Edge, members: [Text], group: SpecSet<Text>) -> Bool {
  members.get(edge.from) is some(from)
    and members.get(edge.to) is some(to)
    and group.has(from) != group.has(to)
}

// Whether each flagged edge is the only flagged or kept one that leads out of some group.
pub spec fn has_no_cycle(flags: [Bool], kept: [Edge], network: Network) -> Bool {
  every at, flag in flags {
    if flag {
      any side: SpecSet<Text> { is_only_exit(at, flags, kept, network, side) }
    }
  }
}

pub spec fn is_only_exit(
  exit: Int,
  flags: [Bool],
  kept: [Edge],
  network: Network,
  side: SpecSet<Text>,
) -> Bool {
  not any_crosses(kept, network.members, side) and every at, edge in network.edges {
    if flags.get(at) == true {
      (side.has(network.members[edge.from]) != side.has(network.members[edge.to])) == (at == exit)
    }
  }
}
