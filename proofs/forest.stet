// The definitions and lemmas behind the claims in forest.stet. None of this is compiled.
part of forest

spec fn is_in_one_tree(edge: Edge, trees: graph.UnionFind) -> Bool {
  trees.smallest_in_set(edge.from) == trees.smallest_in_set(edge.to)
}

spec fn has_whole_trees(group: SpecSet<Text>, members: [Text], trees: graph.UnionFind) -> Bool {
  every a in 0..members.size {
    every b in 0..members.size {
      trees.smallest_in_set(a) != trees.smallest_in_set(b)
        or group.has(members[a]) == group.has(members[b])
    }
  }
}

// The names of the members who are in one tree with `member`. This takes the Network and not a list
// of names, since a proof's own texts can be longer than a SpecSet's keys may be.
spec fn tree_of(member: Int, network: Network, trees: graph.UnionFind) -> SpecSet<Text> {
  claim every at, name in network.members {
    result.has(name) == (trees.smallest_in_set(at) == trees.smallest_in_set(member))
  }

  SpecSet.of(network.members).filter(name => {
    any at, other in network.members {
      other == name and trees.smallest_in_set(at) == trees.smallest_in_set(member)
    }
  })
}

// Moves the members of `tree` across, into `side` or out of it.
spec fn flipped(side: SpecSet<Text>, tree: SpecSet<Text>) -> SpecSet<Text> {
  opaque

  claim every name: Text { result.has(name) == (side.has(name) != tree.has(name)) }

  side.difference(tree).union(tree.difference(side))
}

// A new edge between two trees is the only exit from either. If it also crosses the side that an
// older edge was the only exit from, moving one of those trees across mends that side.
proof fn joining_trees_makes_no_cycle(
  new: Int,
  flags: [Bool],
  kept: [Edge],
  network: Network,
  trees: graph.UnionFind,
) {
  require flags.size == network.edges.size, network.members.all_distinct(name => name)
  require 0 <= new < flags.size, not is_in_one_tree(network.edges[new], trees)
  require every at, edge in network.edges {
    if flags[at] { is_in_one_tree(edge, trees) }
  }

  require every edge in kept { is_in_one_tree(edge, trees) }
  require has_no_cycle(flags, kept, network)
  claim has_no_cycle(flags.with_item_at(new, true), kept, network)

  more = flags.with_item_at(new, true)
  tree = tree_of(network.edges[new].from, network, trees)
  prove is_only_exit(new, more, kept, network, tree)  // The older edges each stay inside a tree.
  prove every at, flag in flags {
    every side: SpecSet<Text> {
      if flag and is_only_exit(at, flags, kept, network, side) {
        any mended: SpecSet<Text> { is_only_exit(at, more, kept, network, mended) }
      }
    }
  } by {
    prove is_only_exit(at, more, kept, network, side)
      or is_only_exit(at, more, kept, network, flipped(side, tree))
  }
}
