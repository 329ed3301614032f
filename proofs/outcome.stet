// The definitions and lemmas about the parts, for both splits that hide links. None of this is
// compiled.
part of holdout

spec fn is_gone(edge: Edge, is_hidden: [Bool]) -> Bool { is_hidden.get(edge.original) == true }

spec fn hidden_count(edges: [Edge], is_hidden: [Bool]) -> Int {
  edges.count(edge => is_gone(edge, is_hidden))
}

// Those of the first `size` links that go to the test part, or else those that go to training.
spec fn part_of(
  links: [Link],
  edges: [Edge],
  is_hidden: [Bool],
  is_test: Bool,
  size: Int,
) -> [Link] {
  claim every link in result {
    any at, edge in edges {
      at < size and links.get(at) == link and is_gone(edge, is_hidden) == is_test
    }
  }

  claim every at, link in links {
    if at < size and edges.get(at) is some(edge) and is_gone(edge, is_hidden) == is_test {
      result.has(link)
    }
  }

  if size <= 0 { return [] }
  earlier = part_of(links, edges, is_hidden, is_test, size - 1)
  link = links.get(size - 1) else return earlier
  edge = edges.get(size - 1) else return earlier
  if is_gone(edge, is_hidden) == is_test { earlier + [link] } else { earlier }
}

// Equal links share a part, so a link's value is enough to tell which part it's in.
proof fn parts_are_in_order(
  links: [Link],
  mirrors: [Mirror],
  whole_pairs: Bool,
  network: Network,
  is_hidden: [Bool],
  test: [Link],
  size: Int,
) {
  require network.is_grouping_of(links, mirrors, whole_pairs), 0 <= size <= links.size
  require test == part_of(links, network.edges, is_hidden, true, links.size)
  claim part_of(links, network.edges, is_hidden, true, size)
    == links[..size].filter(link => test.has(link))
  claim part_of(links, network.edges, is_hidden, false, size)
    == links[..size].filter(link => not test.has(link))
  decreases size

  if size > 0 {
    parts_are_in_order(links, mirrors, whole_pairs, network, is_hidden, test, size - 1)
  }
}

proof fn whole_pairs_expose_nothing(links: [Link], network: Network, is_hidden: [Bool]) {
  require network.is_numbering_of(links), network.groups_pairs()

  spec train = part_of(links, network.edges, is_hidden, false, links.size)
  spec test = part_of(links, network.edges, is_hidden, true, links.size)
  claim exposed_in(test, train).size == 0

  prove every hidden in test {
    every seen in train { not are_in_one_pair(hidden, seen) }
  }
}

// Whether each link in `part` has a protected original.
spec fn are_protected(part: [Link], links: [Link], edges: [Edge], is_protected: [Bool]) -> Bool {
  every link in part {
    any at, edge in edges {
      links.get(at) == link and is_protected.get(edge.original) == true
    }
  }
}
