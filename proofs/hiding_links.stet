// The definitions and lemmas behind the claims in hiding_links.stet. None of this is compiled.
part of holdout

spec fn is_gone(edge: Edge, is_hidden: [Bool]) -> Bool { is_hidden.get(edge.original) == true }

spec fn hidden_count(edges: [Edge], is_hidden: [Bool]) -> Int {
  edges.count(edge => is_gone(edge, is_hidden))
}

// Those of the first `size` links that go to the test part, or else those that go to training.
spec fn part_of(
  links: [Link],
  edges: [Edge],
  is_hidden: [Bool],
  is_test: Bool,
  size: Int,
) -> [Link] {
  claim every link in result {
    any at, edge in edges {
      at < size and links.get(at) == link and is_gone(edge, is_hidden) == is_test
    }
  }

  claim every at, link in links {
    if at < size and edges.get(at) is some(edge) and is_gone(edge, is_hidden) == is_test {
      result.has(link)
    }
  }

  if size <= 0 { return [] }
  earlier = part_of(links, edges, is_hidden, is_test, size - 1)
  link = links.get(size - 1) else return earlier
  edge = edges.get(size - 1) else return earlier
  if is_gone(edge, is_hidden) == is_test { earlier + [link] } else { earlier }
}

// Equal links share a part, so a link's value is enough to tell which part it's in.
proof fn parts_are_in_order(
  links: [Link],
  mirrors: [Mirror],
  network: Network,
  is_hidden: [Bool],
  test: [Link],
  size: Int,
) {
  require network.groups_copies_in(links, mirrors), 0 <= size <= links.size
  require test == part_of(links, network.edges, is_hidden, true, links.size)
  claim part_of(links, network.edges, is_hidden, true, size)
    == links[..size].filter(link => test.has(link))
  claim part_of(links, network.edges, is_hidden, false, size)
    == links[..size].filter(link => not test.has(link))
  decreases size

  if size > 0 {
    parts_are_in_order(links, mirrors, network, is_hidden, test, size - 1)
  }
}

proof fn hiding_adds_its_group(edges: [Edge], is_hidden: [Bool], at: Int) {
  require 0 <= at < is_hidden.size
  claim hidden_count(edges, is_hidden.with_item_at(at, true))
    == hidden_count(edges, is_hidden)
      + if is_hidden[at] { 0 } else { edges.count(edge => edge.original == at) }
}

// How many of the first `size` edges are originals that the member still has.
spec fn kept_degree(edges: [Edge], is_hidden: [Bool], member: Int, size: Int) -> Int {
  range_list(0, size).count(at => is_original_at(edges, at, member) and is_hidden.get(at) == false)
}

// Whether everyone who has lost a link still has their minimum, not counting copies.
spec fn keeps_minimums(edges: [Edge], is_hidden: [Bool], minimums: [Size]) -> Bool {
  every member, minimum in minimums {
    every at, flag in is_hidden {
      if flag and is_original_at(edges, at, member) {
        kept_degree(edges, is_hidden, member, is_hidden.size) >= minimum
      }
    }
  }
}

// Whether hiding one more original would pass the target, or leave an end below its minimum.
spec fn is_unaffordable(
  at: Int,
  edges: [Edge],
  is_hidden: [Bool],
  minimums: [Size],
  target: Int,
) -> Bool {
  edge = edges.get(at) else return false
  hidden_count(edges, is_hidden) + edges.count(other => other.original == at) > target
    or (minimums.get(edge.from) is some(minimum)
      and kept_degree(edges, is_hidden, edge.from, is_hidden.size) <= minimum)
    or (minimums.get(edge.to) is some(minimum)
      and kept_degree(edges, is_hidden, edge.to, is_hidden.size) <= minimum)
}

proof fn hiding_takes_one(edges: [Edge], is_hidden: [Bool], at: Int, member: Int, size: Int) {
  require 0 <= at < is_hidden.size, not is_hidden[at]
  claim kept_degree(edges, is_hidden.with_item_at(at, true), member, size)
    == kept_degree(edges, is_hidden, member, size)
      - Int(at < size and is_original_at(edges, at, member))
}

proof fn hiding_lowers_degrees(edges: [Edge], is_hidden: [Bool], at: Int, members: Int) {
  require 0 <= at < is_hidden.size, not is_hidden[at]
  claim every member in 0..members {
    kept_degree(edges, is_hidden.with_item_at(at, true), member, is_hidden.size)
      == kept_degree(edges, is_hidden, member, is_hidden.size)
        - Int(is_original_at(edges, at, member))
  } by {
    hiding_takes_one(edges, is_hidden, at, member, is_hidden.size)
  }
}

proof fn prefix_has_kept_degree(
  links: [Link],
  mirrors: [Mirror],
  network: Network,
  is_hidden: [Bool],
  member: Int,
  size: Int,
) {
  require network.is_numbering_of(links), network.groups_copies_in(links, mirrors)
  require is_hidden.size == links.size, 0 <= member < network.members.size, 0 <= size <= links.size
  claim degree_of(
    network.members[member],
    part_of(links, network.edges, is_hidden, false, size),
    mirrors,
  ) == kept_degree(network.edges, is_hidden, member, size)
  decreases size

  if size == 0 { return }
  at = size - 1
  edge = network.edges[at]
  earlier = part_of(links, network.edges, is_hidden, false, at)
  prefix_has_kept_degree(links, mirrors, network, is_hidden, member, at)
  if not is_gone(edge, is_hidden) {
    prove if edge.original != at {
      earlier.has(links[edge.original]) and are_copies(links[at], links[edge.original], mirrors)
    }

    prove (edge.original != at) == any other in earlier { are_copies(links[at], other, mirrors) }
  }
}

// Counting a member's originals that aren't hidden gives their degree in training.
proof fn training_has_kept_degrees(
  links: [Link],
  mirrors: [Mirror],
  network: Network,
  is_hidden: [Bool],
) {
  require network.is_numbering_of(links), network.groups_copies_in(links, mirrors)
  require is_hidden.size == links.size
  claim every member, name in network.members {
    degree_of(name, part_of(links, network.edges, is_hidden, false, links.size), mirrors)
      == kept_degree(network.edges, is_hidden, member, links.size)
  } by {
    prefix_has_kept_degree(links, mirrors, network, is_hidden, member, links.size)
  }
}

// Whether each link in `part` has a protected original.
spec fn are_protected(part: [Link], links: [Link], edges: [Edge], is_protected: [Bool]) -> Bool {
  every link in part {
    any at, edge in edges {
      links.get(at) == link and is_protected.get(edge.original) == true
    }
  }
}

proof fn copies_stay_in_training(
  links: [Link],
  mirrors: [Mirror],
  network: Network,
  is_hidden: [Bool],
  at: Int,
  size: Int,
) {
  require network.groups_copies_in(links, mirrors), 0 <= size <= links.size
  require 0 <= at < links.size, not is_gone(network.edges[at], is_hidden)
  claim part_of(links, network.edges, is_hidden, false, size)
      .count(other => are_copies(links[at], other, mirrors))
    == network.edges[..size].count(edge => edge.original == network.edges[at].original)
  decreases size

  if size > 0 {
    copies_stay_in_training(links, mirrors, network, is_hidden, at, size - 1)
  }
}

proof fn spare_links_are_protected(
  split: LinkSplit,
  links: [Link],
  mirrors: [Mirror],
  minimum: Minimum,
  network: Network,
  is_hidden: [Bool],
  is_protected: [Bool],
  minimums: [Size],
  target: Int,
) {
  require network.is_numbering_of(links), network.groups_copies_in(links, mirrors)
  require is_hidden.size == links.size, is_protected.size == links.size
  require minimums.size == network.members.size
  require every member, name in network.members { minimums[member] == minimum.for_member(name) }
  require split.train == part_of(links, network.edges, is_hidden, false, links.size)
  require split.shortfall == target - hidden_count(network.edges, is_hidden)
  require every at, edge in network.edges {
    if edge.original == at {
      is_hidden[at]
        or is_protected[at]
        or is_unaffordable(at, network.edges, is_hidden, minimums, target)
    }
  }

  claim are_protected(split.spare_links(mirrors, minimum), links, network.edges, is_protected)

  training_has_kept_degrees(links, mirrors, network, is_hidden)
  prove every at, edge in network.edges {
    if not is_gone(edge, is_hidden) and split.spare_links(mirrors, minimum).has(links[at]) {
      is_protected[edge.original]
    }
  } by {
    copies_stay_in_training(links, mirrors, network, is_hidden, at, links.size)
    prove network.edges.count(other => other.original == edge.original) <= split.shortfall
  }
}

proof fn protected_links_are_a_forest(
  part: [Link],
  links: [Link],
  mirrors: [Mirror],
  network: Network,
  is_protected: [Bool],
) {
  require network.is_numbering_of(links), network.groups_copies_in(links, mirrors)
  require has_no_cycle(is_protected, [], network),
    are_protected(part, links, network.edges, is_protected)
  claim is_forest(part, mirrors)
}
