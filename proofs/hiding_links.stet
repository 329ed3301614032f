// The definitions and lemmas behind the claims in hiding_links.stet. None of this is compiled.
part of holdout

spec fn is_gone(edge: Edge, is_hidden: [Bool]) -> Bool { is_hidden.get(edge.original) == true }

spec fn hidden_count(edges: [Edge], is_hidden: [Bool]) -> Int {
  edges.count(edge => is_gone(edge, is_hidden))
}

// Those of the first `size` links that go to the test part, or else those that go to training.
spec fn part_of(
  links: [Link],
  edges: [Edge],
  is_hidden: [Bool],
  is_test: Bool,
  size: Int,
) -> [Link] {
  claim every link in result {
    any at, edge in edges {
      at < size and links.get(at) == link and is_gone(edge, is_hidden) == is_test
    }
  }

  claim every at, link in links {
    if at < size and edges.get(at) is some(edge) and is_gone(edge, is_hidden) == is_test {
      result.has(link)
    }
  }

  if size <= 0 { return [] }
  earlier = part_of(links, edges, is_hidden, is_test, size - 1)
  link = links.get(size - 1) else return earlier
  edge = edges.get(size - 1) else return earlier
  if is_gone(edge, is_hidden) == is_test { earlier + [link] } else { earlier }
}

// Equal links share a part, so a link's value is enough to tell which part it's in.
proof fn parts_are_in_order(
  links: [Link],
  mirrors: [Mirror],
  whole_pairs: Bool,
  network: Network,
  is_hidden: [Bool],
  test: [Link],
  size: Int,
) {
  require network.is_grouping_of(links, mirrors, whole_pairs), 0 <= size <= links.size
  require test == part_of(links, network.edges, is_hidden, true, links.size)
  claim part_of(links, network.edges, is_hidden, true, size)
    == links[..size].filter(link => test.has(link))
  claim part_of(links, network.edges, is_hidden, false, size)
    == links[..size].filter(link => not test.has(link))
  decreases size

  if size > 0 {
    parts_are_in_order(links, mirrors, whole_pairs, network, is_hidden, test, size - 1)
  }
}

// Whether the flags are set for just the links that count, and aren't a copy of an earlier one.
spec fn flags_distinct(
  flags: [Bool],
  links: [Link],
  mirrors: [Mirror],
  counts: pure fn(Link) -> Bool,
) -> Bool {
  flags.size == links.size and every at, link in links {
    flags[at] == (counts(link) and every i in 0..at { not are_copies(link, links[i], mirrors) })
  }
}

// How many of the first `size` edges are counted ones that the member still has.
spec fn kept_degree(
  edges: [Edge],
  is_counted: [Bool],
  is_hidden: [Bool],
  member: Int,
  size: Int,
) -> Int {
  range_list(0, size).count(
    at => is_counted_at(edges, is_counted, at, member)
      and edges.get(at) is some(edge)
      and not is_gone(edge, is_hidden)
  )
}

// Whether everyone who has lost a link still has their minimum of counted ones.
spec fn keeps_minimums(
  edges: [Edge],
  is_counted: [Bool],
  is_hidden: [Bool],
  minimums: [Size],
) -> Bool {
  every member, minimum in minimums {
    every at, flag in is_hidden {
      if flag and is_original_at(edges, at, member) {
        kept_degree(edges, is_counted, is_hidden, member, is_hidden.size) >= minimum
      }
    }
  }
}

// Whether hiding one more original would pass the target, or leave an end below its minimum.
spec fn is_unaffordable(
  at: Int,
  edges: [Edge],
  is_counted: [Bool],
  is_hidden: [Bool],
  minimums: [Size],
  target: Int,
) -> Bool {
  edge = edges.get(at) else return false
  loss = counted_in_group(edges, is_counted, at, is_hidden.size)
  hidden_count(edges, is_hidden) + edges.count(other => other.original == at) > target
    or (minimums.get(edge.from) is some(minimum)
      and kept_degree(edges, is_counted, is_hidden, edge.from, is_hidden.size) - loss < minimum)
    or (minimums.get(edge.to) is some(minimum)
      and kept_degree(edges, is_counted, is_hidden, edge.to, is_hidden.size) - loss < minimum)
}

// All the links of a group have the same ends, so each end loses all its counted ones.
proof fn hiding_takes_its_group(
  network: Network,
  is_counted: [Bool],
  is_hidden: [Bool],
  at: Int,
  member: Int,
  size: Int,
) {
  require 0 <= at < is_hidden.size, not is_hidden[at], size >= 0
  claim kept_degree(network.edges, is_counted, is_hidden.with_item_at(at, true), member, size)
    == kept_degree(network.edges, is_counted, is_hidden, member, size)
      - if is_original_at(network.edges, at, member) {
        counted_in_group(network.edges, is_counted, at, size)
      } else {
        0
      }

  decreases size

  if size > 0 {
    hiding_takes_its_group(network, is_counted, is_hidden, at, member, size - 1)
  }
}

proof fn hiding_lowers_degrees(network: Network, is_counted: [Bool], is_hidden: [Bool], at: Int) {
  require 0 <= at < is_hidden.size, not is_hidden[at]
  claim every member in 0..network.members.size {
    kept_degree(network.edges, is_counted, is_hidden.with_item_at(at, true), member, is_hidden.size)
      == kept_degree(network.edges, is_counted, is_hidden, member, is_hidden.size)
        - if is_original_at(network.edges, at, member) {
          counted_in_group(network.edges, is_counted, at, is_hidden.size)
        } else {
          0
        }
  } by {
    hiding_takes_its_group(network, is_counted, is_hidden, at, member, is_hidden.size)
  }
}

// If only originals are counted, no group counts for more than one link.
proof fn a_group_counts_once(network: Network, is_counted: [Bool], original: Int, size: Int) {
  require is_counted.size == network.edges.size, 0 <= original < is_counted.size, size >= 0
  require every at, edge in network.edges {
    if is_counted[at] { edge.original == at }
  }

  claim counted_in_group(network.edges, is_counted, original, size)
    == Int(original < size and is_counted[original])
  decreases size

  if size > 0 { a_group_counts_once(network, is_counted, original, size - 1) }
}

proof fn prefix_has_kept_degree(
  links: [Link],
  mirrors: [Mirror],
  whole_pairs: Bool,
  network: Network,
  is_counted: [Bool],
  is_hidden: [Bool],
  member: Int,
  size: Int,
  counts: pure fn(Link) -> Bool,
) {
  require network.is_numbering_of(links), network.is_grouping_of(links, mirrors, whole_pairs)
  require flags_distinct(is_counted, links, mirrors, counts),
    copies_count_alike(links, mirrors, counts)
  require is_hidden.size == links.size, 0 <= member < network.members.size, 0 <= size <= links.size

  spec kept = part_of(links, network.edges, is_hidden, false, size).filter(counts)
  claim degree_of(network.members[member], kept, mirrors)
    == kept_degree(network.edges, is_counted, is_hidden, member, size)

  decreases size

  if size == 0 { return }
  at = size - 1
  edge = network.edges[at]
  train = part_of(links, network.edges, is_hidden, false, at)
  earlier = train.filter(counts)
  prefix_has_kept_degree(
    links, mirrors, whole_pairs, network, is_counted, is_hidden, member, at, counts,
  )
  if not is_gone(edge, is_hidden) and counts(links[at]) {
    prove kept == earlier + [links[at]]
    prove every i in 0..at {
      if are_copies(links[at], links[i], mirrors) {
        network.edges[i].original == edge.original and train.has(links[i]) and counts(links[i])
      }
    }

    prove every link in train {
      if counts(link) { earlier.has(link) }
    }

    prove (not is_counted[at]) == any other in earlier { are_copies(links[at], other, mirrors) }
  } else {
    prove kept == earlier
  }
}

spec fn copies_count_alike(
  links: [Link],
  mirrors: [Mirror],
  counts: pure fn(Link) -> Bool,
) -> Bool {
  every a in links {
    every b in links {
      if are_copies(a, b, mirrors) { counts(a) == counts(b) }
    }
  }
}

// A member's flagged edges that aren't hidden are as many as their training links that count.
proof fn training_has_kept_degrees(
  links: [Link],
  mirrors: [Mirror],
  whole_pairs: Bool,
  network: Network,
  is_counted: [Bool],
  is_hidden: [Bool],
  counts: pure fn(Link) -> Bool,
) {
  require network.is_numbering_of(links), network.is_grouping_of(links, mirrors, whole_pairs)
  require flags_distinct(is_counted, links, mirrors, counts),
    copies_count_alike(links, mirrors, counts)
  require is_hidden.size == links.size

  spec kept = part_of(links, network.edges, is_hidden, false, links.size).filter(counts)
  claim every member, name in network.members {
    degree_of(name, kept, mirrors)
      == kept_degree(network.edges, is_counted, is_hidden, member, links.size)
  } by {
    prefix_has_kept_degree(
      links, mirrors, whole_pairs, network, is_counted, is_hidden, member, links.size, counts,
    )
  }
}

// With a target, every link counts toward a minimum.
proof fn training_has_degrees(
  links: [Link],
  mirrors: [Mirror],
  whole_pairs: Bool,
  network: Network,
  is_counted: [Bool],
  is_hidden: [Bool],
) {
  require network.is_numbering_of(links), network.is_grouping_of(links, mirrors, whole_pairs)
  require flags_distinct(is_counted, links, mirrors, _ => true), is_hidden.size == links.size

  spec train = part_of(links, network.edges, is_hidden, false, links.size)
  claim every member, name in network.members {
    degree_of(name, train, mirrors)
      == kept_degree(network.edges, is_counted, is_hidden, member, links.size)
  }

  training_has_kept_degrees(links, mirrors, whole_pairs, network, is_counted, is_hidden, _ => true)
  prove train.filter(_ => true) == train
}

// Whether each link in `part` has a protected original.
spec fn are_protected(part: [Link], links: [Link], edges: [Edge], is_protected: [Bool]) -> Bool {
  every link in part {
    any at, edge in edges {
      links.get(at) == link and is_protected.get(edge.original) == true
    }
  }
}

proof fn group_stays_in_training(
  links: [Link],
  mirrors: [Mirror],
  whole_pairs: Bool,
  network: Network,
  is_hidden: [Bool],
  at: Int,
  size: Int,
) {
  require network.is_grouping_of(links, mirrors, whole_pairs), 0 <= size <= links.size
  require 0 <= at < links.size, not is_gone(network.edges[at], is_hidden)

  spec train = part_of(links, network.edges, is_hidden, false, size)
  spec group = network.edges[..size].count(edge => edge.original == network.edges[at].original)
  claim if whole_pairs {
    train.count(other => are_in_one_pair(links[at], other)) == group
  } else {
    train.count(other => are_copies(links[at], other, mirrors)) == group
  }

  decreases size

  if size > 0 {
    group_stays_in_training(links, mirrors, whole_pairs, network, is_hidden, at, size - 1)
  }
}

// Flagging a link's original takes just its pair out of training.
proof fn hiding_leaves_other_pairs(
  links: [Link],
  mirrors: [Mirror],
  network: Network,
  is_hidden: [Bool],
  at: Int,
  size: Int,
) {
  require network.is_grouping_of(links, mirrors, true), is_hidden.size == links.size
  require 0 <= at < links.size, 0 <= size <= links.size

  spec more = is_hidden.with_item_at(network.edges[at].original, true)
  claim outside_pair(links[at], part_of(links, network.edges, is_hidden, false, size))
    == part_of(links, network.edges, more, false, size)

  decreases size

  if size > 0 {
    hiding_leaves_other_pairs(links, mirrors, network, is_hidden, at, size - 1)
  }
}

// Without a link's pair, each of its ends would have lost the pair's counted links.
proof fn losing_a_pair_lowers_degrees(
  links: [Link],
  mirrors: [Mirror],
  network: Network,
  is_counted: [Bool],
  is_hidden: [Bool],
  at: Int,
) {
  require network.is_numbering_of(links), network.is_grouping_of(links, mirrors, true)
  require flags_distinct(is_counted, links, mirrors, _ => true), is_hidden.size == links.size
  require 0 <= at < links.size, not is_gone(network.edges[at], is_hidden)

  spec edge = network.edges[at]
  spec rest = outside_pair(links[at], part_of(links, network.edges, is_hidden, false, links.size))
  spec loss = counted_in_group(network.edges, is_counted, edge.original, links.size)
  claim degree_of(links[at].from, rest, mirrors)
    == kept_degree(network.edges, is_counted, is_hidden, edge.from, links.size) - loss
  claim degree_of(links[at].to, rest, mirrors)
    == kept_degree(network.edges, is_counted, is_hidden, edge.to, links.size) - loss

  more = is_hidden.with_item_at(edge.original, true)
  hiding_leaves_other_pairs(links, mirrors, network, is_hidden, at, links.size)
  training_has_degrees(links, mirrors, true, network, is_counted, more)
  hiding_lowers_degrees(network, is_counted, is_hidden, edge.original)
}

spec fn spare_in(
  split: LinkSplit,
  mirrors: [Mirror],
  minimum: Minimum,
  whole_pairs: Bool,
) -> [Link] {
  if whole_pairs {
    split.spare_pairs(mirrors, minimum)
  } else {
    split.spare_links(mirrors, minimum)
  }
}

proof fn a_spare_link_is_affordable(
  split: LinkSplit,
  links: [Link],
  mirrors: [Mirror],
  minimum: Minimum,
  whole_pairs: Bool,
  network: Network,
  is_counted: [Bool],
  is_hidden: [Bool],
  at: Int,
) {
  require network.is_numbering_of(links), network.is_grouping_of(links, mirrors, whole_pairs)
  require flags_distinct(is_counted, links, mirrors, _ => true), is_hidden.size == links.size
  require split.train == part_of(links, network.edges, is_hidden, false, links.size)
  require 0 <= at < links.size, not is_gone(network.edges[at], is_hidden)
  require spare_in(split, mirrors, minimum, whole_pairs).has(links[at])

  spec edge = network.edges[at]
  spec loss = counted_in_group(network.edges, is_counted, edge.original, links.size)
  claim network.edges.count(other => other.original == edge.original) <= split.shortfall
  claim kept_degree(network.edges, is_counted, is_hidden, edge.from, links.size) - loss
    >= minimum.for_member(links[at].from)
  claim kept_degree(network.edges, is_counted, is_hidden, edge.to, links.size) - loss
    >= minimum.for_member(links[at].to)

  group_stays_in_training(links, mirrors, whole_pairs, network, is_hidden, at, links.size)
  prove network.edges.count(other => other.original == edge.original) <= split.shortfall
  if whole_pairs {
    losing_a_pair_lowers_degrees(links, mirrors, network, is_counted, is_hidden, at)
  } else {
    training_has_degrees(links, mirrors, false, network, is_counted, is_hidden)
    a_group_counts_once(network, is_counted, edge.original, links.size)
  }
}

proof fn spare_links_are_protected(
  split: LinkSplit,
  links: [Link],
  mirrors: [Mirror],
  minimum: Minimum,
  whole_pairs: Bool,
  network: Network,
  is_counted: [Bool],
  is_hidden: [Bool],
  is_protected: [Bool],
  minimums: [Size],
  target: Int,
) {
  require network.is_numbering_of(links), network.is_grouping_of(links, mirrors, whole_pairs)
  require flags_distinct(is_counted, links, mirrors, _ => true)
  require is_hidden.size == links.size, is_protected.size == links.size
  require minimums.size == network.members.size
  require every member, name in network.members { minimums[member] == minimum.for_member(name) }
  require split.train == part_of(links, network.edges, is_hidden, false, links.size)
  require split.shortfall == target - hidden_count(network.edges, is_hidden)
  require every at, edge in network.edges {
    if edge.original == at {
      is_hidden[at]
        or is_protected[at]
        or is_unaffordable(at, network.edges, is_counted, is_hidden, minimums, target)
    }
  }

  claim are_protected(
    spare_in(split, mirrors, minimum, whole_pairs),
    links,
    network.edges,
    is_protected,
  )

  prove every at, edge in network.edges {
    if not is_gone(edge, is_hidden)
        and spare_in(split, mirrors, minimum, whole_pairs).has(links[at]) {
      is_protected[edge.original]
    }
  } by {
    a_spare_link_is_affordable(
      split, links, mirrors, minimum, whole_pairs, network, is_counted, is_hidden, at,
    )
  }
}

proof fn protected_links_are_a_forest(
  part: [Link],
  links: [Link],
  mirrors: [Mirror],
  whole_pairs: Bool,
  network: Network,
  is_protected: [Bool],
) {
  require network.is_numbering_of(links), network.is_grouping_of(links, mirrors, whole_pairs)
  require has_no_cycle(is_protected, [], network),
    are_protected(part, links, network.edges, is_protected)
  claim if whole_pairs { is_forest_of_pairs(part) } else { is_forest(part, mirrors) }
}

proof fn unmatched_members_are_exact(
  links: [Link],
  network: Network,
  minimum: Minimum,
  unmatched: [Text],
) {
  require network.is_numbering_of(links), network.members == members_in(links)
  require unmatched == minimum.by_member.keys().filter(name => not network.members.has(name))
  claim unmatched == minimum.unmatched_in(links)
  claim unmatched.all_distinct(name => name)

  members_are_those_who_appear(links)
}
