// The definitions and lemmas behind the claims in hiding_links.stet. None of this is compiled.
part of holdout

// Whether hiding one more original would pass the target, or leave an end below its minimum.
spec fn is_unaffordable(
  at: Int,
  edges: [Edge],
  is_counted: [Bool],
  is_hidden: [Bool],
  minimums: [Size],
  target: Int,
) -> Bool {
  edge = edges.get(at) else return false
  loss = counted_in_group(edges, is_counted, at, is_hidden.size)
  hidden_count(edges, is_hidden) + edges.count(other => other.original == at) > target
    or (minimums.get(edge.from) is some(minimum)
      and kept_degree(edges, is_counted, is_hidden, edge.from, is_hidden.size) - loss < minimum)
    or (minimums.get(edge.to) is some(minimum)
      and kept_degree(edges, is_counted, is_hidden, edge.to, is_hidden.size) - loss < minimum)
}

// With a target, every link counts toward a minimum.
proof fn training_has_degrees(
  links: [Link],
  mirrors: [Mirror],
  whole_pairs: Bool,
  network: Network,
  is_counted: [Bool],
  is_hidden: [Bool],
) {
  require network.is_numbering_of(links), network.is_grouping_of(links, mirrors, whole_pairs)
  require flags_distinct(is_counted, links, mirrors, _ => true), is_hidden.size == links.size

  spec train = part_of(links, network.edges, is_hidden, false, links.size)
  claim every member, name in network.members {
    degree_of(name, train, mirrors)
      == kept_degree(network.edges, is_counted, is_hidden, member, links.size)
  }

  training_has_kept_degrees(links, mirrors, whole_pairs, network, is_counted, is_hidden, _ => true)
  prove train.filter(_ => true) == train
}

proof fn group_stays_in_training(
  links: [Link],
  mirrors: [Mirror],
  whole_pairs: Bool,
  network: Network,
  is_hidden: [Bool],
  at: Int,
  size: Int,
) {
  require network.is_grouping_of(links, mirrors, whole_pairs), 0 <= size <= links.size
  require 0 <= at < links.size, not is_gone(network.edges[at], is_hidden)

  spec train = part_of(links, network.edges, is_hidden, false, size)
  spec group = network.edges[..size].count(edge => edge.original == network.edges[at].original)
  claim if whole_pairs {
    train.count(other => are_in_one_pair(links[at], other)) == group
  } else {
    train.count(other => are_copies(links[at], other, mirrors)) == group
  }

  decreases size

  if size > 0 {
    group_stays_in_training(links, mirrors, whole_pairs, network, is_hidden, at, size - 1)
  }
}

// Flagging a link's original takes just its pair out of training.
proof fn hiding_leaves_other_pairs(
  links: [Link],
  mirrors: [Mirror],
  network: Network,
  is_hidden: [Bool],
  at: Int,
  size: Int,
) {
  require network.is_grouping_of(links, mirrors, true), is_hidden.size == links.size
  require 0 <= at < links.size, 0 <= size <= links.size

  spec more = is_hidden.with_item_at(network.edges[at].original, true)
  claim outside_pair(links[at], part_of(links, network.edges, is_hidden, false, size))
    == part_of(links, network.edges, more, false, size)

  decreases size

  if size > 0 {
    hiding_leaves_other_pairs(links, mirrors, network, is_hidden, at, size - 1)
  }
}

// Without a link's pair, each of its ends would have lost the pair's counted links.
proof fn losing_a_pair_lowers_degrees(
  links: [Link],
  mirrors: [Mirror],
  network: Network,
  is_counted: [Bool],
  is_hidden: [Bool],
  at: Int,
) {
  require network.is_numbering_of(links), network.is_grouping_of(links, mirrors, true)
  require flags_distinct(is_counted, links, mirrors, _ => true), is_hidden.size == links.size
  require 0 <= at < links.size, not is_gone(network.edges[at], is_hidden)

  spec edge = network.edges[at]
  spec rest = outside_pair(links[at], part_of(links, network.edges, is_hidden, false, links.size))
  spec loss = counted_in_group(network.edges, is_counted, edge.original, links.size)
  claim degree_of(links[at].from, rest, mirrors)
    == kept_degree(network.edges, is_counted, is_hidden, edge.from, links.size) - loss
  claim degree_of(links[at].to, rest, mirrors)
    == kept_degree(network.edges, is_counted, is_hidden, edge.to, links.size) - loss

  more = is_hidden.with_item_at(edge.original, true)
  hiding_leaves_other_pairs(links, mirrors, network, is_hidden, at, links.size)
  training_has_degrees(links, mirrors, true, network, is_counted, more)
  hiding_lowers_degrees(network, is_counted, is_hidden, edge.original)
}

spec fn spare_in(
  split: LinkSplit,
  mirrors: [Mirror],
  minimum: Minimum,
  whole_pairs: Bool,
) -> [Link] {
  if whole_pairs {
    split.spare_pairs(mirrors, minimum)
  } else {
    split.spare_links(mirrors, minimum)
  }
}

proof fn a_spare_link_is_affordable(
  split: LinkSplit,
  links: [Link],
  mirrors: [Mirror],
  minimum: Minimum,
  whole_pairs: Bool,
  network: Network,
  is_counted: [Bool],
  is_hidden: [Bool],
  at: Int,
) {
  require network.is_numbering_of(links), network.is_grouping_of(links, mirrors, whole_pairs)
  require flags_distinct(is_counted, links, mirrors, _ => true), is_hidden.size == links.size
  require split.train == part_of(links, network.edges, is_hidden, false, links.size)
  require 0 <= at < links.size, not is_gone(network.edges[at], is_hidden)
  require spare_in(split, mirrors, minimum, whole_pairs).has(links[at])

  spec edge = network.edges[at]
  spec loss = counted_in_group(network.edges, is_counted, edge.original, links.size)
  claim network.edges.count(other => other.original == edge.original) <= split.shortfall
  claim kept_degree(network.edges, is_counted, is_hidden, edge.from, links.size) - loss
    >= minimum.for_member(links[at].from)
  claim kept_degree(network.edges, is_counted, is_hidden, edge.to, links.size) - loss
    >= minimum.for_member(links[at].to)

  group_stays_in_training(links, mirrors, whole_pairs, network, is_hidden, at, links.size)
  prove network.edges.count(other => other.original == edge.original) <= split.shortfall
  if whole_pairs {
    losing_a_pair_lowers_degrees(links, mirrors, network, is_counted, is_hidden, at)
  } else {
    training_has_degrees(links, mirrors, false, network, is_counted, is_hidden)
    a_group_counts_once(network, is_counted, edge.original, links.size)
  }
}

// A spare link can only have stayed because it's protected, and the protected links are a forest.
proof fn spare_links_are_a_forest(
  split: LinkSplit,
  links: [Link],
  mirrors: [Mirror],
  minimum: Minimum,
  whole_pairs: Bool,
  network: Network,
  is_counted: [Bool],
  is_hidden: [Bool],
  is_protected: [Bool],
  minimums: [Size],
  target: Int,
) {
  require network.is_numbering_of(links), network.is_grouping_of(links, mirrors, whole_pairs)
  require flags_distinct(is_counted, links, mirrors, _ => true)
  require is_hidden.size == links.size, is_protected.size == links.size
  require minimums.size == network.members.size
  require every member, name in network.members { minimums[member] == minimum.for_member(name) }
  require split.train == part_of(links, network.edges, is_hidden, false, links.size)
  require split.shortfall == target - hidden_count(network.edges, is_hidden)
  require every at, edge in network.edges {
    if edge.original == at {
      is_hidden[at]
        or is_protected[at]
        or is_unaffordable(at, network.edges, is_counted, is_hidden, minimums, target)
    }
  }

  require has_no_cycle(is_protected, [], network)

  spec spare = spare_in(split, mirrors, minimum, whole_pairs)
  claim if whole_pairs { is_forest_of_pairs(spare) } else { is_forest(spare, mirrors) }

  prove every at, edge in network.edges {
    if not is_gone(edge, is_hidden) and spare.has(links[at]) { is_protected[edge.original] }
  } by {
    a_spare_link_is_affordable(
      split, links, mirrors, minimum, whole_pairs, network, is_counted, is_hidden, at,
    )
  }

  protected_links_are_a_forest(spare, links, mirrors, whole_pairs, network, is_protected)
}

proof fn protected_links_are_a_forest(
  part: [Link],
  links: [Link],
  mirrors: [Mirror],
  whole_pairs: Bool,
  network: Network,
  is_protected: [Bool],
) {
  require network.is_numbering_of(links), network.is_grouping_of(links, mirrors, whole_pairs)
  require has_no_cycle(is_protected, [], network),
    are_protected(part, links, network.edges, is_protected)
  claim if whole_pairs { is_forest_of_pairs(part) } else { is_forest(part, mirrors) }
}
