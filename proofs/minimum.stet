// The definitions and lemmas about minimums, for both splits that hide links. They differ only in
// which links count. None of this is compiled.
part of holdout

// How many of the first `size` edges are counted ones that the member still has.
spec fn kept_degree(
  edges: [Edge],
  is_counted: [Bool],
  is_hidden: [Bool],
  member: Int,
  size: Int,
) -> Int {
  range_list(0, size).count(
    at => is_counted_at(edges, is_counted, at, member)
      and edges.get(at) is some(edge)
      and not is_gone(edge, is_hidden)
  )
}

// Whether everyone who has lost a link still has their minimum of counted ones.
spec fn keeps_minimums(
  edges: [Edge],
  is_counted: [Bool],
  is_hidden: [Bool],
  minimums: [Size],
) -> Bool {
  every member, minimum in minimums {
    every at, flag in is_hidden {
      if flag and is_original_at(edges, at, member) {
        kept_degree(edges, is_counted, is_hidden, member, is_hidden.size) >= minimum
      }
    }
  }
}

// All the links of a group have the same ends, so each end loses all its counted ones.
proof fn hiding_takes_its_group(
  network: Network,
  is_counted: [Bool],
  is_hidden: [Bool],
  at: Int,
  member: Int,
  size: Int,
) {
  require 0 <= at < is_hidden.size, not is_hidden[at], size >= 0
  claim kept_degree(network.edges, is_counted, is_hidden.with_item_at(at, true), member, size)
    == kept_degree(network.edges, is_counted, is_hidden, member, size)
      - if is_original_at(network.edges, at, member) {
        counted_in_group(network.edges, is_counted, at, size)
      } else {
        0
      }

  decreases size

  if size > 0 {
    hiding_takes_its_group(network, is_counted, is_hidden, at, member, size - 1)
  }
}

proof fn hiding_lowers_degrees(network: Network, is_counted: [Bool], is_hidden: [Bool], at: Int) {
  require 0 <= at < is_hidden.size, not is_hidden[at]
  claim every member in 0..network.members.size {
    kept_degree(network.edges, is_counted, is_hidden.with_item_at(at, true), member, is_hidden.size)
      == kept_degree(network.edges, is_counted, is_hidden, member, is_hidden.size)
        - if is_original_at(network.edges, at, member) {
          counted_in_group(network.edges, is_counted, at, is_hidden.size)
        } else {
          0
        }
  } by {
    hiding_takes_its_group(network, is_counted, is_hidden, at, member, is_hidden.size)
  }
}

// If only originals are counted, no group counts for more than one link.
proof fn a_group_counts_once(network: Network, is_counted: [Bool], original: Int, size: Int) {
  require is_counted.size == network.edges.size, 0 <= original < is_counted.size, size >= 0
  require every at, edge in network.edges {
    if is_counted[at] { edge.original == at }
  }

  claim counted_in_group(network.edges, is_counted, original, size)
    == Int(original < size and is_counted[original])
  decreases size

  if size > 0 { a_group_counts_once(network, is_counted, original, size - 1) }
}

// Whether the flags are set for just the links that count, and aren't a copy of an earlier one.
spec fn flags_distinct(
  flags: [Bool],
  links: [Link],
  mirrors: [Mirror],
  counts: pure fn(Link) -> Bool,
) -> Bool {
  flags.size == links.size and every at, link in links {
    flags[at] == (counts(link) and every i in 0..at { not are_copies(link, links[i], mirrors) })
  }
}

spec fn copies_count_alike(
  links: [Link],
  mirrors: [Mirror],
  counts: pure fn(Link) -> Bool,
) -> Bool {
  every a in links {
    every b in links {
      if are_copies(a, b, mirrors) { counts(a) == counts(b) }
    }
  }
}

proof fn prefix_has_kept_degree(
  links: [Link],
  mirrors: [Mirror],
  whole_pairs: Bool,
  network: Network,
  is_counted: [Bool],
  is_hidden: [Bool],
  member: Int,
  size: Int,
  counts: pure fn(Link) -> Bool,
) {
  require network.is_numbering_of(links), network.is_grouping_of(links, mirrors, whole_pairs)
  require flags_distinct(is_counted, links, mirrors, counts),
    copies_count_alike(links, mirrors, counts)
  require is_hidden.size == links.size, 0 <= member < network.members.size, 0 <= size <= links.size

  spec kept = part_of(links, network.edges, is_hidden, false, size).filter(counts)
  claim degree_of(network.members[member], kept, mirrors)
    == kept_degree(network.edges, is_counted, is_hidden, member, size)

  decreases size

  if size == 0 { return }
  at = size - 1
  edge = network.edges[at]
  train = part_of(links, network.edges, is_hidden, false, at)
  earlier = train.filter(counts)
  prefix_has_kept_degree(
    links, mirrors, whole_pairs, network, is_counted, is_hidden, member, at, counts,
  )
  if not is_gone(edge, is_hidden) and counts(links[at]) {
    prove kept == earlier + [links[at]]
    prove every i in 0..at {
      if are_copies(links[at], links[i], mirrors) {
        network.edges[i].original == edge.original and train.has(links[i]) and counts(links[i])
      }
    }

    prove every link in train {
      if counts(link) { earlier.has(link) }
    }

    prove every i in 0..at {
      if are_copies(links[at], links[i], mirrors) { earlier.has(links[i]) }
    }

    prove (not is_counted[at]) == any other in earlier { are_copies(links[at], other, mirrors) }
  } else {
    prove kept == earlier
  }
}

// A member's flagged edges that aren't hidden are as many as their training links that count.
proof fn training_has_kept_degrees(
  links: [Link],
  mirrors: [Mirror],
  whole_pairs: Bool,
  network: Network,
  is_counted: [Bool],
  is_hidden: [Bool],
  counts: pure fn(Link) -> Bool,
) {
  require network.is_numbering_of(links), network.is_grouping_of(links, mirrors, whole_pairs)
  require flags_distinct(is_counted, links, mirrors, counts),
    copies_count_alike(links, mirrors, counts)
  require is_hidden.size == links.size

  spec kept = part_of(links, network.edges, is_hidden, false, links.size).filter(counts)
  claim every member, name in network.members {
    degree_of(name, kept, mirrors)
      == kept_degree(network.edges, is_counted, is_hidden, member, links.size)
  } by {
    prefix_has_kept_degree(
      links, mirrors, whole_pairs, network, is_counted, is_hidden, member, links.size, counts,
    )
  }
}

proof fn unmatched_members_are_exact(
  links: [Link],
  network: Network,
  minimum: Minimum,
  unmatched: [Text],
) {
  require network.is_numbering_of(links), network.members == members_in(links)
  require unmatched == minimum.by_member.keys().filter(name => not network.members.has(name))
  claim unmatched == minimum.unmatched_in(links)
  claim unmatched.all_distinct(name => name)

  members_are_those_who_appear(links)
}
