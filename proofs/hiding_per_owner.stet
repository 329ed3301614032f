// The definitions and lemmas behind the claims in hiding_per_owner.stet. None of this is compiled.
part of holdout

spec fn describes(network: Network, links: [Link], mirrors: [Mirror], under_test: [Text]) -> Bool {
  network.is_numbering_of(links)
    and network.is_grouping_of(links, mirrors, false)
    and network.flags_owners_in(links, mirrors, under_test)
}

proof fn originals_have_the_owners(
  links: [Link],
  mirrors: [Mirror],
  under_test: [Text],
  network: Network,
) {
  require describes(network, links, mirrors, under_test)
  claim every at, edge in network.edges {
    network.owners[at].is_empty() == network.owners[edge.original].is_empty()
  } by {
    original_has_the_owners(links, mirrors, under_test, network, at)
  }
}

proof fn original_has_the_owners(
  links: [Link],
  mirrors: [Mirror],
  under_test: [Text],
  network: Network,
  at: Int,
) {
  require describes(network, links, mirrors, under_test), 0 <= at < links.size

  spec original = network.edges[at].original
  claim network.owners[at].is_empty() == network.owners[original].is_empty()
  claim every member: Text {
    owns(member, links[at], mirrors, under_test)
      == owns(member, links[original], mirrors, under_test)
  }

  copies_share_owners(links[at], links[original], mirrors, under_test)
  copies_share_owners(links[original], links[at], mirrors, under_test)
  prove has_owner(links[at], mirrors, under_test) == has_owner(links[original], mirrors, under_test)
}

proof fn training_stays_connected(
  links: [Link],
  network: Network,
  is_hidden: [Bool],
  is_protected: [Bool],
  sides: [Edge],
) {
  require network.is_numbering_of(links)
  require every group: SpecSet<Text> { spans(is_protected, sides, network, group) }
  require every side in sides { network.edges.has(side) and not is_gone(side, is_hidden) }
  require every at, edge in network.edges {
    if is_protected.get(at) == true { not is_gone(edge, is_hidden) }
  }

  claim every group: SpecSet<Text> {
    is_cut_off(group, part_of(links, network.edges, is_hidden, false, links.size))
      == is_cut_off(group, links)
  }
}

proof fn training_has_degrees_under_test(
  links: [Link],
  mirrors: [Mirror],
  under_test: [Text],
  network: Network,
  is_counted: [Bool],
  is_hidden: [Bool],
) {
  require describes(network, links, mirrors, under_test), is_hidden.size == links.size
  require network.counts_links_under_test(is_counted)
  claim every member, name in network.members {
    degree_under_test(
      name,
      part_of(links, network.edges, is_hidden, false, links.size),
      mirrors,
      under_test,
    ) == kept_degree(network.edges, is_counted, is_hidden, member, links.size)
  }

  prove every a in links {
    every b in links {
      if are_copies(a, b, mirrors) and has_owner(b, mirrors, under_test) {
        has_owner(a, mirrors, under_test)
      }
    }
  } by {
    copies_share_owners(a, b, mirrors, under_test)
  }

  training_has_kept_degrees(
    links,
    mirrors,
    false,
    network,
    is_counted,
    is_hidden,
    link => has_owner(link, mirrors, under_test),
  )
}

proof fn training_keeps_minimums(
  links: [Link],
  mirrors: [Mirror],
  under_test: [Text],
  network: Network,
  is_counted: [Bool],
  is_hidden: [Bool],
  minimum: Minimum,
  minimums: [Size],
) {
  require describes(network, links, mirrors, under_test), is_hidden.size == links.size
  require network.counts_links_under_test(is_counted)
  require minimums.size == network.members.size
  require keeps_minimums(network.edges, is_counted, is_hidden, minimums)
  require every member, name in network.members { minimums[member] == minimum.for_member(name) }

  spec train = part_of(links, network.edges, is_hidden, false, links.size)
  claim every name: Text {
    if appears_in(part_of(links, network.edges, is_hidden, true, links.size), name) {
      degree_under_test(name, train, mirrors, under_test) >= minimum.for_member(name)
    }
  }

  training_has_degrees_under_test(links, mirrors, under_test, network, is_counted, is_hidden)
}

// How many of the first `size` edges are originals that the member owns, in the test part or else
// in training.
spec fn owned_in_part(
  network: Network,
  is_hidden: [Bool],
  is_test: Bool,
  member: Int,
  size: Int,
) -> Int {
  range_list(0, size)
    .count(at => network.is_original_owned_by(at, member) and is_hidden.get(at) == is_test)
}

// What's left of an owner's quota. The other members have no room.
spec fn room_of(member: Int, network: Network, is_hidden: [Bool], quota: Int) -> Int {
  allowed = if network.originals_owned_by(member) > 0 { quota } else { 0 }
  allowed - owned_in_part(network, is_hidden, true, member, is_hidden.size)
}

// A Size is never negative, so this also says that no quota is passed.
spec fn are_rooms(rooms: [Size], network: Network, is_hidden: [Bool], quota: Int) -> Bool {
  every member, room in rooms { room == room_of(member, network, is_hidden, quota) }
}

// Whether everyone who has lost a link that they own still owns their minimum.
spec fn owners_still_own_minimums(network: Network, is_hidden: [Bool], minimums: [Size]) -> Bool {
  every member, minimum in minimums {
    if owned_in_part(network, is_hidden, true, member, is_hidden.size) > 0 {
      owned_in_part(network, is_hidden, false, member, is_hidden.size) >= minimum
    }
  }
}

proof fn hiding_moves_one(network: Network, is_hidden: [Bool], at: Int, member: Int, size: Int) {
  require 0 <= at < is_hidden.size, not is_hidden[at]

  spec more = is_hidden.with_item_at(at, true)
  spec moved = Int(at < size and network.is_original_owned_by(at, member))
  claim owned_in_part(network, more, true, member, size)
    == owned_in_part(network, is_hidden, true, member, size) + moved
  claim owned_in_part(network, more, false, member, size)
    == owned_in_part(network, is_hidden, false, member, size) - moved
}

proof fn hiding_moves_owned_links(network: Network, is_hidden: [Bool], at: Int) {
  require 0 <= at < is_hidden.size, not is_hidden[at]

  spec more = is_hidden.with_item_at(at, true)
  claim every member in 0..network.members.size {
    moved = Int(network.is_original_owned_by(at, member))
    owned_in_part(network, more, true, member, is_hidden.size)
        == owned_in_part(network, is_hidden, true, member, is_hidden.size) + moved
      and owned_in_part(network, more, false, member, is_hidden.size)
        == owned_in_part(network, is_hidden, false, member, is_hidden.size) - moved
  } by {
    hiding_moves_one(network, is_hidden, at, member, is_hidden.size)
  }
}

proof fn prefix_has_number_owned(
  links: [Link],
  mirrors: [Mirror],
  under_test: [Text],
  network: Network,
  is_hidden: [Bool],
  is_test: Bool,
  member: Int,
  size: Int,
) {
  require describes(network, links, mirrors, under_test)
  require is_hidden.size == links.size, 0 <= member < network.members.size, 0 <= size <= links.size
  claim number_owned(
    network.members[member],
    part_of(links, network.edges, is_hidden, is_test, size),
    mirrors,
    under_test,
  ) == owned_in_part(network, is_hidden, is_test, member, size)
  decreases size

  if size == 0 { return }
  at = size - 1
  edge = network.edges[at]
  name = network.members[member]
  earlier = part_of(links, network.edges, is_hidden, is_test, at)
    .filter(link => owns(name, link, mirrors, under_test))
  prefix_has_number_owned(links, mirrors, under_test, network, is_hidden, is_test, member, at)
  if is_gone(edge, is_hidden) == is_test and owns(name, links[at], mirrors, under_test) {
    original_has_the_owners(links, mirrors, under_test, network, at)
    prove if edge.original != at {
      earlier.has(links[edge.original]) and are_copies(links[at], links[edge.original], mirrors)
    }

    prove (edge.original != at) == any other in earlier { are_copies(links[at], other, mirrors) }
  }
}

proof fn owners_keep_their_own(
  links: [Link],
  mirrors: [Mirror],
  under_test: [Text],
  network: Network,
  is_hidden: [Bool],
  minimum: Minimum,
  minimums: [Size],
) {
  require describes(network, links, mirrors, under_test), is_hidden.size == links.size
  require minimums.size == network.members.size,
    owners_still_own_minimums(network, is_hidden, minimums)
  require every member, name in network.members { minimums[member] == minimum.for_member(name) }

  spec train = part_of(links, network.edges, is_hidden, false, links.size)
  spec test = part_of(links, network.edges, is_hidden, true, links.size)
  claim every name: Text {
    if test.any(link => owns(name, link, mirrors, under_test)) {
      number_owned(name, train, mirrors, under_test) >= minimum.for_member(name)
        and (minimum.for_member(name) == 0
          or train.any(link => owns(name, link, mirrors, under_test)))
    }
  } by {
    owning_is_counted(name, test, mirrors, under_test)
    if network.members.find(name) is some(member) {
      size = links.size
      prefix_has_number_owned(links, mirrors, under_test, network, is_hidden, true, member, size)
      prefix_has_number_owned(links, mirrors, under_test, network, is_hidden, false, member, size)
    }
  }
}

// Whoever owns a link owns its original.
proof fn owners_own_originals(
  links: [Link],
  mirrors: [Mirror],
  under_test: [Text],
  network: Network,
  member: Int,
) {
  require describes(network, links, mirrors, under_test), 0 <= member < network.members.size

  spec name = network.members[member]
  claim links.any(link => owns(name, link, mirrors, under_test))
    == (network.originals_owned_by(member) > 0)

  prove every at, link in links {
    if owns(name, link, mirrors, under_test) {
      network.is_original_owned_by(network.edges[at].original, member)
    }
  } by {
    original_has_the_owners(links, mirrors, under_test, network, at)
  }
}

spec fn has_room(name: Str, members: [Text], rooms: [Size]) -> Bool {
  any at, member in members { member == name and rooms.get(at) is some(room) and room > 0 }
}

// Whether the shortfalls are just those of the members who have room left.
spec fn reports(shortfalls: Map<Text, Size>, members: [Text], rooms: [Size]) -> Bool {
  (every name: Text {
    if shortfalls.has(name) { members.has(name) }
  })
    and every at, name in members {
      rooms.get(at) is some(room)
        and if room > 0 { shortfalls.get(name) == room } else { not shortfalls.has(name) }
    }
}

// Whether a member has kept within the quota, and is reported just if they own a link and fell
// short.
spec fn is_reported_exactly(
  name: Text,
  shortfalls: Map<Text, Size>,
  links: [Link],
  test: [Link],
  mirrors: [Mirror],
  under_test: [Text],
  quota: Int,
) -> Bool {
  room = quota - number_owned(name, test, mirrors, under_test)
  is_short = room > 0 and links.any(link => owns(name, link, mirrors, under_test))
  room >= 0
    and if is_short {
      shortfalls.get(name) is some(told) and told == room
    } else {
      not shortfalls.has(name)
    }
}

proof fn shortfalls_are_exact(
  links: [Link],
  mirrors: [Mirror],
  under_test: [Text],
  network: Network,
  is_hidden: [Bool],
  rooms: [Size],
  quota: Size,
  shortfalls: Map<Text, Size>,
) {
  require describes(network, links, mirrors, under_test)
  require is_hidden.size == links.size, rooms.size == network.members.size
  require are_rooms(rooms, network, is_hidden, quota), reports(shortfalls, network.members, rooms)

  spec test = part_of(links, network.edges, is_hidden, true, links.size)
  claim every name: Text {
    is_reported_exactly(name, shortfalls, links, test, mirrors, under_test, quota)
  } by {
    if network.members.find(name) is some(member) {
      prefix_has_number_owned(
        links, mirrors, under_test, network, is_hidden, true, member, links.size,
      )
      owners_own_originals(links, mirrors, under_test, network, member)
    } else {
      prove test.filter(link => owns(name, link, mirrors, under_test)).size == 0
    }
  }
}

// Whether an original is a side link, or one of its ends can't lose it.
spec fn has_to_stay(
  at: Int,
  network: Network,
  is_counted: [Bool],
  is_hidden: [Bool],
  minimums: [Size],
  quota: Int,
) -> Bool {
  edge = network.edges.get(at) else return false
  owners = network.owners.get(at) else return false
  owners.is_empty()
    or is_at_a_limit(edge.from, owners.from, network, is_counted, is_hidden, minimums, quota)
    or is_at_a_limit(edge.to, owners.to, network, is_counted, is_hidden, minimums, quota)
}

// Whether a member has no link to spare, or is an owner with no room or none of their own to spare.
spec fn is_at_a_limit(
  member: Int,
  is_owner: Bool,
  network: Network,
  is_counted: [Bool],
  is_hidden: [Bool],
  minimums: [Size],
  quota: Int,
) -> Bool {
  minimum = minimums.get(member) else return false
  kept_degree(network.edges, is_counted, is_hidden, member, is_hidden.size) <= minimum
    or (is_owner and owned_in_part(network, is_hidden, false, member, is_hidden.size) <= minimum)
    or (is_owner and room_of(member, network, is_hidden, quota) <= 0)
}

// A spare link can only have stayed because it's protected, and no protected link is on a cycle.
proof fn spare_links_bridge_sides(
  split: OwnerSplit,
  links: [Link],
  mirrors: [Mirror],
  under_test: [Text],
  minimum: Minimum,
  network: Network,
  is_counted: [Bool],
  is_hidden: [Bool],
  is_protected: [Bool],
  sides: [Edge],
  minimums: [Size],
  rooms: [Size],
  quota: Size,
) {
  require describes(network, links, mirrors, under_test)
  require network.counts_links_under_test(is_counted)
  require is_hidden.size == links.size, is_protected.size == links.size
  require minimums.size == network.members.size
  require every member, name in network.members { minimums[member] == minimum.for_member(name) }
  require split.train == part_of(links, network.edges, is_hidden, false, links.size)
  require are_rooms(rooms, network, is_hidden, quota)
  require reports(split.shortfalls, network.members, rooms)
  require every at, edge in network.edges {
    if edge.original == at {
      is_hidden[at]
        or is_protected[at]
        or has_to_stay(at, network, is_counted, is_hidden, minimums, quota)
    }
  }

  require has_no_cycle(is_protected, sides, network)
  require every at, edge in network.edges {
    if network.owners[at].is_empty() { sides.has(edge) }
  }

  spec side_links = links.filter(link => not has_owner(link, mirrors, under_test))
  spec spare = split.spare_links(mirrors, under_test, minimum)
  claim is_forest_beside(spare, side_links, mirrors)

  training_has_degrees_under_test(links, mirrors, under_test, network, is_counted, is_hidden)
  prove every member, name in network.members {
    number_owned(name, split.train, mirrors, under_test)
      == owned_in_part(network, is_hidden, false, member, links.size)
  } by {
    prefix_has_number_owned(
      links, mirrors, under_test, network, is_hidden, false, member, links.size,
    )
  }

  prove every at, edge in network.edges {
    if not is_gone(edge, is_hidden) and spare.has(links[at]) { is_protected[edge.original] }
  } by {
    original_has_the_owners(links, mirrors, under_test, network, at)
    first = links[edge.original]
    prove if network.owners[edge.original].from {
      owns(first.from, first, mirrors, under_test)
        and split.could_lose_more(first.from, mirrors, under_test, minimum)
    }

    prove if network.owners[edge.original].to {
      owns(first.to, first, mirrors, under_test)
        and split.could_lose_more(first.to, mirrors, under_test, minimum)
    }

    prove not has_to_stay(edge.original, network, is_counted, is_hidden, minimums, quota)
  }

  protected_links_bridge_sides(spare, links, mirrors, under_test, network, is_protected, sides)
}

proof fn protected_links_bridge_sides(
  part: [Link],
  links: [Link],
  mirrors: [Mirror],
  under_test: [Text],
  network: Network,
  is_protected: [Bool],
  sides: [Edge],
) {
  require describes(network, links, mirrors, under_test)
  require every at, edge in network.edges {
    if network.owners[at].is_empty() { sides.has(edge) }
  }

  require has_no_cycle(is_protected, sides, network)
  require are_protected(part, links, network.edges, is_protected)

  spec side_links = links.filter(link => not has_owner(link, mirrors, under_test))
  claim is_forest_beside(part, side_links, mirrors)

  prove every at, edge in network.edges {
    every group: SpecSet<Text> {
      if is_only_exit(edge.original, is_protected, sides, network, group) {
        crosses_alone(links[at], group, part, mirrors) and is_cut_off(group, side_links)
      }
    }
  }
}
