// Hides a few links of each member, from just the relations under test. A member owns a link that
// says "that member, a relation under test, someone", as written or through mirrors.
part of holdout

// Both parts have their links in the order that they were given in.
pub data OwnerSplit {
  train: List<Link>,
  test: List<Link>,

  // Each owner who had fewer links hidden than the quota, and how many fewer. They're in the order
  // that members first appear in the links.
  shortfalls: Map<Text, Size>,

  // The names in the mirrors, and then those under test, that no link has as its relation. Each
  // comes once, where it's first given.
  unmatched_relations: List<Text>,

  // The test links whose two members still have a link between them in training, whatever its
  // relation or direction. They're in the order of `test`, duplicates included.
  exposed: List<Link> = [],

  // The names that have their own minimum and are at neither end of any link, in the order given.
  // If one is a misspelling, the member who was meant had the usual minimum.
  unmatched_members: List<Text> = [],
}

// The links under test that neither a quota nor a minimum keeps in training. All their owners fell
// short and own more links than their minimum, and both their ends have more than their minimum.
pub spec fn OwnerSplit.spare_links(
  self,
  mirrors: [Mirror],
  under_test: [Text],
  minimum: Minimum,
) -> [Link] {
  @train.filter(link => {
    has_owner(link, mirrors, under_test)
      and (@could_lose_more(link.from, mirrors, under_test, minimum)
        or not owns(link.from, link, mirrors, under_test))
      and (@could_lose_more(link.to, mirrors, under_test, minimum)
        or not owns(link.to, link, mirrors, under_test))
      and degree_under_test(link.from, @train, mirrors, under_test) > minimum.for_member(link.from)
      and degree_under_test(link.to, @train, mirrors, under_test) > minimum.for_member(link.to)
  })
}

spec fn OwnerSplit.could_lose_more(
  self,
  owner: Str,
  mirrors: [Mirror],
  under_test: [Text],
  minimum: Minimum,
) -> Bool {
  @shortfalls.has(owner)
    and number_owned(owner, @train, mirrors, under_test) > minimum.for_member(owner)
}

// Hides up to `quota` random links of each owner. Duplicates and mirrors go along with a link, and
// they all count as one. A side link, which nobody owns, stays in training and counts toward no
// minimum. Members who were connected still are, and both ends of a link keep their minimum. Its
// owners also keep their minimum of links that they own.
pub fn hide_links_per_owner(
  links: [Link],
  mirrors: [Mirror],
  under_test: [Text],
  quota: Size,
  edit rng: random.Rng,
  minimum: Minimum = Minimum {},
) -> OwnerSplit uses nothing {
  require mirrors.size <= max_mirrors
  claim is_permutation(result.train + result.test, links)
  claim result.test == links.filter(link => result.test.has(link))
  claim result.train == links.filter(link => not result.test.has(link))
  claim every hidden in result.test {
    every seen in result.train { not are_copies(hidden, seen, mirrors) }
  }

  claim every hidden in result.test { has_owner(hidden, mirrors, under_test) }
  claim every group: SpecSet<Text> { is_cut_off(group, result.train) == is_cut_off(group, links) }
  claim every member: Text {
    if appears_in(result.test, member) {
      degree_under_test(member, result.train, mirrors, under_test) >= minimum.for_member(member)
    }
  }

  claim every member: Text {
    if result.test.any(link => owns(member, link, mirrors, under_test)) {
      number_owned(member, result.train, mirrors, under_test) >= minimum.for_member(member)
    }
  }

  // Nobody is tested with none of their own links left to learn from, unless their minimum is 0.
  claim every member: Text {
    if result.test.any(link => owns(member, link, mirrors, under_test)) {
      minimum.for_member(member) == 0
        or result.train.any(link => owns(member, link, mirrors, under_test))
    }
  }

  // Whatever the minimum, nobody who had a link to someone else vanishes from training.
  claim every link in links {
    if link.from != link.to {
      appears_in(result.train, link.from) and appears_in(result.train, link.to)
    }
  }

  claim every member: Text {
    number_owned(member, result.test, mirrors, under_test) <= quota
  }

  claim every member: Text {
    result.shortfalls.has(member)
      == (links.any(link => owns(member, link, mirrors, under_test))
        and number_owned(member, result.test, mirrors, under_test) < quota)
  }

  claim every owner, shortfall in result.shortfalls {
    number_owned(owner, result.test, mirrors, under_test) + shortfall == quota
  }

  claim result.shortfalls.keys() == members_in(links).filter(name => result.shortfalls.has(name))

  // An owner only falls short once the spare links are a forest that side links couldn't replace.
  claim is_forest_beside(
    result.spare_links(mirrors, under_test, minimum),
    links.filter(link => not has_owner(link, mirrors, under_test)),
    mirrors,
  )

  claim result.unmatched_relations == unmatched_in(links, mirrors, under_test)

  // No misspelled name goes untold, and there are no false alarms or repeats.
  claim every name: Text {
    result.unmatched_relations.has(name)
      == ((under_test.has(name)
          or mirrors.any(mirror => mirror.relation == name or mirror.inverse == name))
        and links.all(link => link.relation != name))
  }

  claim result.unmatched_relations.all_distinct(name => name)
  claim result.exposed == exposed_in(result.test, result.train)

  // A test link that isn't reported can't be looked up in training, in either direction.
  claim every hidden in result.test {
    result.exposed.has(hidden) or every seen in result.train {
      not (seen.from == hidden.from and seen.to == hidden.to)
        and not (seen.from == hidden.to and seen.to == hidden.from)
    }
  }

  claim result.unmatched_members == minimum.unmatched_in(links)

  // No minimum is ignored without a word, and there are no false alarms or repeats.
  claim every name: Text {
    result.unmatched_members.has(name)
      == (minimum.by_member.has(name) and links.all(link => link.from != name and link.to != name))
  }

  claim result.unmatched_members.all_distinct(name => name)

  (meanings, unmatched_relations) = read_relations(links, mirrors, under_test)
  network = Network(links, meanings)
  is_counted = network.original_flags_under_test()
  sides = network.side_edges()
  is_protected = random_forest(network, sides, edit rng)

  // This is a new order, as in `hide_links`. It's one order for all the links, since an owner who
  // had a whole turn first would get the last spare link of each item that they share.
  order = network.shuffled_originals(edit rng)
  minimums = network.members.map(member => minimum.for_member(member))
  (is_hidden, rooms) = choose_per_owner(network, order, is_protected, is_counted, minimums, quota)

  Outcome { train, test, exposed, unmatched_members } =
    outcome_of(links, network, is_hidden, minimum, whole_pairs: false)
  shortfalls = shortfalls_of(network.members, rooms)
  split = OwnerSplit { train, test, shortfalls, unmatched_relations, exposed, unmatched_members }

  proof {
    parts_are_in_order(links, mirrors, false, network, is_hidden, split.test, links.size)
    originals_have_the_owners(links, mirrors, under_test, network)
    training_stays_connected(links, network, is_hidden, is_protected, sides)
    connected_members_appear(links, split.train)
    training_keeps_minimums(
      links, mirrors, under_test, network, is_counted, is_hidden, minimum, minimums,
    )
    owners_keep_their_own(links, mirrors, under_test, network, is_hidden, minimum, minimums)
    shortfalls_are_exact(
      links, mirrors, under_test, network, is_hidden, rooms, quota, split.shortfalls,
    )
    spare_links_bridge_sides(
      split, links, mirrors, under_test, minimum, network, is_counted, is_hidden, is_protected,
      sides, minimums, rooms, quota,
    )
  }

  split
}

// Goes through the originals in `order`, and hides each one that's eligible and that its owners
// have room for. Returns a flag for each link, which is set for those originals, and the room
// that's left in each member's quota. A member who owns nothing has no room.
fn choose_per_owner(
  network: Network,
  order: [Size],
  is_protected: [Bool],
  is_counted: [Bool],
  minimums: [Size],
  quota: Size,
) -> (List<Bool>, List<Size>) {
  proved require is_protected.size == network.edges.size and minimums.size == network.members.size
  proved require network.counts_links_under_test(is_counted)
  proved require every at in order { at < network.edges.size and network.edges[at].original == at }
  proved require order.all_distinct(at => at)
  claim result.0.size == network.edges.size and result.1.size == network.members.size
  claim every at, flag in result.0 {
    if flag { not is_protected[at] and not network.owners[at].is_empty() }
  }

  claim keeps_minimums(network.edges, is_counted, result.0, minimums)
  claim owners_still_own_minimums(network, result.0, minimums)
  claim are_rooms(result.1, network, result.0, quota)
  claim every at in order {
    result.0[at]
      or is_protected[at]
      or has_to_stay(at, network, is_counted, result.0, minimums, quota)
  }

  var is_hidden = List.filled(network.edges.size, false)
  var tallies = Tallies(network, is_counted, quota)

  for step, at in order {
    invariant every later in order[step..] { not is_hidden[later] }
    invariant every member, degree in tallies.degrees {
      degree == kept_degree(network.edges, is_counted, is_hidden, member, is_hidden.size)
    }

    invariant every member, number in tallies.owned {
      number == owned_in_part(network, is_hidden, false, member, is_hidden.size)
    }

    // An owner's room and their hidden links add up to the quota, so it's never passed.
    invariant are_rooms(tallies.rooms, network, is_hidden, quota)

    // All these counts only fall, so a link that was passed over stays so.
    invariant every done in order[..step] {
      is_hidden[done]
        or is_protected[done]
        or has_to_stay(done, network, is_counted, is_hidden, minimums, quota)
    }

    owners = network.owners[at]
    if is_protected[at] or owners.is_empty() { continue }
    Edge { from, to, .. } = network.edges[at]
    if not tallies.can_lose(from, owners.from, minimums) { continue }
    if not tallies.can_lose(to, owners.to, minimums) { continue }

    proof {
      a_group_counts_once(network, is_counted, at, is_hidden.size)
      hiding_lowers_degrees(network, is_counted, is_hidden, at)
      hiding_moves_owned_links(network, is_hidden, at)
    }

    is_hidden[at] = true
    if from == to {
      // A link to oneself counts once. Side links were skipped, so it has an owner, and whichever
      // end that is, it's this member.
      tallies.lose(from, is_owner: true)
    } else {
      tallies.lose(from, owners.from)
      tallies.lose(to, owners.to)
    }
  }

  (is_hidden, tallies.rooms)
}

// What each member has left, as links are hidden. A record for each member would be slower, since
// the counts would have to be copied into them.
type Tallies {
  degrees: List<Int>,  // Their training links that are under test, whichever end owns them.
  owned: List<Int>,    // Their training links that they own themselves.
  rooms: List<Size>,   // What's left of their quota.
}
  claim @degrees.size == @rooms.size and @owned.size == @rooms.size

fn Tallies.new(network: Network, is_counted: [Bool], quota: Size) -> Tallies {
  proved require is_counted.size == network.edges.size

  owned = network.numbers_owned()
  rooms: List<Size> = owned.map(number => if number > 0 { quota } else { 0 })
  Tallies { degrees: network.degrees(is_counted), owned, rooms }
}

// Each end of a link has to keep their minimum. One who owns the link also has to keep that many of
// their own, and have room in their quota.
fn Tallies.can_lose(self, member: Size, is_owner: Bool, minimums: [Size]) -> Bool {
  proved require member < @rooms.size and member < minimums.size

  if is_owner and (@rooms[member] == 0 or @owned[member] <= minimums[member]) { return false }
  @degrees[member] > minimums[member]
}

fn Tallies.lose(edit self, member: Size, is_owner: Bool) {
  proved require member < @rooms.size and @degrees[member] > 0
  proved require if is_owner { @owned[member] > 0 and @rooms[member] > 0 }

  @degrees[member] -= 1
  if is_owner {
    @owned[member] -= 1
    @rooms[member] -= 1
  }
}

// Returns the members who have room left, each with how much.
fn shortfalls_of(members: [Text], rooms: [Size]) -> Map<Text, Size> {
  proved require rooms.size == members.size and members.all_distinct(member => member)
  claim reports(result, members, rooms)
  claim result.keys() == members.filter(member => result.has(member))

  var shortfalls = Map<Text, Size>()
  for at, member in members {
    invariant shortfalls.keys() == members[..at].filter(done => has_room(done, members, rooms))

    if rooms[at] > 0 { shortfalls[member] = rooms[at] }
  }

  prove every member in members { shortfalls.has(member) == has_room(member, members, rooms) }
  shortfalls
}
