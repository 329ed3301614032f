// Hides single links or whole pairs, and keeps the rest of the network connected.
part of holdout

// Both parts have their links in the order that they were given in.
pub data LinkSplit {
  train: List<Link>,
  test: List<Link>,
  shortfall: Size,  // How many fewer links `test` has than the target.

  // The names in the mirrors that no link has as its relation, once each, in the order that the
  // mirrors first give them. If one is a misspelling, training may hold the reverse of a test link.
  unmatched_relations: List<Text> = [],

  // The test links whose two members still have a link between them in training, whatever its
  // relation or direction. They're in the order of `test`, duplicates included.
  exposed: List<Link> = [],

  // The names that have their own minimum and are at neither end of any link, in the order given.
  // If one is a misspelling, the member who was meant had the usual minimum.
  unmatched_members: List<Text> = [],
}

// The links in training that neither the target nor a minimum keeps there. Each would fit in the
// shortfall along with its copies, and both its ends have more links than their minimum.
pub spec fn LinkSplit.spare_links(self, mirrors: [Mirror], minimum: Minimum) -> [Link] {
  @train.filter(link => {
    @train.count(other => are_copies(link, other, mirrors)) <= @shortfall
      and degree_of(link.from, @train, mirrors) > minimum.for_member(link.from)
      and degree_of(link.to, @train, mirrors) > minimum.for_member(link.to)
  })
}

// The same for whole pairs. Each link's pair would fit in the shortfall, and both its ends would
// still have their minimum without it.
pub spec fn LinkSplit.spare_pairs(self, mirrors: [Mirror], minimum: Minimum) -> [Link] {
  @train.filter(link => {
    rest = outside_pair(link, @train)
    @train.count(other => are_in_one_pair(link, other)) <= @shortfall
      and degree_of(link.from, rest, mirrors) >= minimum.for_member(link.from)
      and degree_of(link.to, rest, mirrors) >= minimum.for_member(link.to)
  })
}

// Hides up to `target` random links. Training keeps each member's minimum, and a random spanning
// forest, so members who were connected still are. Duplicates and mirrors go along with a link, and
// count toward the target. With `whole_pairs`, so does every other link between the same two
// members, whatever its relation and whichever way it points.
pub fn hide_links(
  links: [Link],
  mirrors: [Mirror],
  target: Size,
  edit rng: random.Rng,
  minimum: Minimum = Minimum {},
  whole_pairs: Bool = false,
) -> LinkSplit uses nothing {
  require mirrors.size <= max_mirrors
  claim is_permutation(result.train + result.test, links)
  claim result.test == links.filter(link => result.test.has(link))
  claim result.train == links.filter(link => not result.test.has(link))
  claim result.test.size + result.shortfall == target
  claim every hidden in result.test {
    every seen in result.train { not are_copies(hidden, seen, mirrors) }
  }

  claim if whole_pairs {
    every hidden in result.test {
      every seen in result.train { not are_in_one_pair(hidden, seen) }
    }
  }

  claim every group: SpecSet<Text> { is_cut_off(group, result.train) == is_cut_off(group, links) }
  claim every member: Text {
    if appears_in(result.test, member) {
      degree_of(member, result.train, mirrors) >= minimum.for_member(member)
    }
  }

  // Whatever the minimum, nobody who had a link to someone else vanishes from training.
  claim every link in links {
    if link.from != link.to {
      appears_in(result.train, link.from) and appears_in(result.train, link.to)
    }
  }

  // A split only falls short once its spare links are down to a forest.
  claim if whole_pairs {
    is_forest_of_pairs(result.spare_pairs(mirrors, minimum))
  } else {
    is_forest(result.spare_links(mirrors, minimum), mirrors)
  }

  claim result.unmatched_relations == unmatched_in(links, mirrors, [])

  // No misspelled name goes untold, and there are no false alarms or repeats.
  claim every name: Text {
    result.unmatched_relations.has(name)
      == (mirrors.any(mirror => mirror.relation == name or mirror.inverse == name)
        and links.all(link => link.relation != name))
  }

  claim result.unmatched_relations.all_distinct(name => name)
  claim if whole_pairs { result.exposed.is_empty() }
  claim result.exposed == exposed_in(result.test, result.train)

  // A test link that isn't reported can't be looked up in training, in either direction.
  claim every hidden in result.test {
    result.exposed.has(hidden) or every seen in result.train {
      not (seen.from == hidden.from and seen.to == hidden.to)
        and not (seen.from == hidden.to and seen.to == hidden.from)
    }
  }

  claim result.unmatched_members == minimum.unmatched_in(links)

  // No minimum is ignored without a word, and there are no false alarms or repeats.
  claim every name: Text {
    result.unmatched_members.has(name)
      == (minimum.by_member.has(name) and links.all(link => link.from != name and link.to != name))
  }

  claim result.unmatched_members.all_distinct(name => name)

  (meanings, unmatched_relations) = read_relations(links, mirrors, [])
  var network = Network(links, meanings)

  // A minimum counts each link of a pair that isn't a copy, so those are flagged before the merge.
  is_counted = network.original_flags()
  if whole_pairs { network.merge_pairs() }
  is_protected = random_forest(network, [], edit rng)

  // This has to be a new order. In the forest's, the first links that are left over are those that
  // close short cycles, and they're the easiest to predict.
  order = network.shuffled_originals(edit rng)
  minimums = network.members.map(member => minimum.for_member(member))
  is_hidden = choose_hidden(network, order, is_protected, is_counted, minimums, target)

  Outcome { train, test, exposed, unmatched_members } =
    outcome_of(links, network, is_hidden, minimum, whole_pairs)
  shortfall = target - test.size
  prove shortfall >= 0  // So the claim about the shortfall doesn't rest on a guard.
  split = LinkSplit { train, test, shortfall, unmatched_relations, exposed, unmatched_members }

  proof {
    parts_are_in_order(links, mirrors, whole_pairs, network, is_hidden, split.test, links.size)
    connected_members_appear(links, split.train)
    training_has_degrees(links, mirrors, whole_pairs, network, is_counted, is_hidden)
    spare_links_are_a_forest(
      split, links, mirrors, minimum, whole_pairs, network, is_counted, is_hidden, is_protected,
      minimums, target,
    )
  }

  split
}

// Goes through the originals in `order`, and hides each one that's eligible and fits in the target
// along with its group. Returns a flag for each link, which is set for those originals. Only the
// links in `is_counted` count toward a minimum.
fn choose_hidden(
  network: Network,
  order: [Size],
  is_protected: [Bool],
  is_counted: [Bool],
  minimums: [Size],
  target: Size,
) -> List<Bool> {
  proved require is_protected.size == network.edges.size and minimums.size == network.members.size
  proved require is_counted.size == network.edges.size
  proved require every at in order { at < network.edges.size and network.edges[at].original == at }
  proved require order.all_distinct(at => at)
  claim result.size == network.edges.size
  claim hidden_count(network.edges, result) <= target
  claim every at, flag in result {
    if flag { not is_protected[at] }
  }

  claim keeps_minimums(network.edges, is_counted, result, minimums)
  claim every at in order {
    result[at]
      or is_protected[at]
      or is_unaffordable(at, network.edges, is_counted, result, minimums, target)
  }

  sizes = network.group_sizes(is_counted)
  var is_hidden = List.filled(network.edges.size, false), room = target
  var degrees = network.degrees(is_counted)

  for step, at in order {
    invariant every later in order[step..] { not is_hidden[later] }
    invariant every member, degree in degrees {
      degree == kept_degree(network.edges, is_counted, is_hidden, member, is_hidden.size)
    }

    // Degrees only fall, and never below a minimum, so a link that was passed over stays so.
    invariant every done in order[..step] {
      is_hidden[done]
        or is_protected[done]
        or is_unaffordable(done, network.edges, is_counted, is_hidden, minimums, target)
    }

    invariant room >= 0 and hidden_count(network.edges, is_hidden) + room == target

    edge = network.edges[at]
    if is_protected[at] or sizes[at].links > room { continue }
    loss = sizes[at].counted
    if degrees[edge.from] - loss < minimums[edge.from] { continue }
    if degrees[edge.to] - loss < minimums[edge.to] { continue }

    proof hiding_lowers_degrees(network, is_counted, is_hidden, at)
    is_hidden[at] = true
    room -= sizes[at].links
    degrees[edge.from] -= loss
    if edge.to != edge.from { degrees[edge.to] -= loss }
  }

  is_hidden
}
