// Turns a choice of links to hide into the parts and the reports, for both splits that hide links.
part of holdout

// The fields of a LinkSplit or an OwnerSplit that are made in the same way.
data Outcome {
  train: List<Link>,
  test: List<Link>,
  exposed: List<Link>,
  unmatched_members: List<Text>,
}

// `is_hidden` flags the originals to hide. With whole pairs no link can be exposed, so the search
// for those is skipped.
fn outcome_of(
  links: [Link],
  network: Network,
  is_hidden: [Bool],
  minimum: Minimum,
  whole_pairs: Bool,
) -> Outcome {
  proved require network.is_numbering_of(links) and network.members == members_in(links)
  proved require is_hidden.size == links.size
  proved require if whole_pairs { network.groups_pairs() }
  claim result.train == part_of(links, network.edges, is_hidden, false, links.size)
  claim result.test == part_of(links, network.edges, is_hidden, true, links.size)
  claim result.test.size == hidden_count(network.edges, is_hidden)
  claim is_permutation(result.train + result.test, links)
  claim if whole_pairs { result.exposed.is_empty() }
  claim result.exposed == exposed_in(result.test, result.train)
  claim result.unmatched_members == minimum.unmatched_in(links)
  claim result.unmatched_members.all_distinct(name => name)

  (train, test) = share_out(links, network, is_hidden)
  exposed = if whole_pairs { List<Link>() } else { exposed_links(links, network, is_hidden) }
  unmatched_members = minimum.unmatched_among(network.members)
  proof if whole_pairs { whole_pairs_expose_nothing(links, network, is_hidden) }
  proof unmatched_members_are_exact(links, network, minimum, unmatched_members)
  Outcome { train, test, exposed, unmatched_members }
}

// Returns the links whose originals aren't hidden, and those whose originals are.
fn share_out(links: [Link], network: Network, is_hidden: [Bool]) -> (List<Link>, List<Link>) {
  proved require network.is_numbering_of(links) and is_hidden.size == links.size
  claim is_permutation(result.0 + result.1, links)
  claim result.0 == part_of(links, network.edges, is_hidden, false, links.size)
  claim result.1 == part_of(links, network.edges, is_hidden, true, links.size)
  claim result.1.size == hidden_count(network.edges, is_hidden)

  var train = List<Link>(), test = List<Link>()
  for at, link in links {
    if is_hidden[network.edges[at].original] { test.push(link) } else { train.push(link) }
  }

  (train, test)
}

// Returns the hidden links whose two members also have a link between them that isn't hidden.
fn exposed_links(links: [Link], network: Network, is_hidden: [Bool]) -> List<Link> {
  proved require network.is_numbering_of(links) and is_hidden.size == links.size

  spec train = part_of(links, network.edges, is_hidden, false, links.size)
  claim result == exposed_in(part_of(links, network.edges, is_hidden, true, links.size), train)

  var trained_pairs = Set<(Size, Size)>()
  for at, edge in network.edges {
    invariant every pair: (Size, Size) {
      trained_pairs.has(pair) == any i in 0..at {
        not is_gone(network.edges[i], is_hidden) and pair_of(network.edges[i]) == pair
      }
    }

    if not is_hidden[edge.original] { trained_pairs.add(pair_of(edge)) }
  }

  var exposed = List<Link>()
  for at, edge in network.edges {
    invariant exposed == exposed_in(part_of(links, network.edges, is_hidden, true, at), train)

    prove trained_pairs.has(pair_of(edge)) == train.any(seen => are_in_one_pair(links[at], seen))
    if is_hidden[edge.original] and trained_pairs.has(pair_of(edge)) { exposed.push(links[at]) }
  }

  exposed
}
