// Turns a choice of links to hide into the parts and the reports, for both splits that hide links.
part of holdout

// Returns the links whose originals aren't hidden, and those whose originals are.
fn share_out(links: [Link], network: Network, is_hidden: [Bool]) -> (List<Link>, List<Link>) {
  proved require network.is_numbering_of(links) and is_hidden.size == links.size
  claim is_permutation(result.0 + result.1, links)
  claim result.0 == part_of(links, network.edges, is_hidden, false, links.size)
  claim result.1 == part_of(links, network.edges, is_hidden, true, links.size)
  claim result.1.size == hidden_count(network.edges, is_hidden)

  var train = List<Link>(), test = List<Link>()
  for at, link in links {
    if is_hidden[network.edges[at].original] { test.push(link) } else { train.push(link) }
  }

  (train, test)
}

// Returns the hidden links whose two members also have a link between them that isn't hidden.
fn exposed_links(links: [Link], network: Network, is_hidden: [Bool]) -> List<Link> {
  proved require network.is_numbering_of(links) and is_hidden.size == links.size

  spec train = part_of(links, network.edges, is_hidden, false, links.size)
  claim result == exposed_in(part_of(links, network.edges, is_hidden, true, links.size), train)

  var trained_pairs = Set<(Size, Size)>()
  for at, edge in network.edges {
    invariant every pair: (Size, Size) {
      trained_pairs.has(pair) == any i in 0..at {
        not is_gone(network.edges[i], is_hidden) and pair_of(network.edges[i]) == pair
      }
    }

    if not is_hidden[edge.original] { trained_pairs.add(pair_of(edge)) }
  }

  var exposed = List<Link>()
  for at, edge in network.edges {
    invariant exposed == exposed_in(part_of(links, network.edges, is_hidden, true, at), train)

    prove trained_pairs.has(pair_of(edge)) == train.any(seen => are_in_one_pair(links[at], seen))
    if is_hidden[edge.original] and trained_pairs.has(pair_of(edge)) { exposed.push(links[at]) }
  }

  exposed
}
