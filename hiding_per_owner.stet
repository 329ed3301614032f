// Hides a few links of each member, from just the relations under test. A member owns a link that
// says "that member, a relation under test, someone", as written or through mirrors.
part of holdout

// Both parts have their links in the order that they were given in.
pub data OwnerSplit {
  train: List<Link>,
  test: List<Link>,

  // Each owner who had fewer links hidden than the quota, and how many fewer. They're in the order
  // that members first appear in the links.
  shortfalls: Map<Text, Size>,

  // The names in the mirrors, and then those under test, that no link has as its relation. Each
  // comes once, where it's first given.
  unmatched_relations: List<Text>,
}

// Hides up to `quota` random links of each owner. Duplicates and mirrors go along with a link, and
// they all count as one. A side link, which nobody owns, stays in training and counts toward no
// minimum. Members who were connected still are, and both ends of a link keep their minimum.
pub fn hide_links_per_owner(
  links: [Link],
  mirrors: [Mirror],
  under_test: [Text],
  quota: Size,
  edit rng: random.Rng,
  minimum: Minimum = Minimum {},
) -> OwnerSplit uses nothing {
  require mirrors.size <= max_mirrors

  network = Network(links, mirrors, under_test)
  is_protected = random_forest(network, network.side_edges(), edit rng)

  // This is a new order, as in `hide_links`. It's one order for all the links, since an owner who
  // had a whole turn first would get the last spare link of each item that they share.
  order = network.shuffled_originals(edit rng)
  minimums = network.members.map(member => minimum.for_member(member))
  (is_hidden, rooms) = choose_per_owner(network, order, is_protected, minimums, quota)

  (train, test) = share_out(links, network, is_hidden)
  shortfalls = shortfalls_of(network.members, rooms)
  OwnerSplit { train, test, shortfalls, unmatched_relations: network.unmatched_relations }
}

// Goes through the originals in `order`, and hides each one that's eligible and that its owners
// have room for. Returns a flag for each link, which is set for those originals, and the room
// that's left in each member's quota. A member who owns nothing has no room.
fn choose_per_owner(
  network: Network,
  order: [Size],
  is_protected: [Bool],
  minimums: [Size],
  quota: Size,
) -> (List<Bool>, List<Size>) {
  proved require is_protected.size == network.edges.size and minimums.size == network.members.size
  proved require every at in order { at < network.edges.size and network.edges[at].original == at }

  var is_hidden = List.filled(network.edges.size, false), degrees = network.owned_degrees()
  var rooms: List<Size> = network.owner_flags().map(is_owner => if is_owner { quota } else { 0 })

  for at in order {
    edge = network.edges[at]
    owners = network.owners[at]
    if owners.is_empty() or is_protected[at] { continue }
    if (owners.from and rooms[edge.from] == 0) or (owners.to and rooms[edge.to] == 0) { continue }
    if degrees[edge.from] <= minimums[edge.from] or degrees[edge.to] <= minimums[edge.to] {
      continue
    }

    is_hidden[at] = true
    degrees[edge.from] -= 1
    if edge.to == edge.from {
      rooms[edge.from] -= 1
    } else {
      degrees[edge.to] -= 1
      if owners.from { rooms[edge.from] -= 1 }
      if owners.to { rooms[edge.to] -= 1 }
    }
  }

  (is_hidden, rooms)
}

// Returns the members who have room left, each with how much.
fn shortfalls_of(members: [Text], rooms: [Size]) -> Map<Text, Size> {
  proved require rooms.size == members.size

  var shortfalls = Map<Text, Size>()
  for at, member in members {
    if rooms[at] > 0 { shortfalls[member] = rooms[at] }
  }

  shortfalls
}
