// Hides single links, and keeps the rest of the network connected.
part of holdout

// How many links each member has to keep in training. A link counts once, however many duplicates
// and mirrors it has. A member who has no more than their minimum keeps every link.
pub data Minimum {
  links: Size = 1,
  by_member: Map<Text, Size> = Map(),  // These take the place of `links` for the members named.
}

pub fn Minimum.for_member(self, member: Str) -> Size { @by_member.get(member) else @links }

// Both parts have their links in the order that they were given in.
pub data LinkSplit {
  train: List<Link>,
  test: List<Link>,
  shortfall: Size,  // How many fewer links `test` has than the target.
}

// Hides up to `target` random links. Training keeps each member's minimum, and a random spanning
// forest, so members who were connected still are. Duplicates and mirrors go along with a link, and
// count toward the target.
pub fn hide_links(
  links: [Link],
  mirrors: [Mirror],
  target: Size,
  edit rng: random.Rng,
  minimum: Minimum = Minimum {},
) -> LinkSplit {
  network = Network(links, mirrors)
  is_protected = random_forest(network, edit rng)

  // This has to be a new order. In the forest's, the first links that are left over are those that
  // close short cycles, and they're the easiest to predict.
  order = network.shuffled_originals(edit rng)
  minimums = network.members.map(member => minimum.for_member(member))
  is_hidden = choose_hidden(network, order, is_protected, minimums, target)

  var train = List<Link>(), test = List<Link>()
  for at, link in links {
    if is_hidden[network.edges[at].original] { test.push(link) } else { train.push(link) }
  }

  shortfall = target - test.size
  LinkSplit { train, test, shortfall }
}

// Goes through the originals in `order`, and hides each one that's eligible and fits in the target
// along with its copies. Returns a flag for each link, which is set for those originals.
fn choose_hidden(
  network: Network,
  order: [Size],
  is_protected: [Bool],
  minimums: [Size],
  target: Size,
) -> List<Bool> {
  sizes = network.group_sizes()
  var is_hidden = List.filled(network.edges.size, false), room = target
  var degrees = network.degrees()
  for at in order {
    edge = network.edges[at]
    if is_protected[at] or sizes[at] > room { continue }
    if degrees[edge.from] <= minimums[edge.from] or degrees[edge.to] <= minimums[edge.to] {
      continue
    }

    is_hidden[at] = true
    room -= sizes[at]
    degrees[edge.from] -= 1
    if edge.to != edge.from { degrees[edge.to] -= 1 }
  }

  is_hidden
}
