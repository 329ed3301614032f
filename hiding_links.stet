// Hides single links, and keeps the rest of the network connected.
part of holdout

// Both parts have their links in the order that they were given in.
pub data LinkSplit {
  train: List<Link>,
  test: List<Link>,
  shortfall: Size,  // How many fewer links `test` has than the target.
}

// Hides up to `target` random links, and leaves in training a random spanning forest, so members
// who were connected still are. Duplicates and mirrors go along with a link, and count toward the
// target.
pub fn hide_links(
  links: [Link],
  mirrors: [Mirror],
  target: Size,
  edit rng: random.Rng,
) -> LinkSplit {
  network = Network(links, mirrors)
  is_protected = random_forest(network, edit rng)

  // This has to be a new order. In the forest's, the first links that are left over are those that
  // close short cycles, and they're the easiest to predict.
  order = network.shuffled_originals(edit rng)
  is_hidden = choose_hidden(network, order, is_protected, target)

  var train = List<Link>(), test = List<Link>()
  for at, link in links {
    if is_hidden[network.edges[at].original] { test.push(link) } else { train.push(link) }
  }

  shortfall = target - test.size
  LinkSplit { train, test, shortfall }
}

// Goes through the originals in `order`, and hides each one that's eligible and fits in the target
// along with its copies. Returns a flag for each link, which is set for those originals.
fn choose_hidden(
  network: Network,
  order: [Size],
  is_protected: [Bool],
  target: Size,
) -> List<Bool> {
  sizes = network.group_sizes()
  var is_hidden = List.filled(network.edges.size, false), room = target
  for at in order {
    if is_protected[at] or sizes[at] > room { continue }
    is_hidden[at] = true
    room -= sizes[at]
  }

  is_hidden
}
