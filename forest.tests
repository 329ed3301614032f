import ./link { Link, Mirror }
import ./meanings { read_relations }
import ./model

fn forest_of(links: [Link], mirrors: [Mirror], seed: Int) -> List<Link> {
  (meanings, _) = read_relations(links, mirrors, [])
  var rng = random.new(seed), forest = List<Link>()
  for at, is_in_forest in random_forest(Network(links, meanings), [], edit rng) {
    if is_in_forest { forest.push(links[at]) }
  }

  forest
}

test "a forest joins all that the links do, and needs each of its links for that" (
  drawn: List<model.DrawnLink>,
  declared: List<model.DrawnMirror>,
  seed: Int,
) {
  links = model.links_from(drawn)
  forest = forest_of(links, model.mirrors_from(declared), seed)
  for member in model.members_of(links) {
    expect model.reached(member, forest) == model.reached(member, links)
  }

  for at, link in forest {
    expect not model.reached(link.from, forest[..at] + forest[at + 1..]).has(link.to)
  }
}

test "any spanning tree can be picked" {
  // Four members who all know each other have 16 spanning trees.
  trees = Set.of(List.filled_by(300, seed => forest_of(model.clique(4), [], seed)))
  expect trees.size == 16
}

test "a forest adds to the kept links just what it needs to join the rest" (
  drawn: List<model.DrawnLink>,
  seed: Int,
) {
  links = model.links_from(drawn)
  (meanings, _) = read_relations(links, [], [])
  network = Network(links, meanings)
  kept = min(each(1, 3), links.size)
  var rng = random.new(seed), joined = copy links[..kept]
  for at, is_in_forest in random_forest(network, network.edges[..kept], edit rng) {
    if not is_in_forest { continue }
    expect not model.reached(links[at].from, joined).has(links[at].to)
    joined.push(links[at])
  }

  for link in links { expect model.reached(link.from, joined).has(link.to) }
}
