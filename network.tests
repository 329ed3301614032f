import ./meanings { read_relations }
import ./model

fn network_of(links: [Link], mirrors: [Mirror], under_test: [Text] = []) -> Network {
  (meanings, _) = read_relations(links, mirrors, under_test)
  Network(links, meanings)
}

fn originals_of(links: [Link], mirrors: [Mirror]) -> List<Int> {
  network_of(links, mirrors).edges.map(edge => Int(edge.original))
}

test "members are numbered as they first appear" {
  network = network_of([Link("bo", "follows", "ann"), Link("cy", "follows", "bo")], [])
  expect network.members == ["bo", "ann", "cy"]
  expect network.edges
    == [Edge { from: 0, to: 1, original: 0 }, Edge { from: 2, to: 0, original: 1 }]
}

test "a duplicate has the same ends, relation and direction" {
  links = [
    Link("ann", "follows", "bo"),
    Link("bo", "follows", "ann"),
    Link("ann", "blocks", "bo"),
    Link("Ann", "follows", "bo"),
    Link("ann", "follows", "bo"),
  ]

  expect originals_of(links, []) == [0, 1, 2, 3, 0]
}

expect network_of([], []).members.is_empty()

test "a mirror runs the other way" {
  links = [
    Link("ann", "parent of", "bo"),
    Link("bo", "child of", "ann"),
    Link("ann", "child of", "bo"),
    Link("bo", "parent of", "ann"),
  ]

  mirror = each(Mirror("parent of", "child of"), Mirror("child of", "parent of"))
  expect originals_of(links, [mirror]) == [0, 0, 2, 2]
}

test "a symmetric relation is its own mirror" {
  links = [Link("ann", "friend of", "bo"), Link("bo", "friend of", "ann")]
  expect originals_of(links, [Mirror.symmetric("friend of")]) == [0, 0]
}

test "mirrors chain through a relation that no link has" {
  links = [Link("ann", "wrote", "emma"), Link("ann", "author of", "emma")]
  mirrors = [Mirror("wrote", "written by"), Mirror("written by", "author of")]
  expect originals_of(links, mirrors) == [0, 0]
}

test "a link from a member to themselves has mirrors too" {
  links = [Link("ann", "pays", "ann"), Link("ann", "paid by", "ann"), Link("ann", "owes", "ann")]
  expect originals_of(links, [Mirror("pays", "paid by")]) == [0, 0, 2]
}

test "an original is the first link that says the same thing" (
  drawn: List<model.DrawnLink>,
  declared: List<model.DrawnMirror>,
) {
  links = model.links_from(drawn)
  mirrors = model.mirrors_from(declared.first_items(3))  // More would usually merge everything.
  for at, original in originals_of(links, mirrors) {
    spellings = model.spellings(links[at], mirrors)
    expect links.find_where(link => spellings.has(link)) == original
  }
}

test "once pairs are merged, an original is the first link between the same two members" (
  drawn: List<model.DrawnLink>,
  declared: List<model.DrawnMirror>,
) {
  links = model.links_from(drawn)
  var network = network_of(links, model.mirrors_from(declared))
  network.merge_pairs()
  for at, edge in network.edges {
    expect links.find_where(link => model.pair_of(link) == model.pair_of(links[at]))
      == edge.original
    expect network.members[edge.from] == links[at].from and network.members[edge.to] == links[at].to
  }
}

test "a link is owned by the end that a relation under test is read from" {
  links = [
    Link("tea", "bought by", "ann"),
    Link("ann", "ordered", "jam"),
    Link("ann", "friend of", "bo"),
    Link("tea", "tagged", "food"),
  ]

  mirrors = [
    Mirror("bought", "bought by"),
    Mirror("ordered", "bought by"),
    Mirror.symmetric("friend of"),
  ]
  expect network_of(links, mirrors, ["bought", "friend of"]).owners == [
    Owners { from: false, to: true },
    Owners { from: true, to: false },
    Owners { from: true, to: true },
    Owners { from: false, to: false },
  ]
}

test "a link's owners are those of any way to write it" (
  drawn: List<model.DrawnLink>,
  declared: List<model.DrawnMirror>,
  verbs: List<model.Verb>,
) {
  links = model.links_from(drawn)
  mirrors = model.mirrors_from(declared.first_items(each(1, 3)))
  under_test = model.relations_from(verbs.first_items(2))
  for at, owners in network_of(links, mirrors, under_test).owners {
    var names = Set<Text>()
    if owners.from { names.add(links[at].from) }
    if owners.to { names.add(links[at].to) }
    expect names == model.owners(links[at], mirrors, under_test)
  }
}
