import ./model

fn originals_of(links: [Link], mirrors: [Mirror]) -> List<Int> {
  Network(links, mirrors).edges.map(edge => Int(edge.original))
}

test "members are numbered as they first appear" {
  network = Network([Link("bo", "follows", "ann"), Link("cy", "follows", "bo")], [])
  expect network.members == ["bo", "ann", "cy"]
  expect network.edges
    == [Edge { from: 0, to: 1, original: 0 }, Edge { from: 2, to: 0, original: 1 }]
}

test "a duplicate has the same ends, relation and direction" {
  links = [
    Link("ann", "follows", "bo"),
    Link("bo", "follows", "ann"),
    Link("ann", "blocks", "bo"),
    Link("Ann", "follows", "bo"),
    Link("ann", "follows", "bo"),
  ]

  expect originals_of(links, []) == [0, 1, 2, 3, 0]
}

expect Network([], []).members.is_empty()

test "a mirror runs the other way" {
  links = [
    Link("ann", "parent of", "bo"),
    Link("bo", "child of", "ann"),
    Link("ann", "child of", "bo"),
    Link("bo", "parent of", "ann"),
  ]

  mirror = each(Mirror("parent of", "child of"), Mirror("child of", "parent of"))
  expect originals_of(links, [mirror]) == [0, 0, 2, 2]
}

test "a symmetric relation is its own mirror" {
  links = [Link("ann", "friend of", "bo"), Link("bo", "friend of", "ann")]
  expect originals_of(links, [Mirror.symmetric("friend of")]) == [0, 0]
}

test "mirrors chain through a relation that no link has" {
  links = [Link("ann", "wrote", "emma"), Link("ann", "author of", "emma")]
  mirrors = [Mirror("wrote", "written by"), Mirror("written by", "author of")]
  expect originals_of(links, mirrors) == [0, 0]
}

test "a link from a member to themselves has mirrors too" {
  links = [Link("ann", "pays", "ann"), Link("ann", "paid by", "ann"), Link("ann", "owes", "ann")]
  expect originals_of(links, [Mirror("pays", "paid by")]) == [0, 0, 2]
}

test "an original is the first link that says the same thing" (
  drawn: List<model.DrawnLink>,
  declared: List<model.DrawnMirror>,
) {
  links = model.links_from(drawn)
  mirrors = model.mirrors_from(declared.first_items(3))  // More would usually merge everything.
  for at, original in originals_of(links, mirrors) {
    spellings = model.spellings(links[at], mirrors)
    expect links.find_where(link => spellings.has(link)) == original
  }
}
