fn originals_of(links: [Link]) -> List<Int> { Network(links).edges.map(edge => Int(edge.original)) }

test "members are numbered as they first appear" {
  network = Network([Link("bo", "follows", "ann"), Link("cy", "follows", "bo")])
  expect network.members == ["bo", "ann", "cy"]
  expect network.edges
    == [Edge { from: 0, to: 1, original: 0 }, Edge { from: 2, to: 0, original: 1 }]
}

test "a duplicate has the same ends, relation and direction" {
  links = [
    Link("ann", "follows", "bo"),
    Link("bo", "follows", "ann"),
    Link("ann", "blocks", "bo"),
    Link("Ann", "follows", "bo"),
    Link("ann", "follows", "bo"),
  ]

  expect originals_of(links) == [0, 1, 2, 3, 0]
}

expect Network([]).members.is_empty()
