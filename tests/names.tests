// Any text is a name, and names are compared byte for byte. Each test fails if a call takes two
// names that look alike for one, or takes an odd one for no name at all.
import holdout { Link, LinkSplit, MemberSplit, Minimum, Mirror }
import ./helpers { link_split, member_split, no_minimum }

// Tries every pair, in both orders.
fn each_lookalike() -> (Text, Text) {
  pairs: List<(Text, Text)> = [
    ("", " "),
    ("", "\u{0}"),
    ("ann", "ann "),
    ("ann", " ann"),
    ("ann", "ann\n"),
    ("ann", "ann\u{0}e"),
    ("ann", "\u{feff}ann"),
    ("ann", "Ann"),
    ("jo ann", "joann"),
    ("jo ann", "jo  ann"),
    ("jo ann", "jo\u{a0}ann"),
    ("ren\u{e9}", "rene\u{301}"),
    ("ren\u{e9}", "rene"),
    ("7", "07"),
    ("a".repeat(300) + "b", "a".repeat(300) + "c"),
  ]

  (one, other) = pairs[each(0..pairs.size)]
  if each(false, true) { (other, one) } else { (one, other) }
}

// Hides as many links as can be.
fn largest_split(links: [Link], mirrors: [Mirror]) -> LinkSplit {
  link_split(links, mirrors, links.size, 1, no_minimum)
}

test "members whose names look alike each stay connected" {
  (one, other) = each_lookalike()
  links: List<Link> = [Link(one, "knows", "hub"), Link("hub", "knows", other)]
  expect largest_split(links, []).train == links
  expect largest_split(links + [Link(other, "knows", one)], []).test.size == 1
}

test "a user and an item with one name are one member, unless each has a prefix" {
  sales = [(0, 1), (1, 2), (2, 0)]
  alike = sales.map(((user, item)) => Link("{user}", "bought", "{item}"))

  // They make a ring, so an item loses its only sale.
  expect largest_split(alike, []).test.size == 1

  apart = sales.map(((user, item)) => Link("u{user}", "bought", "i{item}"))
  expect largest_split(apart, []).train == apart
}

test "relations whose names look alike aren't duplicates" {
  (one, other) = each_lookalike()
  links: List<Link> = [Link("bo", one, "cy"), Link("bo", other, "cy")]
  split = largest_split(links + links, [])
  expect split.test.size == 2 and split.test[0] == split.test[1]
}

test "a mirror applies only to the relations that it names exactly" {
  (one, other) = each_lookalike()
  mirrors = [each(Mirror(one, "undoes"), Mirror("undoes", one))]
  back = Link("cy", "undoes", "bo")
  expect largest_split([Link("bo", one, "cy"), back], mirrors).test.size == 0
  expect largest_split([Link("bo", other, "cy"), back], mirrors).test.size == 1
}

test "mirrors don't chain through relations that only look alike" {
  (one, other) = each_lookalike()
  links = [Link("bo", "wrote", "emma"), Link("bo", "author of", "emma")]
  expect largest_split(links, [Mirror("wrote", one), Mirror(one, "author of")]).test.size == 0
  expect largest_split(links, [Mirror("wrote", one), Mirror(other, "author of")]).test.size == 1
}

test "a relation is reported unless a link has exactly that name" {
  (one, other) = each_lookalike()
  mirrors = [Mirror(one, other)]
  expect largest_split([Link("bo", one, "cy")], mirrors).unmatched_relations == [other]
  expect largest_split([], mirrors).unmatched_relations == [one, other]
}

test "a minimum applies only to the member that it names exactly" {
  (one, other) = each_lookalike()
  links = [Link(one, "likes", one), Link(other, "likes", other)]
  split = link_split(links, [], 2, 1, Minimum { links: 0, by_member: Map.of_pairs([(one, 1)]) })
  expect split == LinkSplit { train: [links[0]], test: [links[1]], shortfall: 1 }
}

test "a minimum is reported unless a link has exactly that member" {
  (one, other) = each_lookalike()
  minimum = Minimum { by_member: Map.of_pairs([(one, 1), (other, 1)]) }
  link = each(Link(one, other, "bo"), Link("bo", other, one))
  expect link_split([link], [], 1, 1, minimum).unmatched_members == [other]
}

test "hiding a member by name leaves one whose name looks alike" {
  (one, other) = each_lookalike()
  links = [Link(one, "knows", other), Link(one, "knows", one)]
  expect holdout.hide_named_members(links, Set.of([one])) == MemberSplit {
    train: [],
    one_new: [links[0]],
    both_new: [links[1]],
    newcomers: Set.of([one]),
    stranded: Set.of([other]),
    shortfall: 0,
  }

  expect holdout.hide_named_members(links[1..], Set.of([other])).shortfall == 1
}

test "members whose names look alike are drawn as two" {
  (one, other) = each_lookalike()
  split = member_split([Link(one, "knows", other)], 3, 1)
  expect split.newcomers == Set.of([one, other]) and split.shortfall == 1
}

test "links and mirrors keep their names as given" {
  (one, other) = each_lookalike()
  expect Link(one, other, one) == Link { from: one, relation: other, to: one }
  expect Mirror(one, other) == Mirror { relation: one, inverse: other }
  expect Mirror.symmetric(one) == Mirror { relation: one, inverse: one }
}
