import holdout { Link, Mirror }
import ./helpers { link_split, no_minimum, owner_split, pair_split, shop }

test "a purchase whose view stays in training is exposed" (seed: Int) {
  split = owner_split(shop(), [], ["bought"], 1, seed, no_minimum)
  expect split.test.map(link => "{link.from} {link.relation}") == ["ann bought", "bo bought"]
  expect split.exposed == split.test
}

test "with the purchases alone, none is exposed" (seed: Int) {
  split = owner_split(
    shop().filter(link => link.relation == "bought"),
    [],
    ["bought"],
    1,
    seed,
    no_minimum,
  )
  expect split.test.size == 1 and split.exposed.is_empty()
}

test "with whole pairs, none is exposed" (seed: Int) {
  split = pair_split(shop(), [], 2, seed)
  expect split.test.size == 2 and split.exposed.is_empty()
}

test "a mirror that's written the wrong way round leaves each duplicate exposed" (seed: Int) {
  links =
    List.filled(2, Link("ann", "bought", "tea")) + List.filled(2, Link("ann", "bought by", "tea"))
  split = link_split(links, [Mirror("bought", "bought by")], 2, seed)
  expect split.test == links[..2] or split.test == links[2..]
  expect split.exposed == split.test and split.unmatched_relations.is_empty()
}

test "a link whose reverse stays in training is exposed" (seed: Int) {
  split = link_split([Link("ann", "follows", "bo"), Link("bo", "follows", "ann")], [], 1, seed)
  expect split.test.size == 1 and split.exposed == split.test
}

test "a link to oneself is only exposed by another such link" (seed: Int) {
  links = [Link("ann", "likes", "ann"), Link("ann", "knows", "bo"), Link("ann", "cites", "ann")]
  one = link_split(links, [], 1, seed)
  expect (one.test == links[..1] or one.test == links[2..]) and one.exposed == one.test

  both = link_split(links, [], 2, seed)
  expect both.test == [links[0], links[2]] and both.exposed.is_empty()
}
