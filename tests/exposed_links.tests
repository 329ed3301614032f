import holdout { Link, Minimum, Mirror }
import random

fn split_of(links: [Link], mirrors: [Mirror], target: Size, seed: Int) -> holdout.LinkSplit {
  var rng = random.new(seed)
  holdout.hide_links(links, mirrors, target, edit rng)
}

fn one_purchase_each(links: [Link], seed: Int) -> holdout.OwnerSplit {
  var rng = random.new(seed)
  holdout.hide_links_per_owner(links, [], ["bought"], 1, edit rng, Minimum { links: 0 })
}

// Two buyers who each viewed and bought the same two items.
fn shop() -> List<Link> {
  [("ann", "tea"), ("ann", "jam"), ("bo", "tea"), ("bo", "jam")].flat_map(((buyer, item)) => [
    Link(buyer, "viewed", item),
    Link(buyer, "bought", item),
  ])
}

test "a purchase whose view stays in training is exposed" (seed: Int) {
  split = one_purchase_each(shop(), seed)
  expect split.test.map(link => "{link.from} {link.relation}") == ["ann bought", "bo bought"]
  expect split.exposed == split.test
}

test "with the purchases alone, none is exposed" (seed: Int) {
  split = one_purchase_each(shop().filter(link => link.relation == "bought"), seed)
  expect split.test.size == 1 and split.exposed.is_empty()
}

test "with whole pairs, none is exposed" (seed: Int) {
  var rng = random.new(seed)
  split = holdout.hide_links(shop(), [], 2, edit rng, whole_pairs: true)
  expect split.test.size == 2 and split.exposed.is_empty()
}

test "a mirror that's written the wrong way round leaves each duplicate exposed" (seed: Int) {
  links =
    List.filled(2, Link("ann", "bought", "tea")) + List.filled(2, Link("ann", "bought by", "tea"))
  split = split_of(links, [Mirror("bought", "bought by")], 2, seed)
  expect split.test == links[..2] or split.test == links[2..]
  expect split.exposed == split.test and split.unmatched_relations.is_empty()
}

test "a link whose reverse stays in training is exposed" (seed: Int) {
  split = split_of([Link("ann", "follows", "bo"), Link("bo", "follows", "ann")], [], 1, seed)
  expect split.test.size == 1 and split.exposed == split.test
}

test "a link to oneself is only exposed by another such link" (seed: Int) {
  links = [Link("ann", "likes", "ann"), Link("ann", "knows", "bo"), Link("ann", "cites", "ann")]
  one = split_of(links, [], 1, seed)
  expect (one.test == links[..1] or one.test == links[2..]) and one.exposed == one.test

  both = split_of(links, [], 2, seed)
  expect both.test == [links[0], links[2]] and both.exposed.is_empty()
}
