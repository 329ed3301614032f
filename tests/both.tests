import holdout { Link, Mirror }
import random
import ../model

test "links can be hidden from what's left once members are" (
  drawn: List<model.DrawnLink>,
  declared: List<model.DrawnMirror>,
  target: u8,
  seed: Int,
) {
  links = model.links_from(drawn)
  mirrors = model.mirrors_from(declared.first_items(3))
  var rng = random.new(seed)
  cold = holdout.hide_members(links, 1, edit rng)
  warm = holdout.hide_links(cold.train, mirrors, target, edit rng)
  model.expect_shared_out(links, mirrors, [warm.train, warm.test, cold.one_new, cold.both_new])

  // The second split makes nobody else a stranger to training.
  expect model.members_of(warm.train) == model.members_of(cold.train)
}

test "links and then members drawn from one generator give their recorded splits" {
  links = [
    Link("ann", "friend of", "bo"),
    Link("bo", "friend of", "ann"),
    Link("bo", "friend of", "cy"),
    Link("cy", "friend of", "bo"),
    Link("ann", "parent of", "cy"),
    Link("cy", "child of", "ann"),
  ]

  mirrors = [Mirror.symmetric("friend of"), Mirror("parent of", "child of")]
  var rng = random.new(7)
  warm = holdout.hide_links(links, mirrors, 4, edit rng)
  expect (warm.train.size, warm.test.size, warm.shortfall) == (4, 2, 2)
  expect warm.exposed.is_empty() and warm.unmatched_relations.is_empty()

  cold = holdout.hide_members(links, 2, edit rng)
  expect (cold.one_new.size, cold.both_new.size, cold.stranded.size) == (4, 2, 1)
}
