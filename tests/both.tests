import holdout
import random
import ../model

test "links can be hidden from what's left once members are" (
  drawn: List<model.DrawnLink>,
  declared: List<model.DrawnMirror>,
  target: u8,
  seed: Int,
) {
  links = model.links_from(drawn)
  mirrors = model.mirrors_from(declared.first_items(3))
  var rng = random.new(seed)
  cold = holdout.hide_members(links, 1, edit rng)
  warm = holdout.hide_links(cold.train, mirrors, target, edit rng)
  model.expect_shared_out(links, mirrors, [warm.train, warm.test, cold.one_new, cold.both_new])

  // The second split makes nobody else a stranger to training.
  expect model.members_of(warm.train) == model.members_of(cold.train)
}
