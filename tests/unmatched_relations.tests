import holdout { Link, LinkSplit, Minimum, Mirror }
import random
import ../model
import ./helpers { link_split }

test "a misspelled symmetric relation is reported, though the split reaches its target" (
  seed: Int,
) {
  links = [("ann", "bo"), ("bo", "cy"), ("cy", "ann")].flat_map(((a, b)) => [
    Link(a, "friend_of", b),
    Link(b, "friend_of", a),
  ])

  wrong = link_split(links, [Mirror.symmetric("friend of")], 2, seed)
  expect wrong.unmatched_relations == ["friend of"]
  expect wrong.test.size == 2 and wrong.shortfall == 0

  right = link_split(links, [Mirror.symmetric("friend_of")], 2, seed)
  expect right.unmatched_relations.is_empty() and right.shortfall == 0
  [one, other] = right.test else panic("one friendship can be spared")
  expect other == Link(one.to, "friend_of", one.from)
}

test "a misspelled inverse is reported without its relation" (seed: Int) {
  links = [Link("ann", "parent of", "bo"), Link("bo", "child of", "ann")]
  wrong = link_split(links, [Mirror("parent of", "child_of")], 1, seed)
  expect wrong.unmatched_relations == ["child_of"]
  expect wrong.test.size == 1 and wrong.shortfall == 0

  right = link_split(links, [Mirror("parent of", "child of")], 1, seed)
  expect right == LinkSplit { train: links, test: [], shortfall: 1, unmatched_relations: [] }
}

test "a relation that only joins a chain is reported once, and still joins it" (seed: Int) {
  links = [Link("ann", "wrote", "emma"), Link("ann", "author of", "emma")]
  mirrors = [Mirror("wrote", "written by"), Mirror("author of", "written by")]
  expect link_split(links, mirrors, 1, seed)
    == LinkSplit { train: links, test: [], shortfall: 1, unmatched_relations: ["written by"] }
}

test "with no links, every name is reported in the order that it's first given" (seed: Int) {
  split = link_split([], [Mirror("b", "a"), Mirror("a", ""), Mirror("c", "c")], 3, seed)
  expect split.unmatched_relations == ["b", "a", "", "c"] and split.shortfall == 3
}

test "a relation that only a hidden link has isn't reported" (seed: Int) {
  knows = Link("ann", "knows", "bo")
  likes = Link("ann", "likes", "ann")
  expect link_split([knows, likes], [Mirror.symmetric("likes")], 1, seed)
    == LinkSplit { train: [knows], test: [likes], shortfall: 0, unmatched_relations: [] }
}

test "neither a near miss nor a member's name matches a relation" (seed: Int) {
  links = [Link("ann", "likes", "bo")]
  mirrors = ["Likes", "likes ", "likes", "ann"].map(name => Mirror.symmetric(name))
  expect link_split(links, mirrors, 0, seed).unmatched_relations == ["Likes", "likes ", "ann"]
  expect link_split(links, [], 0, seed).unmatched_relations.is_empty()
}

test "only the links and the mirrors decide the report" (
  drawn: List<model.DrawnLink>,
  declared: List<model.DrawnMirror>,
  target: u8,
  usual: u8,
  seed: Int,
) {
  // Short lists are tried too, since a long one has every verb and leaves nothing to report.
  links = model.links_from(drawn.first_items(each(1, 3, drawn.size)))
  mirrors = model.mirrors_from(declared)
  split = link_split(links, mirrors, target, seed, Minimum { links: usual % 3 })
  expect split.unmatched_relations == model.unmatched_relations(links, mirrors)
}

test "a mirror that matches nothing changes the report, but not the split or the generator" (
  drawn: List<model.DrawnLink>,
  declared: List<model.DrawnMirror>,
  seed: Int,
) {
  links = model.links_from(drawn)
  mirrors = model.mirrors_from(declared.first_items(3))
  var rng = random.new(seed), other_rng = random.new(seed)
  split = holdout.hide_links(links, mirrors, links.size / 2, edit rng)
  other = holdout.hide_links(links, [Mirror("x", "y")] + mirrors, links.size / 2, edit other_rng)
  expect other == LinkSplit { ..split, unmatched_relations: ["x", "y"] + split.unmatched_relations }
  expect rng.next() == other_rng.next()
}
