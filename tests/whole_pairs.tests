import holdout { Link, LinkSplit, Minimum, Mirror }
import random
import ../model
import ./helpers { Few, no_minimum, pair_split, ring_of_three, shop }

// Each side of a triangle as `relation`, and then each of them reversed as `inverse`.
fn triangle(relation: Str, inverse: Str) -> List<Link> {
  sides = [("ann", "bo"), ("bo", "cy"), ("ann", "cy")]
  sides.map(((a, b)) => Link(a, relation, b)) + sides.map(((a, b)) => Link(b, inverse, a))
}

// A triangle with three links on each side. They all differ on one side, and repeat on the others.
fn uneven_pairs() -> List<List<Link>> {
  [
    [Link("ann", "knows", "bo"), Link("ann", "emailed", "bo"), Link("bo", "called", "ann")],
    List.filled(3, Link("bo", "knows", "cy")),
    List.filled(3, Link("cy", "knows", "ann")),
  ]
}

test "a purchase is hidden along with its view" (seed: Int) {
  split = pair_split(shop(), [], 2, seed)
  [view, purchase] = split.test else panic("one pair can be spared")
  expect view.relation == "viewed" and purchase == Link(view.from, "bought", view.to)
  expect split.shortfall == 0
}

test "a seed gives its recorded pair" {
  split = pair_split(shop(), [], 3, 7)
  expect split.test == [Link("bo", "viewed", "tea"), Link("bo", "bought", "tea")]
  expect split.shortfall == 1
}

test "a link is hidden along with its reverse, though no mirror is declared" (seed: Int) {
  split = pair_split(triangle("follows", "follows"), [], 2, seed)
  [one, other] = split.test else panic("one pair can be spared")
  expect other == Link(one.to, "follows", one.from) and split.shortfall == 0
}

test "a misspelled mirror leaks nothing, and is still reported" (seed: Int) {
  split = pair_split(triangle("manages", "reports to"), [Mirror("manages", "reports_to")], 2, seed)
  [one, other] = split.test else panic("one pair can be spared")
  expect one.relation == "manages" and other == Link(one.to, "reports to", one.from)
  expect split.shortfall == 0 and split.unmatched_relations == ["reports_to"]
}

test "a member's links to themselves are one pair" (seed: Int) {
  links = [Link("ann", "likes", "ann"), Link("ann", "knows", "bo"), Link("ann", "cites", "ann")]
  expect pair_split(links, [], 2, seed)
    == LinkSplit { train: [links[1]], test: [links[0], links[2]], shortfall: 0 }
  expect pair_split(links, [], 1, seed) == LinkSplit { train: links, test: [], shortfall: 1 }
}

test "the target counts each link of a pair" (seed: Int) {
  split = pair_split(uneven_pairs().flat_map(pair => pair), [], 3, seed)
  expect uneven_pairs().has(split.test) and split.shortfall == 0
}

// Only the first link's pair fits in the target, and the forest may protect it.
fn shortfall_when_one_pair_fits(seed: Int) -> Size {
  links = ring_of_three("knows") + [Link("bo", "likes", "cy"), Link("cy", "likes", "ann")]
  split = pair_split(links, [], 1, seed)
  expect (split.test == links[..1] and split.shortfall == 0)
    or (split.test.is_empty() and split.shortfall == 1)
  split.shortfall
}

test "the only pair that fits is hidden, or else nothing is" (seed: Int) {
  _ = shortfall_when_one_pair_fits(seed)
}

test "some seeds protect the only pair that fits, and others hide it" {
  shortfalls = List.filled_by(300, seed => shortfall_when_one_pair_fits(seed))
  expect shortfalls.has(0) and shortfalls.has(1)
}

test "a pair with many different links is hidden as often as the others" {
  links = uneven_pairs().flat_map(pair => pair)
  picks = List.filled_by(3_000, seed => pair_split(links, [], 3, seed).test)

  // That's 1,000 times each, give or take 26.
  for pair in uneven_pairs() { expect 900 <= picks.count(pick => pick == pair) <= 1_100 }
}

test "with no target or no links, nothing is hidden" (seed: Int) {
  expect pair_split(shop(), [], 0, seed) == LinkSplit { train: shop(), test: [], shortfall: 0 }
  expect pair_split([], [], 3, seed) == LinkSplit { train: [], test: [], shortfall: 3 }
}

test "without the option, the rest of a hidden link's pair stays in training" (seed: Int) {
  var rng = random.new(seed), other_rng = random.new(seed)
  split = holdout.hide_links(shop(), [], 1, edit rng)
  [hidden] = split.test else panic("one link is hidden")
  expect split.train.count(link => model.pair_of(link) == model.pair_of(hidden)) == 1
  expect split == holdout.hide_links(shop(), [], 1, edit other_rng, whole_pairs: false)
}

test "a minimum counts each link of a pair, whether it goes or stays" (seed: Int) {
  // Everyone has four links, in two pairs.
  expect pair_split(shop(), [], 8, seed, Minimum { links: 2 }).test.size == 2
  expect pair_split(shop(), [], 8, seed, Minimum { links: 3 }).test.size == 0
}

test "the duplicates and mirrors in a pair don't count toward a minimum" (seed: Int) {
  links = triangle("manages", "reports to") + triangle("manages", "reports to")
  mirrors = [Mirror("manages", "reports to")]
  expect pair_split(links, [], 12, seed, Minimum { links: 2 }).test.size == 4
  expect pair_split(links, mirrors, 12, seed, Minimum { links: 2 }).test.size == 0
  expect pair_split(links, mirrors, 12, seed, Minimum { links: 1 }).test.size == 4
}

test "a member whose only pair is with themselves keeps it, unless the minimum is 0" (seed: Int) {
  links = [Link("ann", "likes", "ann"), Link("ann", "helps", "ann")]
  expect pair_split(links, [], 2, seed).train == links
  expect pair_split(links, [], 2, seed, no_minimum).test == links
}

test "a pair with many links is tried as early as a pair with one" {
  // The first triangle's sides have three links each, and the second's have one. Each can spare a
  // side, and whichever is tried first leaves no room for the other.
  links = uneven_pairs().flat_map(pair => pair) + model.clique(3)
  sizes = List.filled_by(1_000, seed => pair_split(links, [], 3, seed).test.size)
  expect 435 <= sizes.count(size => size == 1) <= 565 and sizes.all(size => size is 1 | 3)
}

test "only two plain shuffles of the pairs decide which are hidden" (
  drawn: List<model.DrawnLink>,
  declared: List<model.DrawnMirror>,
  usual: Few,
  seed: Int,
) {
  links = model.links_from(drawn)
  mirrors = model.mirrors_from(declared.first_items(3))
  target = links.size / each(1, 4)  // The order matters most when only some pairs can go.
  var rng = random.new(seed), model_rng = random.new(seed)
  minimum = Minimum { links: usual }
  split = holdout.hide_links(links, mirrors, target, edit rng, minimum, whole_pairs: true)
  expect split.train == model.training_pairs(links, mirrors, target, usual, edit model_rng)
  expect rng.next() == model_rng.next()
}
