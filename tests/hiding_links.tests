import holdout { Link, Minimum, Mirror }
import random
import ../model
import ./helpers { Few, link_split, minimum_from, no_minimum }

// A triangle of friends, with each friendship written both ways.
fn friends() -> List<Link> {
  [("ann", "bo"), ("bo", "cy"), ("cy", "ann")].flat_map(((a, b)) => [
    Link(a, "friend of", b),
    Link(b, "friend of", a),
  ])
}

test "an empty network falls short by the whole target" {
  expect link_split([], [], 3, 1) == holdout.LinkSplit { train: [], test: [], shortfall: 3 }
}

test "nothing can be hidden from a chain" {
  links = [Link("ann", "knows", "bo"), Link("cy", "knows", "bo"), Link("cy", "knows", "di")]
  expect link_split(links, [], 2, each(0..10)).shortfall == 2
}

test "a hidden link takes its mirror along" {
  split = link_split(friends(), [Mirror.symmetric("friend of")], 6, each(0..10))
  [one, other] = split.test else panic("one friendship can be spared")
  expect one.from == other.to and one.to == other.from and split.shortfall == 4
}

test "links that only a chain of mirrors makes copies are hidden together" {
  chain = List.filled_by(5, n => Mirror("r{n}", "r{n + 1}"))
  copies: List<Link> = [
    Link("ann", "r0", "emma"),
    Link("ann", "r2", "emma"),
    Link("emma", "r5", "ann"),
  ]
  other = Link("emma", "r4", "ann")  // It runs the wrong way to be a copy.
  mirrors = each(chain, chain.reversed())
  hidden = Set.of(List.filled_by(20, seed => link_split(copies + [other], mirrors, 4, seed).test))
  expect hidden.size == 2 and hidden.has(copies) and hidden.has([other])
}

// The claims hold for any limit, so this keeps the one that the README promises.
expect holdout.max_mirrors == 1_073_741_824

test "a link isn't hidden if its mirror would pass the target" {
  split = link_split(friends(), [Mirror.symmetric("friend of")], 1, each(0..10))
  expect split.train == friends() and split.shortfall == 1
}

test "the largest target hides all but a spanning forest" {
  split = link_split(model.clique(6), [], 1 << 56, each(0..10))
  expect split.train.size == 5 and split.shortfall == (1 << 56) - 10
}

test "a seed repeats its split, and the next draw gives another" {
  var rng = random.new(7)
  first = holdout.hide_links(model.clique(8), [], 9, edit rng)
  expect first == link_split(model.clique(8), [], 9, 7) and first.shortfall == 0
  expect first != holdout.hide_links(model.clique(8), [], 9, edit rng)
}

// Users repeat an experiment from its seed, so a new version has to give the same split. A model
// could drift along with the code, and these recorded answers can't.
test "a seed gives the split that it always has" {
  var links = List<Link>()
  for buyer in ["ann", "bo", "cy"] {
    for item in ["tea", "jam", "ham"] {
      links.push(Link(buyer, "viewed", item))
      links.push(Link(buyer, "bought", item))
      links.push(Link(item, "sold to", buyer))
    }
  }

  recorded: List<List<Int>> = [
    [0, 1, 2, 13, 14, 15, 22, 23, 24],
    [1, 2, 4, 5, 13, 14, 16, 17, 18],
    [4, 5, 6, 10, 11, 12, 18, 24],
  ]

  for at, positions in recorded {
    split = link_split(links, [Mirror("bought", "sold to")], 9, at + 1, Minimum { links: 4 })
    expect split.test == positions.map(position => links[position])
  }
}

test "links that are placed alike are hidden equally often, even one with many duplicates" {
  clique = model.clique(5)
  links = clique + List.filled(20, clique[3])
  var times_hidden = Map<Link, Int>()
  for seed in 0..2_000 {
    for link in Set.of(link_split(links, [], links.size, seed).test) {
      times_hidden.increment(link)
    }
  }

  // Six of the ten are hidden each time, which is 1,200 times each, give or take 22.
  for link in clique { expect 1_110 <= times_hidden[link] <= 1_290 }
}

test "a small target doesn't favor links on short cycles" {
  // A triangle and a ring of twelve can each spare one link.
  var links = model.clique(3)
  for n in 0..12 { links.push(Link("r{n}", "rings", "r{(n + 1) % 12}")) }
  picks = List.filled_by(1_000, seed => link_split(links, [], 1, seed).test[0].relation)
  expect 435 <= picks.count(relation => relation == "rings") <= 565
}

test "a link with a mirror is tried as early as one without" {
  // Each triangle can spare one side, and whichever is tried first leaves no room for the other.
  links = friends() + model.clique(3)
  mirrors = [Mirror.symmetric("friend of")]
  picks = List.filled_by(1_000, seed => link_split(links, mirrors, 2, seed).test[0].relation)
  expect 435 <= picks.count(relation => relation == "friend of") <= 565
}

test "duplicates and mirrors don't count toward a minimum" {
  links = friends() + friends()
  split = link_split(links, [Mirror.symmetric("friend of")], 12, each(0..10), Minimum { links: 2 })
  expect split.train == links and split.shortfall == 12
}

test "a member's own minimum takes the place of the usual one" {
  stricter = Minimum { by_member: Map.of_pairs([("m0", 9), ("nobody", 9)]) }
  split = link_split(model.clique(6), [], 15, each(0..10), stricter)
  expect split.test.size > 0 and not model.members_of(split.test).has("m0")
}

test "with minimums, one forest can fall short where another doesn't" {
  // Only the link between m1 and m2 can go, and only if the forest leaves it out.
  minimum = Minimum { by_member: Map.of_pairs([("m0", 2)]) }
  shortfalls =
    List.filled_by(30, seed => link_split(model.clique(3), [], 1, seed, minimum).shortfall)
  expect shortfalls.has(0) and shortfalls.has(1)
}

test "a member who only links to themselves stays in training, unless the minimum is 0" {
  links = [Link("ann", "likes", "ann"), Link("ann", "helps", "ann")]
  expect link_split(links, [], 2, 1).train.size == 1
  expect link_split(links, [], 2, 1, Minimum { links: 2 }).train.size == 2
  expect link_split(links, [], 2, 1, no_minimum).train.size == 0
}

test "a split of any network keeps the rules, with or without whole pairs" (
  drawn: List<model.DrawnLink>,
  declared: List<model.DrawnMirror>,
  target: u8,
  usual: Few,
  for_ann: Few,
  seed: Int,
) {
  links = model.links_from(drawn)
  mirrors = model.mirrors_from(declared.first_items(3))
  whole_pairs = each(false, true)
  var rng = random.new(seed)
  split =
    holdout.hide_links(links, mirrors, target, edit rng, minimum_from(usual, for_ann), whole_pairs)
  model.expect_shared_out(links, mirrors, [split.train, split.test])
  expect split.test.size + split.shortfall == target
  expect split.unmatched_relations == model.unmatched_relations(links, mirrors)
  expect split.exposed == model.exposed(split.test, split.train)
  if whole_pairs {
    expect split.exposed.is_empty()
    for hidden in split.test {
      expect split.train.all(seen => model.pair_of(seen) != model.pair_of(hidden))
    }
  }

  for member in model.members_of(links) {
    expect model.reached(member, split.train) == model.reached(member, links)
    required =
      min(if member == "ann" { for_ann } else { usual }, model.degree(member, links, mirrors))
    expect model.degree(member, split.train, mirrors) >= required
  }
}

test "it only falls short when each link that's left is needed or too big" (
  drawn: List<model.DrawnLink>,
  declared: List<model.DrawnMirror>,
  target: u8,
  usual: Few,
  for_ann: Few,
  seed: Int,
) {
  links = model.links_from(drawn)
  mirrors = model.mirrors_from(declared.first_items(3))
  split = link_split(links, mirrors, target, seed, minimum_from(usual, for_ann))

  can_spare = model.members_of(links).filter(member => {
    model.degree(member, split.train, mirrors) > if member == "ann" { for_ann } else { usual }
  })

  // Links that fit, and that both ends can spare, must be in the forest, so they form no cycle.
  left = model.distinct(split.train, mirrors).filter(link => {
    copies = model.spellings(link, mirrors)
    fits = links.count(other => copies.has(other)) <= split.shortfall
    fits and can_spare.has(link.from) and can_spare.has(link.to)
  })

  for at, link in left { expect not model.reached(link.from, left[..at]).has(link.to) }
}

// The claims allow any choice of links that keeps the rules, however biased it is.
test "only two plain shuffles decide which links are hidden" (
  drawn: List<model.DrawnLink>,
  declared: List<model.DrawnMirror>,
  usual: Few,
  seed: Int,
) {
  links = model.links_from(drawn)
  mirrors = model.mirrors_from(declared.first_items(3))
  target = links.size / each(1, 4)  // The order matters most when only some links can go.
  var rng = random.new(seed), model_rng = random.new(seed)
  split = holdout.hide_links(links, mirrors, target, edit rng, Minimum { links: usual })
  expect split.train == model.training_links(links, mirrors, target, usual, edit model_rng)
  expect rng.next() == model_rng.next()  // So the caller's next split reuses no numbers.
}
