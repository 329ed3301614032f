import holdout { Link, MemberSplit }
import random
import ../model
import ./helpers { member_split, ring_of_three }

test "hiding two of five members who all know each other" {
  split = member_split(model.clique(5), 2, each(0..10))
  expect (split.train.size, split.one_new.size, split.both_new.size) == (3, 6, 1)
  expect split.newcomers.size == 2 and split.stranded.is_empty() and split.shortfall == 0
}

test "asking for more members than there are hides them all, and reports the rest" {
  split = member_split(model.clique(3), 1 << 56, 1)
  expect split.both_new == model.clique(3) and split.shortfall == (1 << 56) - 3
  expect member_split([], 2, 1).shortfall == 2
}

test "hiding nobody leaves every link in training" (seed: Int) {
  links = ring_of_three("knows")
  untouched = MemberSplit {
    train: links,
    one_new: [],
    both_new: [],
    newcomers: Set(),
    stranded: Set(),
    shortfall: 0,
  }

  expect member_split(links, 0, seed) == untouched
  expect holdout.hide_named_members(links, Set()) == untouched
}

test "a member with many links is hidden no more often than the others" {
  star = List.filled_by(4, n => Link("hub", "knows", "m{n}"))
  var times_hidden = Map<Text, Int>()
  for seed in 0..2_000 {
    for member in member_split(star, 1, seed).newcomers { times_hidden.increment(member) }
  }

  // That's 400 times each, give or take 18.
  for member in model.members_of(star) { expect 330 <= times_hidden[member] <= 470 }
}

test "repeated splits from one generator hide each pair of members equally often" {
  links = model.clique(5)
  var rng = random.new(7), times_hidden = Map<List<Text>, Int>()
  for _ in 0..2_000 {
    times_hidden.increment(holdout.hide_members(links, 2, edit rng).newcomers.keys().sorted())
  }

  // There are ten pairs, so that's 200 times each, give or take 13.
  expect times_hidden.size == 10
  for _, times in times_hidden { expect 145 <= times <= 255 }
}

test "a split of any network keeps the rules" (
  drawn: List<model.DrawnLink>,
  declared: List<model.DrawnMirror>,
  target: u8,
  seed: Int,
) {
  links = model.links_from(drawn)
  members = model.members_of(links)
  split = member_split(links, target, seed)
  parts: List<List<Link>> = [split.train, split.one_new, split.both_new]
  model.expect_shared_out(links, model.mirrors_from(declared), parts)
  for new_ends, part in parts {
    for link in part {
      expect [link.from, link.to].count(end => split.newcomers.has(end)) == new_ends
    }
  }

  expect members.has_all(split.newcomers) and split.newcomers.size == min(target, members.size)
  expect split.newcomers.size + split.shortfall == target
  expect split.stranded == members.filter(member => {
    not split.newcomers.has(member) and model.degree(member, split.train, []) == 0
  })

  expect split == member_split(links, target, seed)
}

test "named members' links are sorted, and whoever only knew them is stranded" {
  links = [
    Link("ann", "knows", "bo"),
    Link("bo", "knows", "cy"),
    Link("cy", "knows", "di"),
    Link("di", "knows", "di"),
    Link("di", "knows", "ed"),
  ]

  expect holdout.hide_named_members(links, Set.of(["cy", "di", "nobody"])) == MemberSplit {
    train: [links[0]],
    one_new: [links[1], links[4]],
    both_new: [links[2], links[3]],
    newcomers: Set.of(["cy", "di"]),
    stranded: Set.of(["ed"]),
    shortfall: 1,
  }
}

test "naming a random split's newcomers gives the same split" (
  drawn: List<model.DrawnLink>,
  target: u8,
  seed: Int,
) {
  links = model.links_from(drawn)
  split = member_split(links, target, seed)
  expect holdout.hide_named_members(links, split.newcomers) == MemberSplit { ..split, shortfall: 0 }
}
