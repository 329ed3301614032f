import holdout { Link, Minimum, Mirror, OwnerSplit }
import random
import ../model
import ./helpers { Few, minimum_from, no_minimum, owner_split, ring_of_three }

// The shortfalls as a list, since `==` ignores a Map's order.
fn short(split: OwnerSplit) -> List<Text> {
  split.shortfalls.map((owner, shortfall) => "{owner} by {shortfall}")
}

// A link from each of the words in `starts` to each of those in `ends`.
fn between(starts: Str, relation: Str, ends: Str) -> List<Link> {
  starts.words().list().flat_map(from => ends.words().map(to => Link(from, relation, to)))
}

test "tags hold the items together, so each buyer can spare a purchase" (seed: Int) {
  links = between("ann bo cy", "bought", "tea jam") + between("tea jam", "tagged", "food")
  split = owner_split(links, [], ["bought"], 1, seed, no_minimum)
  expect split.test.map(link => link.from) == ["ann", "bo", "cy"] and short(split) == []
}

test "without side links, the forest leaves a buyer short" (seed: Int) {
  split = owner_split(between("ann bo", "bought", "tea jam"), [], ["bought"], 1, seed, no_minimum)
  [hidden] = split.test else panic("a square can spare one side")
  expect short(split) == [if hidden.from == "ann" { "bo by 1" } else { "ann by 1" }]
}

test "owners who fall short come in the order that they first appear" (seed: Int) {
  links = between("bo", "bought", "jam") + between("ann", "bought", "jam tea")
  split = owner_split(links, [], ["bought"], 2, seed, no_minimum)
  expect split.train == links and short(split) == ["bo by 2", "ann by 2"]
}

test "a side link counts as a first appearance, with its start before its end" (seed: Int) {
  links = between("cy", "knows", "bo")
    + ["ann", "bo", "cy"].map(name => Link(name, "bought", "{name}'s hat"))
  expect short(owner_split(links, [], ["bought"], 1, seed, no_minimum))
    == ["cy by 1", "bo by 1", "ann by 1"]
}

// Ann has bought two things, and one of those purchases is written three times.
fn mirrored_purchases() -> List<Link> {
  between("ann", "bought", "tea tea")
    + between("tea jam", "bought by", "ann")
    + between("ann tea jam", "from", "york")
}

test "a link and its copies count as one toward a quota" (seed: Int) {
  links = mirrored_purchases()
  mirrors = [Mirror("bought", "bought by")]
  one = owner_split(links, mirrors, ["bought"], 1, seed, no_minimum)
  expect (one.test == links[..3] or one.test == links[3..4]) and short(one) == []

  three = owner_split(links, mirrors, ["bought"], 3, seed, no_minimum)
  expect three.test == links[..4] and short(three) == ["ann by 1"]
}

test "side links don't count toward the usual minimum of 1" (seed: Int) {
  var rng = random.new(seed)
  mirrors = [Mirror("bought", "bought by")]
  split = holdout.hide_links_per_owner(mirrored_purchases(), mirrors, ["bought"], 1, edit rng)
  expect split.test.is_empty() and short(split) == ["ann by 1"]
}

test "a link with two owners needs room in both quotas" (seed: Int) {
  friends = between("ann bo cy", "friend of", "ann bo cy").filter(link => link.from != link.to)
  links = friends + between("ann bo cy", "from", "york")
  mirrors = [Mirror.symmetric("friend of")]
  split = owner_split(links, mirrors, ["friend of"], 1, seed, no_minimum)
  [one, other] = split.test else panic("one friendship fills two of the three quotas")
  expect other == Link(one.to, "friend of", one.from)
  third = ["ann", "bo", "cy"].filter(name => name != one.from and name != one.to)
  expect short(split) == ["{third[0]} by 1"]

  two = owner_split(links, mirrors, ["friend of"], 2, seed, no_minimum)
  expect two.test == friends and short(two) == []
}

// Ann and bo compete for tea's one spare sale. Hers is listed first, and ten times.
fn ann_gets_the_spare_sale(seed: Int) -> Bool {
  anns = List.filled(10, Link("ann", "bought", "tea"))
  bos = between("bo", "bought", "tea")
  minimum = Minimum { links: 0, by_member: Map.of_pairs([("tea", 1)]) }
  links = anns + bos + between("ann bo tea", "from", "york")
  split = owner_split(links, [], ["bought"], 1, seed, minimum)
  expect (split.test == anns and short(split) == ["bo by 1"])
    or (split.test == bos and short(split) == ["ann by 1"])
  split.test == anns
}

test "just one of two owners gets an item's last spare link" (seed: Int) {
  _ = ann_gets_the_spare_sale(seed)
}

test "each of them gets it half the time" {
  // That's 1,000 times, give or take 22.
  expect 910 <= List.filled_by(2_000, seed => Int(ann_gets_the_spare_sale(seed))).sum() <= 1_090
}

test "a relation under test that no link has is reported, and still gives an owner" (seed: Int) {
  links = between("ann", "bought", "tea")
  mirrors = [Mirror("bought", "bought by")]
  split = owner_split(links, mirrors, ["Bought", "bought by", "Bought"], 1, seed, no_minimum)
  expect split.test.is_empty() and short(split) == ["tea by 1"]
  expect split.unmatched_relations == ["bought by", "Bought"]

  expect owner_split(links, mirrors, [], 1, seed, no_minimum)
    == OwnerSplit { train: links, test: [], shortfalls: Map(), unmatched_relations: ["bought by"] }
}

test "a link from a member to themselves counts once" (seed: Int) {
  links = [Link("ann", "likes", "ann"), Link("ann", "knows", "bo")]
  two = owner_split(links, [Mirror.symmetric("likes")], ["likes"], 2, seed, no_minimum)
  expect two.test == links[..1] and short(two) == ["ann by 1"]

  zero = owner_split(links, [Mirror.symmetric("likes")], ["likes"], 0, seed, no_minimum)
  expect zero.test.is_empty() and short(zero) == []
}

test "losing a link that you don't own uses none of your quota" (seed: Int) {
  follows = ring_of_three("follows")
  links = follows + between("ann bo cy", "from", "york")
  split = owner_split(links, [], ["follows"], 1, seed, no_minimum)
  expect split.test == follows and short(split) == []
}

test "having a follower doesn't let a member lose their only follow" (seed: Int) {
  ring = ring_of_three("follows")
  split = owner_split(ring, [], ["follows"], 1, seed)
  expect split.test.is_empty() and short(split) == ["ann by 1", "bo by 1", "cy by 1"]

  free = owner_split(ring, [], ["follows"], 1, seed, no_minimum)
  [hidden] = free.test else panic("a ring can spare one link")
  others = ["ann", "bo", "cy"].filter(name => name != hidden.from)
  expect short(free) == others.map(name => "{name} by 1")
}

test "each owner keeps their own minimum of follows, with duplicates counted once" (seed: Int) {
  cys = between("cy", "follows", "ann ann")
  links = between("ann", "follows", "bo cy")
    + between("bo", "follows", "ann cy")
    + cys
    + between("ann bo cy", "from", "york")
  split = owner_split(links, [], ["follows"], 2, seed)
  expect split.test.map(link => "{link.from} {link.relation}") == ["ann follows", "bo follows"]
  expect short(split) == ["ann by 1", "bo by 1", "cy by 2"]

  free =
    owner_split(links, [], ["follows"], 2, seed, Minimum { by_member: Map.of_pairs([("cy", 0)]) })
  expect free.test.map(link => link.from) == ["ann", "bo", "cy", "cy"] and free.test[2..] == cys
  expect short(free) == ["ann by 1", "bo by 1", "cy by 1"]
}

test "a member who can't spare a follow can still lose a follower" (seed: Int) {
  links = between("ann", "follows", "bo cy")
    + between("bo", "follows", "cy")
    + between("ann bo cy", "from", "york")
  minimum = Minimum { by_member: Map.of_pairs([("cy", 2)]) }
  split = owner_split(links, [], ["follows"], 1, seed, minimum)
  expect split.test == [Link("ann", "follows", "bo")] and short(split) == ["bo by 1"]
}

test "a side link exposes each copy of a purchase, whichever way they point" (seed: Int) {
  links = [
    Link("ann", "bought", "tea"),
    Link("ann", "bought", "jam"),
    Link("ham", "bought by", "ann"),
    Link("ann", "bought", "tea"),
    Link("tea", "shown to", "ann"),
    Link("ann", "viewed", "ham"),
    Link("ann", "from", "york"),
    Link("jam", "from", "york"),
  ]

  split = owner_split(links, [Mirror("bought", "bought by")], ["bought"], 3, seed, no_minimum)
  expect split.test == links[..4] and short(split) == []
  expect split.exposed == [links[0], links[2], links[3]]
}

test "once the last purchase is hidden, a second split has no owner to report" (seed: Int) {
  links = between("ann", "bought", "tea") + between("ann tea", "from", "york")
  first = owner_split(links, [], ["bought"], 2, seed, no_minimum)
  expect first.test == links[..1] and short(first) == ["ann by 1"]
  expect first.unmatched_relations.is_empty()

  second = owner_split(first.train, [], ["bought"], 2, seed, no_minimum)
  expect second.test.is_empty() and short(second) == []
  expect second.unmatched_relations == ["bought"]
}

test "the largest quota is reported exactly, and an empty network has no owners" (seed: Int) {
  split = owner_split(between("ann", "likes", "ann"), [], ["likes"], 1 << 56, seed, no_minimum)
  expect split.shortfalls["ann"] == (1 << 56) - 1
  expect owner_split([], [], ["likes"], 1 << 56, seed, no_minimum)
    == OwnerSplit { train: [], test: [], shortfalls: Map(), unmatched_relations: ["likes"] }
}

test "neither a purchase's place nor its copies change its chance" {
  purchases = between("ann", "bought", "tea jam ham pie")
  copies = between("jam", "bought by", "ann ann ann") + between("ann", "bought", "jam jam jam")
  links = purchases + copies + between("tea jam ham pie", "tagged", "food")
  var times_hidden = Map<Link, Int>()
  for seed in 0..2_000 {
    times_hidden.increment(
      owner_split(links, [Mirror("bought", "bought by")], ["bought"], 1, seed, no_minimum).test[0]
    )
  }

  // That's 500 times each, give or take 19.
  for link in purchases { expect 420 <= times_hidden[link] <= 580 }
}

// Users repeat an experiment from its seed, so a new version has to give the same split. A model
// could drift along with the code, and these recorded answers can't. The network has mirrors, side
// links, links with two owners and links to oneself.
test "a seed gives the split that it always has" {
  var links = List<Link>()
  for buyer in ["ann", "bo", "cy", "di"] {
    for item in ["tea", "jam", "ham", "pie"] {
      links.push(Link(buyer, "bought", item))
      links.push(Link(item, "sold to", buyer))
    }

    links.append(between(buyer, "friend of", "ann bo cy di") + between(buyer, "viewed", "tea"))
  }

  recorded: List<List<Int>> = [
    [4, 5, 6, 7, 22, 24, 26, 27, 30, 31, 45, 46, 48],
    [8, 9, 17, 18, 21, 30, 31, 36, 45, 46, 50],
    [0, 1, 8, 17, 18, 22, 36, 37, 49, 50],
  ]

  mirrors = [Mirror("bought", "sold to"), Mirror.symmetric("friend of")]
  for_items: Map<Text, Size> = Map.of_pairs([("tea", 2), ("jam", 2), ("ham", 2), ("pie", 2)])
  minimum = Minimum { links: 6, by_member: for_items }
  for at, positions in recorded {
    split = owner_split(links, mirrors, ["bought", "friend of"], 3, at + 1, minimum)
    expect split.test == positions.map(position => links[position])
  }
}

test "a seed gives its recorded test part, and then its recorded validation part" {
  links = ["tea", "jam", "ham", "pie"].flat_map(item => {
    between(item, "tagged", "food") + between("ann bo cy", "bought", item)
  }) + between("di", "bought", "tea jam")

  var rng = random.new(7)
  final = holdout.hide_links_per_owner(links, [], ["bought"], 1, edit rng)
  expect final.test.map(link => "{link.from} {link.to}")
    == ["bo jam", "cy ham", "ann pie", "di tea"]
  expect short(final) == []

  tuning = holdout.hide_links_per_owner(final.train, [], ["bought"], 1, edit rng)
  expect tuning.test.map(link => "{link.from} {link.to}") == ["cy tea", "ann jam", "bo ham"]
  expect short(tuning) == ["di by 1"] and tuning.train.size == 11
  for split in [final, tuning] {
    expect split.exposed.is_empty() and split.unmatched_relations.is_empty()
  }
}

// A network and the rest of a call's arguments.
data Drawn {
  links: List<model.DrawnLink>,
  mirrors: List<model.DrawnMirror>,
  under_test: List<model.Verb>,
  quota: Few,
  minimum: Few,
  seed: Int,
}

// With more mirrors or more relations under test, there would seldom be a side link.
fn Drawn.network(self) -> (List<Link>, List<Mirror>, List<Text>) {
  mirrors = model.mirrors_from(@mirrors.first_items(each(1, 3)))
  (model.links_from(@links), mirrors, model.relations_from(@under_test.first_items(each(1, 2))))
}

test "a split of any network keeps the rules" (drawn: Drawn, for_ann: Few) {
  (links, mirrors, under_test) = drawn.network()
  minimum = minimum_from(drawn.minimum, for_ann)
  split = owner_split(links, mirrors, under_test, drawn.quota, drawn.seed, minimum)
  model.expect_shared_out(links, mirrors, [split.train, split.test])
  expect model.links_under_test(split.test, mirrors, under_test) == split.test
  expect split.unmatched_relations == model.unmatched_relations(links, mirrors, under_test)
  expect split.exposed == model.exposed(split.test, split.train)

  counted = model.links_under_test(split.train, mirrors, under_test)
  var fell_short = List<Text>()
  for member in Set.of(links.flat_map(link => [link.from, link.to])) {
    expect model.reached(member, split.train) == model.reached(member, links)
    required = if member == "ann" { for_ann } else { drawn.minimum }
    if model.members_of(split.test).has(member) {
      expect model.degree(member, counted, mirrors) >= required
    }

    lost = model.number_owned(member, split.test, mirrors, under_test)
    if lost > 0 {
      expect model.number_owned(member, split.train, mirrors, under_test) >= required
    }

    room = drawn.quota - lost
    expect room >= 0
    if room > 0 and model.number_owned(member, links, mirrors, under_test) > 0 {
      fell_short.push("{member} by {room}")
    }
  }

  expect short(split) == fell_short
}

// The claims allow any choice of links that keeps the rules, however biased it is.
test "only two plain shuffles decide which links are hidden" (drawn: Drawn) {
  (links, mirrors, under_test) = drawn.network()
  Drawn { quota, minimum, seed, .. } = drawn
  var rng = random.new(seed), model_rng = random.new(seed)
  split = holdout.hide_links_per_owner(links, mirrors, under_test, quota, edit rng, Minimum {
    links: minimum,
  })

  expect split.train
    == model.training_per_owner(links, mirrors, under_test, quota, minimum, edit model_rng)
  expect rng.next() == model_rng.next()  // So the caller's next split reuses no numbers.
}

test "a seed repeats its split, even if each relation is named twice" (drawn: Drawn) {
  (links, mirrors, under_test) = drawn.network()
  expect owner_split(links, mirrors, under_test + under_test, drawn.quota, drawn.seed, no_minimum)
    == owner_split(links, mirrors, under_test, drawn.quota, drawn.seed, no_minimum)
}
