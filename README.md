# holdout
Splits a network's links into a part to train on and a part to test predictions against. A careless
split strands members, or leaves the reverse of a hidden link in plain view. This one protects a
random spanning forest, and hides each link along with its duplicates and mirrors. It can also hide
all the links between two members together, a few links of each member, to score a recommender user
by user, or whole members, to test predictions about newcomers.

A link is a member, a relation and a member, such as `Link("ann", "bought", "tea")`. **One name is
one member, at either end of any link.** So if your users and your items are both numbered from 0,
user 7 and item 7 are taken as the same member. A split can then leave an item with no sale, and
nothing is reported. Keep the kinds apart by giving each a prefix, as in
`Link("u{user}", "bought", "i{item}")`, and use those names for minimums and newcomers too.

Add the package to your program with `stet add PATH/TO/THIS/FOLDER graphs/holdout`, and then:

```stet
import graphs/holdout { Link, Mirror }
import random

fn main() {
  links = [
    Link("ann", "friend of", "bo"),
    Link("bo", "friend of", "ann"),
    Link("bo", "friend of", "cy"),
    Link("cy", "friend of", "bo"),
    Link("ann", "parent of", "cy"),
    Link("cy", "child of", "ann"),
  ]

  mirrors = [Mirror.symmetric("friend of"), Mirror("parent of", "child of")]
  var rng = random.new(7)

  split = holdout.hide_links(links, mirrors, 4, edit rng)
  Console.print("train {split.train.size}, test {split.test.size}, short by {split.shortfall}")
  Console.print("exposed {split.exposed.size}")
  for name in split.unmatched_relations {
    Console.print("check the mirrors: no link has the relation \"{name}\"")
  }

  cold = holdout.hide_members(links, 2, edit rng)
  Console.print("one end new {cold.one_new.size}, both {cold.both_new.size}")
  Console.print("stranded {cold.stranded.size}")
}
```
```text
train 4, test 2, short by 2
exposed 0
one end new 4, both 2
stranded 1
```
A triangle can spare only one side, so that split falls short. Its mirrors all match, but "child_of"
in place of "child of" would be reported. demo/main.stet is a longer program, which scores a tiny
recommender.

## Hiding links
`hide_links(links, mirrors, target, edit rng, minimum, whole_pairs)` returns `train`, `test`,
`shortfall`, `exposed`, `unmatched_relations` and `unmatched_members`.
- `Mirror("parent of", "child of")` says that "a parent of b" and "b child of a" are one fact.
  Declare `Mirror.symmetric` for a relation without a direction, or its reverse can stay in
  training. You can declare up to `max_mirrors`, which is 2^30.
- Check `unmatched_relations`, since a misspelled mirror leaves reverses in training too. It lists
  each name in your mirrors that none of the links passed in has as its relation. Such a name isn't
  refused, because one list of mirrors may serve many networks, a chain may run through it, or an
  earlier split may have taken its last link. The report can't show a mirror that you never
  declared, or a wrong name that some link happens to have, so an empty one doesn't rule out a leak.
- Check `exposed`. It lists each test link whose two members still have a link between them in
  training, whatever its relation or direction, in the order of `test` and with its duplicates. A
  link to oneself is exposed if that member has another such link in training. The package can't
  know whether one link gives another away, so that's for you to judge. A view may give away a
  purchase, and a mirror that's missing or written the wrong way round leaves a link's twin behind.
- `target` counts links as you listed them, with their duplicates and mirrors. A link whose copies
  would fill much of the target is hidden less often than others, and never if they'd pass it.
- `minimum` is how many links each member keeps, not counting duplicates and mirrors. It's 1 unless
  you pass one, such as `holdout.Minimum { links: 2, by_member: Map.of_pairs([("ann", 5)]) }`.
- If you name members there, check `unmatched_members`, since a minimum for "Ann" does nothing for
  "ann". It lists each of those names that's at neither end of any link passed in, once, in the
  order that you gave them. Such a name isn't refused.
- Check `shortfall`. It doesn't mean that no split could reach the target. The forest is chosen
  first, without regard to minimums or copies, and the other links are tried once each. With a
  minimum above 1, the forest can hold many links that could have gone, and on a large network other
  random numbers help only a little.

## Hiding whole pairs
Pass `whole_pairs: true` to `hide_links` when two members can have several kinds of link, and one
gives another away. "ann viewed tea" and "ann bought tea" are different facts, so they aren't
mirrors, but a model that guesses one from the other scores well and has learned nothing. Leave it
off if that guess is what you want to test, as in which views become purchases.

```stet
import graphs/holdout { Link }
import random

fn main() {
  var links = List<Link>()
  for user in ["ann", "bo"] {
    for item in ["tea", "jam"] {
      links.push(Link(user, "viewed", item))
      links.push(Link(user, "bought", item))
    }
  }

  var rng = random.new(7)
  split = holdout.hide_links(links, [], 3, edit rng, whole_pairs: true)
  for link in split.test { Console.print("{link.from} {link.relation} {link.to}") }
  Console.print("short by {split.shortfall}")
}
```
```text
bo viewed tea
bo bought tea
short by 1
```
- A *pair* is all the links between the same two members, whatever their relation and whichever way
  they point. No mirror has to be declared for that. A member's links to themselves are one pair.
- No test link is exposed.
- `target` and `shortfall` still count links as you listed them.
- `minimum` still counts links too, so a pair stays unless both its ends can spare all of it. Go on
  declaring your mirrors, or a link and its reverse count as two toward a minimum.
- Each pair gets one turn at random, however many links it has. But a pair with many links is less
  likely to fit in what's left of the target, or to leave its ends their minimum.
- If you split `train` again for validation, pass the option again. The split per owner doesn't have
  it, and the splits by member never part a pair.

## Hiding a few links of each member
`hide_links_per_owner(links, mirrors, under_test, quota, edit rng, minimum)` returns `train`,
`test`, `shortfalls`, `exposed`, `unmatched_relations` and `unmatched_members`. This hides one
purchase of each user, and then another from that training part for validation:

```stet
import graphs/holdout { Link }
import random

fn main() {
  var links = List<Link>()
  for item in ["tea", "jam", "ham", "pie"] {
    links.push(Link(item, "tagged", "food"))
    for user in ["ann", "bo", "cy"] { links.push(Link(user, "bought", item)) }
  }

  links.push(Link("di", "bought", "tea"))
  links.push(Link("di", "bought", "jam"))
  var rng = random.new(7)

  final = holdout.hide_links_per_owner(links, [], ["bought"], 1, edit rng)
  tuning = holdout.hide_links_per_owner(final.train, [], ["bought"], 1, edit rng)
  show("test", final)
  show("validation", tuning)
  Console.print("{tuning.train.size} of {links.size} links are left to train on")
}

fn show(part: Str, split: holdout.OwnerSplit) {
  Console.print("{part}: {split.test.map(link => "{link.from}'s {link.to}").join(", ")}")
  for user, shortfall in split.shortfalls { Console.print("  {user} is short by {shortfall}") }
  for link in split.exposed { Console.print("  {link.from}'s {link.to} is exposed") }
  for name in split.unmatched_relations { Console.print("  no link has the relation \"{name}\"") }
}
```
```text
test: bo's jam, cy's ham, ann's pie, di's tea
validation: cy's tea, ann's jam, bo's ham
  di is short by 1
11 of 18 links are left to train on
```
- A member *owns* a link that says "that member, a relation under test, someone", as written or
  through any chain of mirrors. If "bought" is under test and mirrors "bought by", ann owns "tea
  bought by ann". Both ends own a link of a symmetric relation under test.
- A link that nobody owns, like the tags here, is a *side link*. It stays in training, and the
  forest takes all the side links that it can before any owned link.
- `quota` counts a link with its duplicates and mirrors as one. A link uses the quota of each of its
  owners, and is hidden only if they all have room.
- `minimum` is given as for `hide_links`, and holds at both ends of a link, owner or not. But side
  links don't count toward it, so an item with eight tags and one sale keeps that sale unless its
  minimum is 0.
- A link's owners also keep their minimum of links that they own. So with a minimum of 1, a member
  keeps their last "follows" link, however many followers they have.
- Check `shortfalls`, which maps each owner who fell short to how far, in the order that members
  first appear in your links. It includes those who never had enough links. It leaves out anyone who
  owns none of the links passed in, even if an earlier split took their last. As with `hide_links`,
  another forest or order might have done better.
- Check `unmatched_relations`. After the mirrors' names, it lists the relations under test that no
  link has. A misspelled one has no owners, so `shortfalls` won't show it.
- Check `unmatched_members` and `exposed`, as for `hide_links`. Side links stay in training, so a
  hidden purchase's view always does.

### Without exposed links
Split only the purchases, and then add to training the other links whose two members have no test
link:

```stet
import graphs/holdout { Link }
import random

fn main() {
  var links = List<Link>()
  for user in ["ann", "bo", "cy"] {
    for item in ["tea", "jam", "ham"] {
      links.push(Link(user, "viewed", item))
      links.push(Link(user, "bought", item))
    }
  }

  purchases = links.filter(link => link.relation == "bought")
  others = links.filter(link => link.relation != "bought")
  var rng = random.new(7)

  split = holdout.hide_links_per_owner(purchases, [], ["bought"], 1, edit rng)
  tested = Set.of(split.test.map(pair_of))
  train = split.train + others.filter(link => not tested.has(pair_of(link)))

  for hidden in split.test {
    left = train.count(link => pair_of(link) == pair_of(hidden))
    Console.print("{hidden.from} bought {hidden.to}: {left} links between them in training")
  }

  Console.print("{train.size} of {links.size} links are left to train on")
}

// A link's two members, whichever way it points.
fn pair_of(link: Link) -> (Text, Text) {
  if link.from < link.to { (link.from, link.to) } else { (link.to, link.from) }
}
```
```text
ann bought ham: 0 links between them in training
bo bought ham: 0 links between them in training
cy bought tea: 0 links between them in training
12 of 18 links are left to train on
```
The views of the hidden purchases are in neither part. The forest is now made of purchases alone, so
more owners may fall short. And `exposed` only covers the links that you passed in, so it still
shows a leak among those, but none that you add afterward.

## Hiding members
`hide_members(links, target, edit rng)` picks members at random, and
`hide_named_members(links, Set.of(["ann", "bo"]))` hides those that you name. What's left may be
disconnected, and no minimum is kept.

| Field | What it has |
|-|-|
| `train` | The links with no hidden end |
| `one_new`, `both_new` | The links with one hidden end, and with two |
| `newcomers` | The members who were hidden |
| `stranded` | The others whose links all lead to newcomers, so training never sees them either |
| `shortfall` | How many of the members that you asked for weren't there to hide |

A link in `one_new` may lead to a stranded member, and then training has seen neither of its ends.

To hide both, or to make a validation set, call `hide_links` on an earlier split's `train`. Equal
links always share a part. So to sort your own rows, with their weights or dates, build
`hidden = Set.of(split.test)` once, and ask `hidden.has(link)` for each row. A million links take
about half a second, or a second if few of them share members.

## What's proved
These hold for every input, given the claims of Stet's own libraries. terms.stet defines the words
that the claims use. A link's *copies* are its duplicates, and its mirrors by any chain of those
that you declared.
- Every call ends without a panic, unless it fails a check at run time (below), runs out of memory
  or passes a Map's 2^32 - 1 entries. It reads nothing but its arguments.
- `Link(…)`, `Mirror(…)` and `Mirror.symmetric` keep names as you give them, even empty ones, and
  names are compared byte for byte.
- The parts together are exactly the links that you passed in, and each keeps their order.
- When links are hidden, up to a target (with or without `whole_pairs`) or per owner:
  - No test link has a copy in training.
  - Members who were connected are still connected in training, if you ignore which way links point.
    So anyone who had a link to someone else still appears there, whatever their minimum. A path
    that follows the links' direction may be lost.
  - A member who loses a link has at least their minimum of links in `train`, counting a link and
    all its copies as one. That counts links and not neighbors, and they needn't have the relation
    that was lost. In a split per owner, side links don't count.
  - `exposed` has just the test links whose two members have a link between them in `train`, in the
    order of `test` and with their duplicates.
  - `unmatched_relations` has every name that's in a mirror or under test and that no link has as
    its relation, and no other. Each comes once, where it's first given: the mirrors come first,
    each with its relation before its inverse. So the seed, the target, the quota and the minimum
    make no difference to it.
  - `unmatched_members` has every name in the minimum's `by_member` that's at neither end of any
    link, and no other. Each comes once, in that Map's order.
- With a target:
  - The size of `test` and the shortfall add up to the target, which is never passed.
  - With `whole_pairs`, no two members have a link between them in `test` and another in `train`,
    and `exposed` is empty.
  - If it falls short, the *spare* links form no cycle, counting a link and its copies as one. A
    training link is spare if it fits in the shortfall with its copies, and both its ends would keep
    their minimum without them. With `whole_pairs`, the same goes for pairs.
- Per owner:
  - No side link is hidden, and nobody owns more of the test links than the quota, counting a link
    and all its copies as one.
  - An owner who loses a link that they own has at least their minimum of links that they own in
    `train`, counted in the same way.
  - `shortfalls` has just the owners who got fewer than the quota, each with how many fewer, in the
    order that members first appear.
  - No spare link is on a cycle made of just spare links and side links. Here a training link is
    spare if it has an owner, all its owners fell short and own more than their minimum, and both
    its ends would keep their minimum without it.
- The two rules on spare links don't make a shortfall the least possible. Another forest or order
  may do better.
- When members are hidden:
  - No newcomer appears in training, and each link's part is set by how many of its ends are new.
  - `stranded` has just the other members who appear nowhere in training.
  - The newcomers and the shortfall add up to what you asked for. A random split falls short only if
    everyone is hidden. A named one hides each of your names that's in some link, and nobody else.

## What's checked at run time
`hide_links` and `hide_links_per_owner` panic if they're given more than `max_mirrors` mirrors. A
target, a quota or a minimum is a `Size`, so passing a negative one panics too.

## What's only tested
- Which links are hidden. It matches a plain model that shuffles the distinct links once for the
  forest, and again for the order to try them in. So copies change neither a link's chance of being
  in the forest nor how early it's tried, and a small target doesn't favor links on short cycles.
  A split per owner has such a model too. There a link's place and its copies don't change how often
  it's hidden, and two owners who compete for an item's last spare link each get it half the time.
- Which whole pairs are hidden. That model shuffles the pairs, so a pair with many links is no more
  often in the forest, and is tried no earlier, than a pair with one.
- `whole_pairs` is off unless you ask for it, and without it a seed gives the split that it gave
  before there was such an option. That's checked by the model, and by three recorded splits.
- If no owner is an end of a link that only its other end owns, as in a shop, a split per owner is
  the one that its seed has always given. That's checked by its model, and by three recorded splits.
- The reports change no split. Those models take no account of them, and give the same parts and
  leave the generator in the same state.
- `hide_members` picks each member as often as another, however many links they have, and any two
  members together as often as any other two.
- A seed repeats its split, the next call with the same generator draws afresh, and the usual
  minimum is 1.
- Splits of a million links, and with a million mirrors, finish with the right counts, and those
  with a million mirrors give the right report. That includes a split per owner in which one member
  owns every link, and 10,000 relations are under test, and one of whole pairs in which all the
  links are in three pairs.
- Adding the package warns of no unproved guard, and the examples above print what they show.
- A program that adds the package can prove its own claims from the proved rules, and be released.
  To rely on a rule, claim it on your own function that makes the split, as the programs in
  tests/callers/ do. They cover all four splits, but not the rules about copies, owners, minimums or
  spare links, since a caller can't name the words of terms.stet.

## Working on the package
A change has to pass `stet prove --thorough` and `stet test --thorough --scripts`. NOTES.md has the
rules that it must keep.
- The four calls and their claims are in the three hiding_*.stet files. The two that hide links
  share minimum.stet, meanings.stet, network.stet, forest.stet and outcome.stet.
- terms.stet defines the words that the claims use, and proofs/ has the lemmas.
- tests/ has the tests of the public calls, which compare them with the plain code in model.tests.
- test/ has scripts, which time large splits and add the package to new programs. It's apart from
  tests/ because Stet looks for scripts under just that name, and runs them only with `--scripts`.
