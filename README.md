# holdout
To score a recommender, you hide some of a network's links and see whether it predicts them. This
package splits the links into a part to train on and a part to test against. A careless split
strands members, or leaves the reverse of a hidden link in plain view. This one hides each link
along with the reverses that you declare, and protects a random *forest*, which is just enough links
to keep members connected.

## Hide some links
Add the package to your program with `stet add PATH/TO/THIS/FOLDER graphs/holdout`. Then put this in
src/main.stet, and run it with `stet run`.

```stet
import graphs/holdout { Link, Mirror }
import random

fn main() {
  links = [
    Link("ann", "friend of", "bo"),
    Link("bo", "friend of", "ann"),
    Link("bo", "friend of", "cy"),
    Link("cy", "friend of", "bo"),
    Link("ann", "parent of", "cy"),
    Link("cy", "child of", "ann"),
  ]

  mirrors = [Mirror.symmetric("friend of"), Mirror("parent of", "child of")]
  var rng = random.new(7)

  split = holdout.hide_links(links, mirrors, 4, edit rng)
  for link in split.test { Console.print("hidden: {link.from} {link.relation} {link.to}") }
  Console.print("{split.train.size} links are left, and the split is short by {split.shortfall}")
}
```
```text
hidden: ann parent of cy
hidden: cy child of ann
4 links are left, and the split is short by 2
```
It asks for four links and gets two, because a triangle can spare only one side.

A `Link` is a member, a relation and a member. `Mirror("parent of", "child of")` says that "a parent
of b" and "b child of a" are one fact. Declare `Mirror.symmetric` for a relation without a
direction, or its reverse can stay in training. A link's *copies* are its duplicates, and its
mirrors by any chain of those that you declared.

## Choose a call
| To test | Call |
|-|-|
| Missing links anywhere | `hide_links(links, mirrors, target, edit rng, minimum, whole_pairs)` |
| Each user's picks | `hide_links_per_owner(links, mirrors, under_test, quota, edit rng, minimum)` |
| Random newcomers | `hide_members(links, target, edit rng)` |
| Newcomers whom you name | `hide_named_members(links, Set.of(["ann", "bo"]))` |

**`hide_links`** hides up to `target` links, counted as you listed them, copies included. It returns
`train` and `test`, and its last two arguments are optional.
- `minimum` is how many links each member keeps, counting a link and its copies as one. It's 1
  unless you pass one, as in `holdout.Minimum { links: 2, by_member: Map.of_pairs([("ann", 5)]) }`.
- Pass `whole_pairs: true` if one link gives another away, as "ann viewed tea" does "ann bought
  tea". A *pair* is all the links between two members, whatever their relation or direction, or all
  of a member's links to themselves. Each pair is then hidden whole or not at all. The target and
  the minimum still count links, so go on declaring your mirrors.

**`hide_links_per_owner`** hides up to `quota` links of each owner, counting a link and its copies
as one, so you can score a recommender user by user. It also returns `train` and `test`.
- `under_test` lists the relations to predict, such as `["bought"]`. A member *owns* a link that
  says "that member, a relation under test, someone", as written or through mirrors. Both ends own a
  link of a symmetric relation under test, and it needs room in both their quotas.
- A link that nobody owns is a *side link*. It stays in training, and the forest takes all the side
  links that it can before any other.
- `minimum` holds at both ends of a link, and side links don't count toward it. So with a minimum of
  1, an item with eight tags keeps its last sale. An owner also keeps their minimum of links that
  they own, so a member keeps their last follow, however many followers they have.

**`hide_members`** and **`hide_named_members`** hide members with all their links. They return those
`newcomers`, and the links with no new end as `train`, with one as `one_new` and with two as
`both_new`. What's left may be disconnected, and no minimum is kept.

To make a validation set, or to hide both members and links, split an earlier split's `train`, and
pass your options again. To sort your own rows, with their weights or dates, build
`hidden = Set.of(split.test)` once, and ask `hidden.has(link)` for each row. A million links take
about half a second, or a second if few of them share members.

## Check the reports
A split never fails for any of these, so you have to look.
- `shortfall` is how many fewer links or members were hidden than you asked for. A split per owner
  has `shortfalls`, which maps each owner who fell short to how far, in the order that members first
  appear, with a link's start before its end. It includes owners who never had enough links. It
  leaves out anyone who owns none, even if an earlier split took their last.
- `exposed` lists each test link whose pair still has a link in training, in the order of `test` and
  with its duplicates. You have to judge whether that's a leak. A view may give away a purchase, and
  a mirror that's missing or written the wrong way round leaves a link's twin behind.
- `unmatched_relations` lists each name in your mirrors, and then in `under_test`, that no link has
  as its relation. Each comes once, where it's first given. A misspelled mirror leaves reverses in
  training, and a misspelled relation under test has no owners to fall short. The list can't show a
  missing mirror, or a wrong name that some link has, so an empty one doesn't rule out a leak.
- `unmatched_members` lists each name in the minimum's `by_member` that's at neither end of any
  link, once, in the order given. A minimum for "Ann" does nothing for "ann".
- `stranded`, in a split that hides members, has the other members whose links all lead to
  newcomers. Training has seen neither end of a link in `one_new` that leads to one of them.

## Warnings
- **One name is one member, at either end of any link.** If your users and items are both numbered
  from 0, user 7 and item 7 are the same member. A split can then leave an item with no sale, and
  nothing is reported. Give each kind a prefix, as in `Link("u{user}", "bought", "i{item}")`, and
  use those names for minimums and newcomers too.
- **The test part leans toward popular items, which flatters a score.** On one shop, guessing the
  best sellers scored 27.0%, against 24.7% with each user's purchase drawn evenly.
- **Side links count as connections,** so the links under test alone can fall apart. That matters if
  your model never reads the side links.
- **One more link can give a very different test part for the same seed.** To compare models over
  time, keep the split itself, and not just its seed.
- **A shortfall doesn't mean that no split could do better.** The forest is chosen first, without
  regard to minimums or copies, and the other links are tried once each. With a minimum above 1, it
  can hold many links that could have gone, and on a large network another seed helps only a little.
- **A link with many copies, or a pair with many links, can be hidden less often,** since it's less
  likely to fit in the target. A large pair is also less likely to leave its ends their minimum.

## Test each user without exposed links
A split per owner has no `whole_pairs`, so a hidden purchase's view stays in training. Split only
the purchases, and then add to training the other links whose two members have no test link:

```stet
import graphs/holdout { Link }
import random

fn main() {
  var links = List<Link>()
  for user in ["ann", "bo", "cy"] {
    for item in ["tea", "jam", "ham"] {
      links.push(Link(user, "viewed", item))
      links.push(Link(user, "bought", item))
    }
  }

  purchases = links.filter(link => link.relation == "bought")
  others = links.filter(link => link.relation != "bought")
  var rng = random.new(7)

  split = holdout.hide_links_per_owner(purchases, [], ["bought"], 1, edit rng)
  tested = Set.of(split.test.map(pair_of))
  train = split.train + others.filter(link => not tested.has(pair_of(link)))

  for hidden in split.test {
    left = train.count(link => pair_of(link) == pair_of(hidden))
    Console.print("{hidden.from} bought {hidden.to}: {left} links between them in training")
  }

  Console.print("{train.size} of {links.size} links are left to train on")
}

// A link's two members, whichever way it points.
fn pair_of(link: Link) -> (Text, Text) {
  if link.from < link.to { (link.from, link.to) } else { (link.to, link.from) }
}
```
```text
ann bought ham: 0 links between them in training
bo bought ham: 0 links between them in training
cy bought tea: 0 links between them in training
12 of 18 links are left to train on
```
The views of the hidden purchases are in neither part. The forest is now made of purchases alone, so
more owners may fall short. And `exposed` only covers the links that you passed in, so it still
shows a leak among those, but none that you add afterward.

## What's proved
These hold for every input, given the claims of Stet's own libraries.
- Every call reads nothing but its arguments, and ends without a panic, unless it runs out of
  memory, passes a Map's 2^32 - 1 entries or fails a check at run time. Those checks refuse more
  than `max_mirrors` mirrors, which is 2^30, and a negative target, quota or minimum.
- Names are kept as you give them, even empty ones, and are compared byte for byte.
- The parts together are exactly the links that you passed in, and each keeps their order.
- No target or quota is passed, and each report has just what "Check the reports" says, in the order
  that it says.
- When links are hidden, up to a target or per owner:
  - No test link has a copy in training. With `whole_pairs`, none is exposed.
  - Members who were connected are still connected in training, if you ignore which way links point.
    So anyone who had a link to someone else still appears there, whatever their minimum. A path
    that follows the links' direction may be lost.
  - A member who loses a link keeps their minimum. That counts links and not neighbors, and they
    needn't have the relation that was lost.
  - A split per owner hides no side link, and counts none toward a minimum. An owner who loses a
    link that they own keeps their minimum of links that they own.
  - The *spare* links form no cycle, counting a link and its copies as one. Those are the training
    links that could each be hidden without passing the target or a quota, or breaking a minimum.
    With `whole_pairs`, the same goes for pairs. In a split per owner, side links aren't spare, and
    no spare link is on a cycle of just spare links and side links.
- When members are hidden:
  - No newcomer appears in training, and each link's part is set by how many of its ends are new.
  - A random split falls short only if everyone is hidden. A named one hides each of your names
    that's in some link, and nobody else.

## What's only tested
- Which links or pairs are hidden matches plain models that shuffle them once for the forest, and
  again for the order to try them in. So a link's place, its copies and a pair's size change neither
  its chance of being in the forest nor how early it's tried. A small target doesn't favor links on
  short cycles, and an owner gains nothing by being listed first.
- `hide_members` picks each member as often as another, however many links they have, and any two
  members together as often as any other two.
- A seed repeats its split and gives the splits that the tests record, and the next call with the
  same generator draws afresh. The reports change no split.
- The usual minimum is 1, and `whole_pairs` is off unless you ask for it.
- Splits of a million links, in many shapes and with up to a million mirrors, finish with the right
  counts and reports.
- Adding the package warns of no unproved guard, and the examples above print what they show.
- A program that adds the package can prove its own claims from the proved rules, and be released.
  To rely on a rule, claim it on your own function that makes the split, as the programs in
  tests/callers/ do. They cover all four calls, but not the rules about copies, owners, minimums or
  spare links, since the words for those are private.

## Working on the package
A change has to pass `stet prove --thorough` and `stet test --thorough --scripts`. NOTES.md has the
rules that it must keep.
- The four calls and their claims are in the three hiding_*.stet files. The two that hide links
  share minimum.stet, meanings.stet, network.stet, forest.stet and outcome.stet.
- terms.stet defines the words that the claims use, and proofs/ has the lemmas.
- tests/ has the tests of the public calls, which compare them with the plain code in model.tests.
- test/ has scripts, which time large splits and add the package to new programs. It's apart from
  tests/ because Stet looks for scripts under just that name, and runs them only with `--scripts`.
