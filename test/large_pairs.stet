// Hides whole pairs of large networks, and checks the counts. An argument sets how many links each
// network has.
import holdout { Link, LinkSplit, Minimum }
import random

fn timed_split(name: Str, links: [Link], target: Size, minimum: Size) -> LinkSplit {
  var rng = random.new(1)
  start = Clock.monotonic()
  split =
    holdout.hide_links(links, [], target, edit rng, Minimum { links: minimum }, whole_pairs: true)
  Console.print(
    "{name}: hid {split.test.size} of {links.size} links in {Clock.monotonic() - start}"
  )
  if split.train.size + split.test.size != links.size { panic("links were lost") }
  split
}

// Buyers view random items, and buy some of those. The purchases are listed from the item's end.
fn shop(size: Size) -> List<Link> {
  var rng = random.new(2), links = List<Link>()
  while links.size < size {
    buyer = "buyer {rng.below(1 + size / 10)}"
    item = "item {rng.below(1 + rng.below(1 + size / 100))}"
    links.push(Link(buyer, "viewed", item))
    if links.size < size and rng.below(3) == 0 { links.push(Link(item, "bought by", buyer)) }
  }

  links
}

fn pairs_in(links: [Link]) -> Set<(Text, Text)> {
  Set.of(links.map(link => if link.relation == "viewed" {
    (link.from, link.to)
  } else {
    (link.to, link.from)
  }))
}

fn main() {
  size = (Env.args().first()?.to_int() else 1_000_000)

  sales = timed_split("a shop", shop(size), size / 10, 2)
  if sales.shortfall != 0 { panic("a shop has plenty to spare") }
  if pairs_in(sales.test).has_any(pairs_in(sales.train)) { panic("a pair was split") }

  // Every link is a pair of its own.
  ring = List.filled_by(size, n => Link("member {n}", "follows", "member {(n + 1) % size}"))
  if timed_split("a ring", ring, size, 1).test.size != 1 { panic("a ring can spare one pair") }

  // There are only three pairs, and no two links have the same relation.
  side = size / 3
  triangle = List.filled_by(3 * side, n => Link("member {n % 3}", "r{n}", "member {(n + 1) % 3}"))
  if timed_split("a triangle", triangle, size, side).test.size != side {
    panic("a triangle can spare one side")
  }
}
