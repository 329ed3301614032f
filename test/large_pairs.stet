// Hides whole pairs of large networks, and checks the counts. An argument sets how many links each
// network has.
import holdout { Link, Minimum }
import random
import ./timing { network_size, timed_split }

// Buyers view random items, and buy some of those. The purchases are listed from the item's end.
fn shop(size: Size) -> List<Link> {
  var rng = random.new(2), links = List<Link>()
  while links.size < size {
    buyer = "buyer {rng.below(1 + size / 10)}"
    item = "item {rng.below(1 + rng.below(1 + size / 100))}"
    links.push(Link(buyer, "viewed", item))
    if links.size < size and rng.below(3) == 0 { links.push(Link(item, "bought by", buyer)) }
  }

  links
}

fn pairs_in(links: [Link]) -> Set<(Text, Text)> {
  Set.of(links.map(link => if link.relation == "viewed" {
    (link.from, link.to)
  } else {
    (link.to, link.from)
  }))
}

fn split_a_shop(size: Size) {
  links = shop(size)
  split = timed_split("a shop", links, (edit rng) => {
    holdout.hide_links(links, [], size / 10, edit rng, Minimum { links: 2 }, whole_pairs: true)
  })

  if split.shortfall != 0 { panic("a shop has plenty to spare") }
  if pairs_in(split.test).has_any(pairs_in(split.train)) { panic("a pair was split") }
}

// Every link is a pair of its own.
fn split_a_ring(size: Size) {
  links = List.filled_by(size, n => Link("member {n}", "follows", "member {(n + 1) % size}"))
  split = timed_split("a ring", links, (edit rng) => {
    holdout.hide_links(links, [], size, edit rng, whole_pairs: true)
  })

  if split.test.size != 1 { panic("a ring can spare one pair") }
}

// There are only three pairs, and no two links have the same relation.
fn split_a_triangle(size: Size) {
  side = size / 3
  links = List.filled_by(3 * side, n => Link("member {n % 3}", "r{n}", "member {(n + 1) % 3}"))
  split = timed_split("a triangle", links, (edit rng) => {
    holdout.hide_links(links, [], size, edit rng, Minimum { links: side }, whole_pairs: true)
  })

  if split.test.size != side { panic("a triangle can spare one side") }
}

fn main() {
  size = network_size()
  split_a_shop(size)
  split_a_ring(size)
  split_a_triangle(size)
}
