// Splits a large network, and checks the counts. An argument sets how many links it has.
import holdout { Link, MemberSplit, Minimum, Mirror }
import random

// A ring, so that everyone is connected, and then random links that favor a few hubs. Each link is
// followed by its mirror.
fn network(size: Size, members: Size, edit rng: random.Rng) -> List<Link> {
  var links = List<Link>()
  for n in 0..size / 2 {
    from = n % members
    to = if n < members { (n + 1) % members } else { rng.below(1 + rng.below(members)) }
    links.push(Link("member {from}", "follows", "member {to}"))
    links.push(Link("member {to}", "followed by", "member {from}"))
  }

  links
}

fn main() {
  size = (Env.args().first()?.to_int() else 1_000_000)
  members = size / 10
  var rng = random.new(1)
  links = network(size, members, edit rng)
  mirrors = [Mirror("follows", "followed by")]

  var start = Clock.monotonic()
  split = holdout.hide_links(links, mirrors, size, edit rng, Minimum { links: 0 })
  Console.print("hid {split.test.size} of {size} links in {Clock.monotonic() - start}")
  if Set.of(split.train).size != 2 * (members - 1) { panic("training isn't a spanning tree") }
  if split.shortfall != split.train.size { panic("the shortfall is wrong") }

  start = Clock.monotonic()
  cold = holdout.hide_members(links, members / 10, edit rng)
  Console.print("hid {cold.newcomers.size} of {members} members in {Clock.monotonic() - start}")
  if cold.train.size + cold.one_new.size + cold.both_new.size != links.size {
    panic("links were lost")
  }

  names = Set.of(cold.newcomers.keys() + List.filled_by(members, n => "nobody {n}"))
  if holdout.hide_named_members(links, names) != MemberSplit { ..cold, shortfall: members } {
    panic("naming the newcomers gave another split")
  }

  // Only the first tenth of these names are members.
  by_member = Map.of(List.filled_by(size, n => n), n => ("member {n}", Size(2)))
  start = Clock.monotonic()
  strict = holdout.hide_links(links, mirrors, size / 10, edit rng, Minimum { by_member })
  Console.print("kept {by_member.size} minimums in {Clock.monotonic() - start}")
  if strict.unmatched_members != by_member.keys()[members..] {
    panic("the wrong names are unmatched")
  }

  // Each mirror swaps the ends, so the even relations say one thing and the odd ones another.
  chain = List.filled_by(size, n => Mirror("r{n}", "r{n + 1}"))
  parallel = List.filled_by(size, n => Link("ann", "r{n}", "bo"))
  halves = holdout.hide_links(parallel, chain, size, edit rng)
  if (halves.test.size - halves.train.size).abs() > 1 { panic("a chain of mirrors was misread") }
  if halves.exposed != halves.test { panic("one half exposes the other") }
  if halves.unmatched_relations != ["r{size}"] { panic("only the chain's end is unmatched") }

  unrelated = holdout.hide_links(links, chain, size, edit rng)
  if unrelated.unmatched_relations != List.filled_by(size + 1, n => "r{n}") {
    panic("the whole chain is unmatched")
  }
}
