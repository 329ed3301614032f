// Splits large networks, and checks the counts. An argument sets how many links each has.
import holdout { Link, MemberSplit, Minimum, Mirror }
import random
import ./timing { network_size, timed_split }

const mirrors: List<Mirror> = [Mirror("follows", "followed by")]

// A ring, so that everyone is connected, and then random links that favor a few hubs. Each link is
// followed by its mirror.
fn followers(size: Size, members: Size) -> List<Link> {
  var rng = random.new(1), links = List<Link>()
  for n in 0..size / 2 {
    from = n % members
    to = if n < members { (n + 1) % members } else { rng.below(1 + rng.below(members)) }
    links.push(Link("member {from}", "follows", "member {to}"))
    links.push(Link("member {to}", "followed by", "member {from}"))
  }

  links
}

fn hide_all_but_a_tree(links: [Link], members: Size) {
  split = timed_split("all but a tree", links, (edit rng) => {
    holdout.hide_links(links, mirrors, links.size, edit rng, Minimum { links: 0 })
  })

  if Set.of(split.train).size != 2 * (members - 1) { panic("training isn't a spanning tree") }
  if split.shortfall != split.train.size { panic("the shortfall is wrong") }
}

fn hide_newcomers(links: [Link], members: Size) {
  split = timed_split("newcomers", links, (edit rng) => {
    holdout.hide_members(links, members / 10, edit rng)
  })

  names = Set.of(split.newcomers.keys() + List.filled_by(members, n => "nobody {n}"))
  if holdout.hide_named_members(links, names) != MemberSplit { ..split, shortfall: members } {
    panic("naming the newcomers gave another split")
  }
}

// Only the first tenth of the names that have a minimum are members.
fn keep_many_minimums(links: [Link], members: Size) {
  names = List.filled_by(links.size, n => "member {n}")
  minimum = Minimum { by_member: Map.of(names, name => (name, Size(2))) }
  split = timed_split("many minimums", links, (edit rng) => {
    holdout.hide_links(links, mirrors, links.size / 10, edit rng, minimum)
  })

  if split.unmatched_members != names[members..] { panic("the wrong names are unmatched") }
}

// Each mirror swaps the ends, so the even relations say one thing and the odd ones another.
fn follow_a_chain(chain: [Mirror]) {
  links = chain.map(mirror => Link("ann", mirror.relation, "bo"))
  split = timed_split("a chain of mirrors", links, (edit rng) => {
    holdout.hide_links(links, chain, links.size, edit rng)
  })

  if (split.test.size - split.train.size).abs() > 1 { panic("a chain of mirrors was misread") }
  if split.exposed != split.test { panic("one half exposes the other") }
  if split.unmatched_relations != ["r{chain.size}"] { panic("only the chain's end is unmatched") }
}

fn report_an_unmatched_chain(links: [Link], chain: [Mirror]) {
  split = timed_split("an unmatched chain", links, (edit rng) => {
    holdout.hide_links(links, chain, links.size, edit rng)
  })

  if split.unmatched_relations != List.filled_by(chain.size + 1, n => "r{n}") {
    panic("the whole chain is unmatched")
  }
}

fn main() {
  size = network_size()
  members = size / 10
  links = followers(size, members)
  hide_all_but_a_tree(links, members)
  hide_newcomers(links, members)
  keep_many_minimums(links, members)

  chain = List.filled_by(size, n => Mirror("r{n}", "r{n + 1}"))
  follow_a_chain(chain)
  report_an_unmatched_chain(links, chain)
}
