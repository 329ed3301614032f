// Small generated networks, and slow, plain versions of the spec's words to check splits against.
// Nothing here calls the package's logic.
import random
import ./link { Link, Mirror }

// With so few names, generated links often share ends, repeat and mirror each other.
pub type Person = ann | bo | cy | di | ed | flo
pub type Verb = likes | knows | helps
pub type DrawnLink = (Person, Verb, Person)
pub type DrawnMirror = (Verb, Verb)

pub fn links_from(drawn: [DrawnLink]) -> List<Link> {
  drawn.map(((from, verb, to)) => Link { from: from.name, relation: verb.name, to: to.name })
}

pub fn mirrors_from(drawn: [DrawnMirror]) -> List<Mirror> {
  drawn.map(((relation, inverse)) => Mirror { relation: relation.name, inverse: inverse.name })
}

pub fn relations_from(drawn: [Verb]) -> List<Text> { drawn.map(verb => "{verb.name}") }

// Each name in a mirror or under test that no link has as its relation, in the order first given.
pub fn unmatched_relations(
  links: [Link],
  mirrors: [Mirror],
  under_test: [Text] = [],
) -> List<Text> {
  var names = List<Text>()
  for name in mirrors.flat_map(mirror => [mirror.relation, mirror.inverse]) + under_test {
    if not links.any(link => link.relation == name) { _ = names.push_unique(name) }
  }

  names
}

// Each of the names that's at neither end of any link, in the order first given.
pub fn unmatched_members(links: [Link], names: [Text]) -> List<Text> {
  var unmatched = List<Text>()
  for name in names {
    if not members_of(links).has(name) { _ = unmatched.push_unique(name) }
  }

  unmatched
}

// Every way to write what a link says: the link, its mirrors, their mirrors and so on.
pub fn spellings(link: Link, mirrors: [Mirror]) -> List<Link> {
  var found: List<Link> = [link], next = 0
  while next < found.size {
    known = found[next]
    for mirror in mirrors {
      for (one, other) in [(mirror.relation, mirror.inverse), (mirror.inverse, mirror.relation)] {
        if known.relation == one {
          _ = found.push_unique(Link { from: known.to, relation: other, to: known.from })
        }
      }
    }

    next += 1
  }

  found
}

// The two members that a link is between, or the one, if it's from a member to themselves.
pub fn pair_of(link: Link) -> Set<Text> { Set.of([link.from, link.to]) }

// Each test link whose two members still have a link between them in training.
pub fn exposed(test: [Link], train: [Link]) -> List<Link> {
  test.filter(hidden => train.map(seen => pair_of(seen)).has(pair_of(hidden)))
}

// Each member of whom the link says "that member, a relation under test, someone".
pub fn owners(link: Link, mirrors: [Mirror], under_test: [Text]) -> Set<Text> {
  tested = spellings(link, mirrors).filter(spelling => under_test.has(spelling.relation))
  Set.of(tested.map(spelling => spelling.from))
}

pub fn members_of(links: [Link]) -> Set<Text> {
  Set.of(links.map(link => link.from) + links.map(link => link.to))
}

// Everyone whom a path of links joins to `start`, in either direction.
pub fn reached(start: Str, links: [Link]) -> Set<Text> {
  var found = Set<Text>()
  found.add(start)
  loop {
    size_before = found.size
    for link in links {
      if found.has(link.from) or found.has(link.to) {
        found.add(link.from)
        found.add(link.to)
      }
    }

    if found.size == size_before { return found }
  }
}

// A link between each two of `size` members.
pub fn clique(size: Size) -> List<Link> {
  var links = List<Link>()
  for a in 0..size {
    for b in 0..a {
      links.push(Link { from: "m{a}", relation: "knows", to: "m{b}" })
    }
  }

  links
}

// One link for each thing that the links say, without its duplicates and mirrors.
pub fn distinct(links: [Link], mirrors: [Mirror]) -> List<Link> {
  var firsts = List<Link>()
  for link in links {
    if not spellings(link, mirrors).any(other => firsts.has(other)) { firsts.push(link) }
  }

  firsts
}

// Expects the parts to share out the links, in order, with each link's copies in the same part.
pub fn expect_shared_out(links: [Link], mirrors: [Mirror], parts: [List<Link>]) {
  for part in parts { expect part == links.filter(link => part.has(link)) }
  for link in links {
    copies = spellings(link, mirrors)
    expect parts.count(part => part.has(link)) == 1
    expect parts.count(part => copies.any(other => part.has(other))) == 1
  }
}

pub fn degree(member: Str, links: [Link], mirrors: [Mirror]) -> Int {
  distinct(links.filter(link => link.from == member or link.to == member), mirrors).size
}

fn shuffled_distinct(links: [Link], mirrors: [Mirror], edit rng: random.Rng) -> List<Link> {
  var order = distinct(links, mirrors)
  rng.shuffle(edit order)
  order
}

// What's left after protecting a random spanning forest, and hiding eligible links up to a target.
pub fn training_links(
  links: [Link],
  mirrors: [Mirror],
  target: Size,
  minimum: Size,
  edit rng: random.Rng,
) -> List<Link> {
  var forest = List<Link>()
  for link in shuffled_distinct(links, mirrors, edit rng) {
    if not reached(link.from, forest).has(link.to) { forest.push(link) }
  }

  var train = copy links
  for link in shuffled_distinct(links, mirrors, edit rng) {
    copies = spellings(link, mirrors)
    rest = train.filter(other => not copies.has(other))
    keeps_minimums = [link.from, link.to].all(end => degree(end, rest, mirrors) >= minimum)
    if not forest.has(link) and keeps_minimums and links.size - rest.size <= target { train = rest }
  }

  train
}

// The links between each two members, in the order that the pairs first appear.
pub fn pairs_of(links: [Link]) -> List<List<Link>> {
  var pairs = List<List<Link>>()
  for link in links {
    _ = pairs.push_unique(links.filter(other => pair_of(other) == pair_of(link)))
  }

  pairs
}

fn shuffled_pairs(links: [Link], edit rng: random.Rng) -> List<List<Link>> {
  var order = pairs_of(links)
  rng.shuffle(edit order)
  order
}

// What's left after protecting a random forest of pairs, and hiding eligible pairs up to a target.
pub fn training_pairs(
  links: [Link],
  mirrors: [Mirror],
  target: Size,
  minimum: Size,
  edit rng: random.Rng,
) -> List<Link> {
  var forest = List<Link>()
  for pair in shuffled_pairs(links, edit rng) {
    if not reached(pair[0].from, forest).has(pair[0].to) { forest.extend(pair) }
  }

  var train = copy links
  for pair in shuffled_pairs(links, edit rng) {
    if forest.has(pair[0]) { continue }
    rest = train.filter(link => not pair.has(link))
    keeps_minimums = members_of(pair).all(end => degree(end, rest, mirrors) >= minimum)
    if keeps_minimums and links.size - rest.size <= target { train = rest }
  }

  train
}

pub fn links_under_test(links: [Link], mirrors: [Mirror], under_test: [Text]) -> List<Link> {
  links.filter(link => not owners(link, mirrors, under_test).is_empty())
}

// How many of the links a member owns, not counting duplicates and mirrors.
pub fn number_owned(member: Str, links: [Link], mirrors: [Mirror], under_test: [Text]) -> Int {
  distinct(links, mirrors).count(link => owners(link, mirrors, under_test).has(member))
}

// What's left after protecting a random forest that prefers side links, and hiding eligible links
// up to each owner's quota.
pub fn training_per_owner(
  links: [Link],
  mirrors: [Mirror],
  under_test: [Text],
  quota: Size,
  minimum: Size,
  edit rng: random.Rng,
) -> List<Link> {
  testable = links_under_test(links, mirrors, under_test)
  order = shuffled_distinct(links, mirrors, edit rng)
  var forest = List<Link>()
  for link in order.filter(link => not testable.has(link))
      + order.filter(link => testable.has(link)) {
    if not reached(link.from, forest).has(link.to) { forest.push(link) }
  }

  var train = copy links, hidden = List<Link>()
  for link in shuffled_distinct(links, mirrors, edit rng) {
    if not testable.has(link) or forest.has(link) { continue }
    copies = spellings(link, mirrors)
    rest = train.filter(other => not copies.has(other))
    counted = rest.filter(other => testable.has(other))
    keeps_minimums = [link.from, link.to].all(end => degree(end, counted, mirrors) >= minimum)
    has_room = owners(link, mirrors, under_test)
      .all(owner => { number_owned(owner, hidden, mirrors, under_test) < quota })

    keeps_own = owners(link, mirrors, under_test)
      .all(owner => { number_owned(owner, rest, mirrors, under_test) >= minimum })

    if keeps_minimums and keeps_own and has_room {
      train = rest
      hidden.push(link)
    }
  }

  train
}
