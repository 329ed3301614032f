// Hides a quota of each owner's links in large networks, and checks the counts. An argument sets
// how many links each has.
import holdout { Link, Minimum, Mirror }
import ./timing { network_size, timed_split }

const no_minimum = Minimum { links: 0 }

// One tag joins all the items, and each user has bought nine, so the forest needs one of each nine.
fn split_a_shop(size: Size) {
  users = size / 10
  purchases = List.filled_by(9 * users, n => Link("user {n / 9}", "bought", "item {n % users}"))
  tags = List.filled_by(users, n => Link("item {n}", "tagged", "food"))
  links = purchases + tags
  split = timed_split("a shop", links, (edit rng) => {
    holdout.hide_links_per_owner(links, [], ["bought"], 2, edit rng, no_minimum)
  })

  if split.test.map(link => link.from) != List.filled_by(2 * users, n => "user {n / 2}") {
    panic("each user can spare two purchases")
  }

  if not split.shortfalls.is_empty() { panic("nobody is short") }
  if not split.exposed.is_empty() { panic("no two links share both members") }
}

// Ann has ten links to each item, and can spare nine.
fn split_one_owner(size: Size) {
  relations = List.filled_by(size / 100, n => "r{n}")
  links = List.filled_by(size, n => Link("ann", relations[n % relations.size], "item {n / 10}"))
  split = timed_split("one owner with many relations", links, (edit rng) => {
    holdout.hide_links_per_owner(links, [], relations, size, edit rng, no_minimum)
  })

  if split.shortfalls != Map.of_pairs([("ann", size / 10)]) { panic("ann's shortfall is wrong") }
  if split.exposed != split.test { panic("the tenth link exposes the other nine") }
}

// No two links share a member, so each has two owners who fall short.
fn split_pairs(size: Size) {
  links = List.filled_by(size, n => Link("member {2 * n}", "friend of", "member {2 * n + 1}"))
  mirrors = [Mirror.symmetric("friend of")]
  split = timed_split("pairs", links, (edit rng) => {
    holdout.hide_links_per_owner(links, mirrors, ["friend of"], 1, edit rng, no_minimum)
  })

  if split.shortfalls.keys() != List.filled_by(2 * size, n => "member {n}") {
    panic("everyone is short, in order")
  }
}

// Everyone follows the next two members round a ring, and side links hold them all together.
fn split_followers(size: Size) {
  members = size / 3
  follows = List.filled_by(2 * members, n => {
    Link("member {n / 2}", "follows", "member {(n / 2 + 1 + n % 2) % members}")
  })

  homes = List.filled_by(members, n => Link("member {n}", "from", "york"))
  links = follows + homes
  split = timed_split("followers", links, (edit rng) => {
    holdout.hide_links_per_owner(links, [], ["follows"], 2, edit rng)
  })

  if split.test.map(link => link.from) != List.filled_by(members, n => "member {n}") {
    panic("each member keeps one of their two follows")
  }
}

fn main() {
  size = network_size()
  split_a_shop(size)
  split_one_owner(size)
  split_pairs(size)
  split_followers(size)
}
