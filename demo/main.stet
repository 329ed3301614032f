// Scores a tiny recommender on a club's links. It guesses that two members are linked if training
// shows someone whom they're both linked to.
import holdout { Link, Minimum, Mirror }
import random

fn club() -> List<Link> {
  var links = List<Link>()
  for circle in ["ann bo cy di", "di ed flo gus", "gus hal ivy ann"] {
    for a in circle.words() {
      for b in circle.words() {
        if a != b { links.push(Link(a, "friend of", b)) }
      }
    }
  }

  links + [Link("ed", "coaches", "jo"), Link("jo", "coached by", "ed")]
}

fn neighbors(member: Str, links: [Link]) -> Set<Text> {
  Set.of(links.filter(link => link.from == member).map(link => link.to))
}

fn is_predicted(link: Link, train: [Link]) -> Bool {
  neighbors(link.from, train).has_any(neighbors(link.to, train))
}

fn main() {
  links = club()
  mirrors = [Mirror.symmetric("friend of"), Mirror("coaches", "coached by")]
  var rng = random.new(7)

  for target in [8, 30] {
    split = holdout.hide_links(links, mirrors, target, edit rng, Minimum { links: 2 })
    found = split.test.count(link => is_predicted(link, split.train))
    Console.print(
      "Hid {split.test.size} of {links.size} links, {split.shortfall} short of {target}"
    )
    Console.print("  predicted: {found}")
  }

  cold = holdout.hide_members(links, 3, edit rng)
  Console.print("Hid {cold.newcomers.keys().join(", ")}")
  Console.print("  links with one new end: {cold.one_new.size}, with two: {cold.both_new.size}")
  Console.print("  members stranded: {cold.stranded.size}")
}
