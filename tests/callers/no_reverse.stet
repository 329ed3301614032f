// Relies on a split of whole pairs to leave no test link's reverse in training.
import holdout { Link }
import random

fn split(links: [Link]) -> holdout.LinkSplit {
  claim every a in result.test {
    every b in result.train { not (a.from == b.to and a.to == b.from) }
  }

  var rng = random.new(7)
  holdout.hide_links(links, [], 2, edit rng, whole_pairs: true)
}

fn main() {
  Console.print("{split([Link("ann", "knows", "bo")]).shortfall}")
}
