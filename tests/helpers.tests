// What several files of tests share. Each call here is the package's own, with a seed in place of
// the generator, and has the same defaults.
import holdout { Link, LinkSplit, MemberSplit, Minimum, Mirror, OwnerSplit }
import random

pub fn link_split(
  links: [Link],
  mirrors: [Mirror],
  target: Size,
  seed: Int,
  minimum: Minimum = Minimum {},
) -> LinkSplit {
  var rng = random.new(seed)
  holdout.hide_links(links, mirrors, target, edit rng, minimum)
}

pub fn pair_split(
  links: [Link],
  mirrors: [Mirror],
  target: Size,
  seed: Int,
  minimum: Minimum = Minimum {},
) -> LinkSplit {
  var rng = random.new(seed)
  holdout.hide_links(links, mirrors, target, edit rng, minimum, whole_pairs: true)
}

pub fn owner_split(
  links: [Link],
  mirrors: [Mirror],
  under_test: [Text],
  quota: Size,
  seed: Int,
  minimum: Minimum = Minimum {},
) -> OwnerSplit {
  var rng = random.new(seed)
  holdout.hide_links_per_owner(links, mirrors, under_test, quota, edit rng, minimum)
}

pub fn member_split(links: [Link], target: Size, seed: Int) -> MemberSplit {
  var rng = random.new(seed)
  holdout.hide_members(links, target, edit rng)
}

pub const no_minimum = Minimum { links: 0 }

// A drawn minimum or quota. It's small, so that a drawn network can often meet it.
pub type Few = Int where 0 <= it <= 4

pub fn minimum_from(usual: Few, for_ann: Few) -> Minimum {
  Minimum { links: usual, by_member: Map.of_pairs([("ann", for_ann)]) }
}

// Two buyers who each viewed and bought the same two items.
pub fn shop() -> List<Link> {
  [("ann", "tea"), ("ann", "jam"), ("bo", "tea"), ("bo", "jam")].flat_map(((buyer, item)) => [
    Link(buyer, "viewed", item),
    Link(buyer, "bought", item),
  ])
}

pub fn ring_of_three(relation: Str) -> List<Link> {
  [Link("ann", relation, "bo"), Link("bo", relation, "cy"), Link("cy", relation, "ann")]
}
