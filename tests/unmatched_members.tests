import holdout { Link, Minimum }
import random
import ../model
import ./helpers { ring_of_three }

fn network() -> List<Link> { ring_of_three("knows") + [Link("cy", "from", "york")] }

// A relation, a member who only has a side link, a near miss, an empty name and a member.
fn minimums() -> Minimum {
  Minimum { by_member: Map.of_pairs([("knows", 0), ("york", 1), ("Ann", 2), ("", 5), ("bo", 1)]) }
}

test "a minimum for a name that's in no link is accepted, and reported" (seed: Int) {
  var rng = random.new(seed)
  target = each(1, 0)
  split = holdout.hide_links(network(), [], target, edit rng, minimums(), each(false, true))
  expect split.test.size == target and split.test.all(link => link.relation == "knows")
  expect split.unmatched_members == ["knows", "Ann", ""]
}

test "a split per owner reports the same names" (seed: Int) {
  var rng = random.new(seed)
  split = holdout.hide_links_per_owner(network(), [], ["knows"], 1, edit rng, minimums())
  expect split.unmatched_members == ["knows", "Ann", ""]
}

test "with no links, every name is reported in the order given" (seed: Int) {
  var rng = random.new(seed)
  names: List<Text> = ["knows", "york", "Ann", "", "bo"]
  expect holdout.hide_links([], [], 1, edit rng, minimums()).unmatched_members == names
  expect holdout.hide_links_per_owner([], [], ["knows"], 1, edit rng, minimums()).unmatched_members
    == names
}

test "a member who vanishes from training is unmatched in a second split" (seed: Int) {
  links = [Link("ann", "likes", "ann"), Link("bo", "likes", "bo")]
  minimum = Minimum { by_member: Map.of_pairs([("ann", 0)]) }
  whole_pairs = each(false, true)
  var rng = random.new(seed)
  first = holdout.hide_links(links, [], 2, edit rng, minimum, whole_pairs)
  expect first.test == links[..1] and first.shortfall == 1 and first.unmatched_members.is_empty()

  second = holdout.hide_links(first.train, [], 2, edit rng, minimum, whole_pairs)
  expect second.test.is_empty() and second.shortfall == 2 and second.unmatched_members == ["ann"]
}

test "only the links and the names decide the report" (
  drawn: List<model.DrawnLink>,
  given: List<(model.Person, u8)>,
  target: u8,
  seed: Int,
) {
  // Short lists are tried too, since a long one has everyone and leaves nothing to report.
  links = model.links_from(drawn.first_items(each(1, 3, drawn.size)))
  by_member = Map.of(given, ((person, size)) => ("{person.name}", Size(size % 3)))
  minimum = Minimum { links: 0, by_member }
  expected = model.unmatched_members(links, given.map(((person, _)) => "{person.name}"))
  var rng = random.new(seed)
  split = holdout.hide_links(links, [], target, edit rng, minimum, each(false, true))
  per_owner = holdout.hide_links_per_owner(links, [], ["knows"], target, edit rng, minimum)
  expect split.unmatched_members == expected and per_owner.unmatched_members == expected
}
