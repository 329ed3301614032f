// Relies on each rule of each split, as far as a caller can say it without the package's private
// words. A program only proves again those of the package's claims that its own lead to.
import holdout { Link, LinkSplit, MemberSplit, Minimum, Mirror, OwnerSplit }
import random

spec fn is_in(links: [Link], name: Str) -> Bool {
  any link in links { link.from == name or link.to == name }
}

spec fn share_ends(a: Link, b: Link) -> Bool {
  (a.from == b.from and a.to == b.to) or (a.from == b.to and a.to == b.from)
}

spec fn is_cut_off(group: SpecSet<Text>, links: [Link]) -> Bool {
  every link in links { group.has(link.from) == group.has(link.to) }
}

fn by_target(
  links: [Link],
  mirrors: [Mirror],
  target: Size,
  minimum: Minimum,
  whole_pairs: Bool,
) -> LinkSplit {
  require mirrors.size <= holdout.max_mirrors
  claim is_permutation(result.train + result.test, links)
  claim result.test == links.filter(link => result.test.has(link))
  claim result.train == links.filter(link => not result.test.has(link))
  claim result.test.size + result.shortfall == target
  claim every group: SpecSet<Text> { is_cut_off(group, result.train) == is_cut_off(group, links) }
  claim every link in links { link.from == link.to or is_in(result.train, link.from) }
  claim every a in result.test {
    result.exposed.has(a) == any b in result.train { share_ends(a, b) }
  }

  claim if whole_pairs { result.exposed.is_empty() }
  claim every name in result.unmatched_relations { links.all(link => link.relation != name) }
  claim every name: Text {
    result.unmatched_members.has(name) == (minimum.by_member.has(name) and not is_in(links, name))
  }

  var rng = random.new(7)
  holdout.hide_links(links, mirrors, target, edit rng, minimum, whole_pairs)
}

fn per_owner(
  links: [Link],
  mirrors: [Mirror],
  under_test: [Text],
  quota: Size,
  minimum: Minimum,
) -> OwnerSplit {
  require mirrors.size <= holdout.max_mirrors
  claim is_permutation(result.train + result.test, links)
  claim result.test == links.filter(link => result.test.has(link))
  claim result.train == links.filter(link => not result.test.has(link))
  claim every group: SpecSet<Text> { is_cut_off(group, result.train) == is_cut_off(group, links) }
  claim every link in links { link.from == link.to or is_in(result.train, link.from) }
  claim every owner, _ in result.shortfalls { is_in(links, owner) }
  claim every a in result.test {
    result.exposed.has(a) == any b in result.train { share_ends(a, b) }
  }

  claim every name in result.unmatched_relations { links.all(link => link.relation != name) }
  claim every name: Text {
    result.unmatched_members.has(name) == (minimum.by_member.has(name) and not is_in(links, name))
  }

  var rng = random.new(7)
  holdout.hide_links_per_owner(links, mirrors, under_test, quota, edit rng, minimum)
}

fn by_member(links: [Link], target: Size) -> MemberSplit {
  claim result.is_split_of(links) and result.newcomers.size + result.shortfall == target
  claim is_permutation(result.train + result.one_new + result.both_new, links)
  claim every name in result.newcomers { not is_in(result.train, name) }

  var rng = random.new(7)
  holdout.hide_members(links, target, edit rng)
}

fn by_name(links: [Link], names: Set<Text>) -> MemberSplit {
  claim result.is_split_of(links) and result.newcomers.size + result.shortfall == names.size
  claim is_permutation(result.train + result.one_new + result.both_new, links)
  claim every name in names { not is_in(result.train, name) }

  holdout.hide_named_members(links, names)
}

fn main() {
  links = [Link("ann", "knows", "bo")]
  Console.print("{by_target(links, [], 1, Minimum {}, true).shortfall}")
  Console.print("{per_owner(links, [], ["knows"], 1, Minimum {}).shortfalls}")
  Console.print("{by_member(links, 1).shortfall} {by_name(links, Set.of(["ann"])).shortfall}")
}
