// The words that the package's claims are stated in. The code calls none of them.
part proofs/checks_of_terms, proofs/terms

import ./link { Link, Mirror }

pub spec fn touches(link: Link, member: Str) -> Bool { link.from == member or link.to == member }

pub spec fn appears_in(links: [Link], member: Str) -> Bool {
  any link in links { touches(link, member) }
}

// How many of a link's two ends are among the newcomers.
pub spec fn new_ends(link: Link, newcomers: Set<Text>) -> Int {
  Int(newcomers.has(link.from)) + Int(newcomers.has(link.to))
}

// Whether two links state the same fact, because they're duplicates or mirrors. Mirrors chain, so
// "ann wrote emma" is a copy of "ann author of emma" if both relations mirror "written by".
pub spec fn are_copies(a: Link, b: Link, mirrors: [Mirror]) -> Bool {
  (a.from == b.from and a.to == b.to and are_chained(a.relation, b.relation, false, mirrors))
    or (a.from == b.to and a.to == b.from and are_chained(a.relation, b.relation, true, mirrors))
}

// Whether two links are between the same two members, whichever way they point.
pub spec fn are_in_one_pair(a: Link, b: Link) -> Bool {
  (a.from == b.from and a.to == b.to) or (a.from == b.to and a.to == b.from)
}

// The test links whose two members also have a link between them in training.
pub spec fn exposed_in(test: [Link], train: [Link]) -> [Link] {
  test.filter(hidden => train.any(seen => are_in_one_pair(hidden, seen)))
}

// The links that would be left if one link's whole pair were hidden.
pub spec fn outside_pair(link: Link, links: [Link]) -> [Link] {
  links.filter(other => not are_in_one_pair(link, other))
}

// Whether hiding one of two links has to hide the other.
pub spec fn go_together(a: Link, b: Link, mirrors: [Mirror], whole_pairs: Bool) -> Bool {
  if whole_pairs { are_in_one_pair(a, b) } else { are_copies(a, b, mirrors) }
}

// Whether any number of mirrors lead from relation `a` to `b`, and leave a link's ends swapped or
// as they were.
pub spec fn are_chained(a: Str, b: Str, is_swapped: Bool, mirrors: [Mirror]) -> Bool {
  any steps: Steps { are_chained_in(steps.count, a, b, is_swapped, mirrors) }
}

pub spec data Steps { count: Int }  // Unlike a plain Int, this has no limit.

// The same, for a chain of just `steps` mirrors. Each one swaps the ends.
pub spec fn are_chained_in(
  steps: Int,
  a: Str,
  b: Str,
  is_swapped: Bool,
  mirrors: [Mirror],
) -> Bool {
  decreases max(steps, 0)

  if steps <= 0 { return a == b and not is_swapped }
  any mirror in mirrors {
    (mirror.relation == a and are_chained_in(steps - 1, mirror.inverse, b, not is_swapped, mirrors))
      or (mirror.inverse == a
        and are_chained_in(steps - 1, mirror.relation, b, not is_swapped, mirrors))
  }
}

// Whether a relation says what one under test does, with a link's ends swapped or as they are.
pub spec fn is_tested(
  relation: Str,
  is_swapped: Bool,
  mirrors: [Mirror],
  under_test: [Text],
) -> Bool {
  any name in under_test { are_chained(relation, name, is_swapped, mirrors) }
}

// Whether a link says "`member`, a relation under test, someone", as written or through mirrors.
pub spec fn owns(member: Str, link: Link, mirrors: [Mirror], under_test: [Text]) -> Bool {
  (link.from == member and is_tested(link.relation, false, mirrors, under_test))
    or (link.to == member and is_tested(link.relation, true, mirrors, under_test))
}

// A link that has an owner is under test, and any other is a side link. Where a name says "owned",
// it always means owned by one given member.
pub spec fn has_owner(link: Link, mirrors: [Mirror], under_test: [Text]) -> Bool {
  owns(link.from, link, mirrors, under_test) or owns(link.to, link, mirrors, under_test)
}

pub spec fn has_relation(links: [Link], name: Str) -> Bool {
  any link in links { link.relation == name }
}

// The names that the mirrors give, once each, in the order that they're first given in. A mirror's
// relation comes before its inverse.
pub spec fn names_in(mirrors: [Mirror]) -> [Text] {
  claim every name: Text {
    result.has(name) == any mirror in mirrors { mirror.relation == name or mirror.inverse == name }
  }

  claim result.all_distinct(name => name)

  mirror = mirrors.last() else return []
  with_name(with_name(names_in(mirrors[..mirrors.size - 1]), mirror.relation), mirror.inverse)
}

spec fn with_name(names: [Text], name: Text) -> [Text] {
  if names.has(name) { names } else { names + [name] }
}

// The members in the order that they first appear, with a link's start before its end.
pub spec fn members_in(links: [Link]) -> [Text] {
  link = links.last() else return []
  with_name(with_name(members_in(links[..links.size - 1]), link.from), link.to)
}

// The names, followed by each of `more` that hasn't come yet.
pub spec fn with_names(names: [Text], more: [Text]) -> [Text] {
  claim every name: Text { result.has(name) == (names.has(name) or more.has(name)) }
  claim if names.all_distinct(name => name) { result.all_distinct(name => name) }

  last = more.last() else return names
  with_name(with_names(names, more[..more.size - 1]), last)
}

// Those of the mirrors' names, and then of the relations under test, that no link has.
pub spec fn unmatched_in(links: [Link], mirrors: [Mirror], under_test: [Text]) -> [Text] {
  with_names(names_in(mirrors), under_test).filter(name => not has_relation(links, name))
}

// How many links a member has. A link isn't counted if it's a copy of an earlier one.
pub spec fn degree_of(member: Str, links: [Link], mirrors: [Mirror]) -> Int {
  link = links.last() else return 0
  earlier = links[..links.size - 1]
  is_repeat = any other in earlier { are_copies(link, other, mirrors) }
  degree_of(member, earlier, mirrors) + Int(touches(link, member) and not is_repeat)
}

// How many of a member's links are under test, whichever end owns them.
pub spec fn degree_under_test(
  member: Str,
  links: [Link],
  mirrors: [Mirror],
  under_test: [Text],
) -> Int {
  degree_of(member, links.filter(link => has_owner(link, mirrors, under_test)), mirrors)
}

// How many of the links a member owns. A link and its copies count as one.
pub spec fn number_owned(member: Str, links: [Link], mirrors: [Mirror], under_test: [Text]) -> Int {
  degree_of(member, links.filter(link => owns(member, link, mirrors, under_test)), mirrors)
}

// Whether no link leads from a member of `group` to anyone outside it. Two members are connected
// exactly when no such group has one of them without the other.
pub spec fn is_cut_off(group: SpecSet<Text>, links: [Link]) -> Bool {
  every link in links { group.has(link.from) == group.has(link.to) }
}

// Whether the links form no cycle, if copies are taken as one. That's so when, for each link, the
// members can be put on two sides so that just it and its copies cross.
pub spec fn is_forest(links: [Link], mirrors: [Mirror]) -> Bool {
  every link in links {
    any side: SpecSet<Text> { crosses_alone(link, side, links, mirrors) }
  }
}

// The same, if all the links between two members are taken as one.
pub spec fn is_forest_of_pairs(links: [Link]) -> Bool {
  every link in links {
    any side: SpecSet<Text> { pair_crosses_alone(link, side, links) }
  }
}

pub spec fn pair_crosses_alone(link: Link, side: SpecSet<Text>, links: [Link]) -> Bool {
  every other in links {
    (side.has(other.from) != side.has(other.to)) == are_in_one_pair(link, other)
  }
}

// Whether none of the links is on a cycle, even one that runs through `others` too.
pub spec fn is_forest_beside(links: [Link], others: [Link], mirrors: [Mirror]) -> Bool {
  every link in links {
    any side: SpecSet<Text> {
      crosses_alone(link, side, links, mirrors) and is_cut_off(side, others)
    }
  }
}

pub spec fn crosses_alone(
  link: Link,
  side: SpecSet<Text>,
  links: [Link],
  mirrors: [Mirror],
) -> Bool {
  every other in links {
    (side.has(other.from) != side.has(other.to)) == are_copies(link, other, mirrors)
  }
}
