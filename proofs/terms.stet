// Lemmas about the words in terms.stet, which other proofs call. None of this is compiled.
part of terms

// Counting copies as one never takes an owner down to none.
pub proof fn owning_is_counted(member: Str, links: [Link], mirrors: [Mirror], under_test: [Text]) {
  claim links.any(link => owns(member, link, mirrors, under_test))
    == (number_owned(member, links, mirrors, under_test) > 0)
}

pub proof fn members_are_those_who_appear(links: [Link]) {
  claim every name: Text { members_in(links).has(name) == appears_in(links, name) }

  if links.size > 0 { members_are_those_who_appear(links[..links.size - 1]) }
}

// A member whom training never sees would be a group that's cut off there.
pub proof fn connected_members_appear(links: [Link], train: [Link]) {
  require every group: SpecSet<Text> { is_cut_off(group, train) == is_cut_off(group, links) }
  claim every link in links {
    if link.from != link.to { appears_in(train, link.from) and appears_in(train, link.to) }
  } by {
    prove if link.from != link.to { not is_cut_off(SpecSet.of([link.from]), links) }
    prove if link.from != link.to { not is_cut_off(SpecSet.of([link.to]), links) }
  }
}

proof fn chained_by(steps: Steps, a: Str, b: Str, is_swapped: Bool, mirrors: [Mirror]) {
  require are_chained_in(steps.count, a, b, is_swapped, mirrors)
  claim are_chained(a, b, is_swapped, mirrors)
}

pub proof fn mirror_is_a_chain(mirror: Mirror, mirrors: [Mirror]) {
  require mirrors.has(mirror)
  claim are_chained(mirror.relation, mirror.inverse, true, mirrors)
  claim are_chained(mirror.inverse, mirror.relation, true, mirrors)

  prove are_chained_in(0, mirror.inverse, mirror.inverse, false, mirrors)
  prove are_chained_in(0, mirror.relation, mirror.relation, false, mirrors)

  chained_by(Steps { count: 1 }, mirror.relation, mirror.inverse, true, mirrors)
  chained_by(Steps { count: 1 }, mirror.inverse, mirror.relation, true, mirrors)
}

// `first` and `second` say whether each chain swaps the ends.
pub proof fn chains_join(a: Str, b: Str, c: Str, first: Bool, second: Bool, mirrors: [Mirror]) {
  claim if are_chained(a, b, first, mirrors) and are_chained(b, c, second, mirrors) {
    are_chained(a, c, first != second, mirrors)
  }

  prove every m: Steps {
    every n: Steps {
      if are_chained_in(m.count, a, b, first, mirrors)
          and are_chained_in(n.count, b, c, second, mirrors) {
        are_chained(a, c, first != second, mirrors)
      }
    }
  } by {
    steps_add(max(m.count, 0), max(n.count, 0), a, b, c, first, second, mirrors)
  }
}

proof fn steps_add(
  m: Int,
  n: Int,
  a: Str,
  b: Str,
  c: Str,
  first: Bool,
  second: Bool,
  mirrors: [Mirror],
) {
  require m >= 0, are_chained_in(m, a, b, first, mirrors)
  require n >= 0, are_chained_in(n, b, c, second, mirrors)
  claim are_chained_in(m + n, a, c, first != second, mirrors)
  decreases m

  if m == 0 { return }
  prove every next: Text {
    if are_chained_in(m - 1, next, b, not first, mirrors) {
      are_chained_in(m + n - 1, next, c, first == second, mirrors)
    }
  } by {
    steps_add(m - 1, n, next, b, c, not first, second, mirrors)
  }
}

// Whoever owns a link owns its copies too.
pub proof fn copies_share_owners(a: Link, b: Link, mirrors: [Mirror], under_test: [Text]) {
  require are_copies(a, b, mirrors)
  claim every member: Text {
    if owns(member, b, mirrors, under_test) { owns(member, a, mirrors, under_test) }
  }

  if are_chained(a.relation, b.relation, false, mirrors) {
    chain_stays_tested(a.relation, b.relation, false, false, mirrors, under_test)
    chain_stays_tested(a.relation, b.relation, false, true, mirrors, under_test)
  }

  if are_chained(a.relation, b.relation, true, mirrors) {
    chain_stays_tested(a.relation, b.relation, true, false, mirrors, under_test)
    chain_stays_tested(a.relation, b.relation, true, true, mirrors, under_test)
  }
}

proof fn chain_stays_tested(
  a: Str,
  b: Str,
  first: Bool,
  second: Bool,
  mirrors: [Mirror],
  under_test: [Text],
) {
  require are_chained(a, b, first, mirrors)
  claim if is_tested(b, second, mirrors, under_test) {
    is_tested(a, first != second, mirrors, under_test)
  }

  prove every name in under_test {
    if are_chained(b, name, second, mirrors) { are_chained(a, name, first != second, mirrors) }
  } by {
    chains_join(a, b, name, first, second, mirrors)
  }
}
