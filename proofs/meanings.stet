// The definitions and lemmas behind the claims in meanings.stet. None of this is compiled.
part of meanings

// Whether each of a mirror's relations, read forward, is in one set with the other read backward.
spec fn is_joined(mirror: Mirror, relations: Map<Text, ()>, readings: graph.UnionFind) -> Bool {
  relations.position(mirror.relation) is some(a)
    and relations.position(mirror.inverse) is some(b)
    and readings.smallest_in_set(2 * a) == readings.smallest_in_set(2 * b + 1)
    and readings.smallest_in_set(2 * a + 1) == readings.smallest_in_set(2 * b)
}

spec fn means(
  relation: Str,
  meaning: Meaning,
  relations: Map<Text, ()>,
  readings: graph.UnionFind,
) -> Bool {
  relations.position(relation) is some(r)
    and meaning.forward == readings.smallest_in_set(2 * r)
    and meaning.backward == readings.smallest_in_set(2 * r + 1)
}

// Whether two relations' readings are in the same two sets, crosswise if `is_swapped`.
spec fn share_sets(
  a: Str,
  b: Str,
  is_swapped: Bool,
  relations: Map<Text, ()>,
  readings: graph.UnionFind,
) -> Bool {
  relations.position(a) is some(r)
    and relations.position(b) is some(s)
    and readings.smallest_in_set(2 * r) == readings.smallest_in_set(2 * s + Int(is_swapped))
    and readings.smallest_in_set(2 * r + 1) == readings.smallest_in_set(2 * s + 1 - Int(is_swapped))
}

proof fn chain_shares_sets(
  steps: Int,
  a: Str,
  b: Str,
  is_swapped: Bool,
  mirrors: [Mirror],
  relations: Map<Text, ()>,
  readings: graph.UnionFind,
) {
  require every mirror in mirrors { is_joined(mirror, relations, readings) }
  require relations.has(b), are_chained_in(steps, a, b, is_swapped, mirrors)
  claim share_sets(a, b, is_swapped, relations, readings)
  decreases max(steps, 0)

  if steps <= 0 { return }
  prove every mirror in mirrors {
    if mirror.relation == a
        and are_chained_in(steps - 1, mirror.inverse, b, not is_swapped, mirrors) {
      share_sets(a, b, is_swapped, relations, readings)
    }
  } by {
    chain_shares_sets(steps - 1, mirror.inverse, b, not is_swapped, mirrors, relations, readings)
  }

  prove every mirror in mirrors {
    if mirror.inverse == a
        and are_chained_in(steps - 1, mirror.relation, b, not is_swapped, mirrors) {
      share_sets(a, b, is_swapped, relations, readings)
    }
  } by {
    chain_shares_sets(steps - 1, mirror.relation, b, not is_swapped, mirrors, relations, readings)
  }
}

proof fn chained_share_sets(
  a: Str,
  b: Str,
  is_swapped: Bool,
  mirrors: [Mirror],
  relations: Map<Text, ()>,
  readings: graph.UnionFind,
) {
  require relations.has(b), every mirror in mirrors { is_joined(mirror, relations, readings) }
  claim if are_chained(a, b, is_swapped, mirrors) {
    share_sets(a, b, is_swapped, relations, readings)
  }

  prove every steps: Steps {
    if are_chained_in(steps.count, a, b, is_swapped, mirrors) {
      share_sets(a, b, is_swapped, relations, readings)
    }
  } by {
    chain_shares_sets(steps.count, a, b, is_swapped, mirrors, relations, readings)
  }
}

// Whether two readings are the same one, or a chain of mirrors leads from one to the other.
spec fn say_the_same(x: Int, y: Int, names: [Text], mirrors: [Mirror]) -> Bool {
  opaque
  x == y
    or (0 <= x < 2 * names.size
      and 0 <= y < 2 * names.size
      and are_chained(names[x / 2], names[y / 2], x % 2 != y % 2, mirrors))
}

// Whether the mirrors account for each two readings that share a set.
spec fn is_justified(readings: graph.UnionFind, names: [Text], mirrors: [Mirror]) -> Bool {
  every x: Int {
    every y: Int {
      if readings.smallest_in_set(x) == readings.smallest_in_set(y) {
        say_the_same(x, y, names, mirrors)
      }
    }
  }
}

proof fn sayings_join(x: Int, y: Int, z: Int, names: [Text], mirrors: [Mirror]) {
  claim if say_the_same(x, y, names, mirrors) and say_the_same(y, z, names, mirrors) {
    say_the_same(x, z, names, mirrors)
  }

  if 0 <= x < 2 * names.size and 0 <= y < 2 * names.size and 0 <= z < 2 * names.size {
    chains_join(names[x / 2], names[y / 2], names[z / 2], x % 2 != y % 2, y % 2 != z % 2, mirrors)
  }
}

proof fn more_names_stay_justified(
  readings: graph.UnionFind,
  names: [Text],
  more: [Text],
  mirrors: [Mirror],
) {
  require is_justified(readings, names, mirrors), names.size <= more.size
  require every at, name in names { more[at] == name }
  claim is_justified(readings, more, mirrors)
}

spec fn share_a_set(x: Int, y: Int, sets: graph.UnionFind) -> Bool {
  sets.smallest_in_set(x) == sets.smallest_in_set(y)
}

proof fn union_stays_justified(
  before: graph.UnionFind,
  after: graph.UnionFind,
  a: Size,
  b: Size,
  names: [Text],
  mirrors: [Mirror],
) {
  require is_justified(before, names, mirrors)
  require say_the_same(a, b, names, mirrors), say_the_same(b, a, names, mirrors)
  require every x: Int {
    every y: Int {
      if share_a_set(x, y, after) {
        share_a_set(x, y, before)
          or (share_a_set(x, a, before) and share_a_set(b, y, before))
          or (share_a_set(x, b, before) and share_a_set(a, y, before))
      }
    }
  }

  claim is_justified(after, names, mirrors)

  prove every x: Int {
    every y: Int {
      if share_a_set(x, y, after) { say_the_same(x, y, names, mirrors) }
    }
  } by {
    // The chain runs from x through a and b to y, or else through b and a.
    sayings_join(x, a, b, names, mirrors)
    sayings_join(x, b, y, names, mirrors)
    sayings_join(x, b, a, names, mirrors)  // The second way, as far as a.
    sayings_join(x, a, y, names, mirrors)  // And on to y.
  }
}

proof fn meanings_match_chains(
  a: Str,
  b: Str,
  of_a: Meaning,
  of_b: Meaning,
  mirrors: [Mirror],
  relations: Map<Text, ()>,
  readings: graph.UnionFind,
) {
  require means(a, of_a, relations, readings), means(b, of_b, relations, readings)
  require every mirror in mirrors { is_joined(mirror, relations, readings) }
  require is_justified(readings, relations.keys(), mirrors)
  claim match_chains(a, b, of_a, of_b, mirrors)

  chained_share_sets(a, b, false, mirrors, relations, readings)
  chained_share_sets(a, b, true, mirrors, relations, readings)
}

// Whether `tested` has the forward reading of each of the names, and nothing else.
spec fn are_readings_of(
  tested: Set<Size>,
  names: [Text],
  relations: Map<Text, ()>,
  readings: graph.UnionFind,
) -> Bool {
  (every name in names {
    relations.position(name) is some(r) and tested.has(readings.smallest_in_set(2 * r))
  })
    and every reading: Size {
      if tested.has(reading) {
        any name in names {
          relations.position(name) is some(r) and readings.smallest_in_set(2 * r) == reading
        }
      }
    }
}

proof fn meaning_matches_tests(
  relation: Str,
  meaning: Meaning,
  tested: Set<Size>,
  mirrors: [Mirror],
  under_test: [Text],
  relations: Map<Text, ()>,
  readings: graph.UnionFind,
) {
  require means(relation, meaning, relations, readings)
  require are_readings_of(tested, under_test, relations, readings)
  require every mirror in mirrors { is_joined(mirror, relations, readings) }
  require is_justified(readings, relations.keys(), mirrors)
  claim match_tests(relation, meaning, tested, mirrors, under_test)

  prove every name in under_test {
    relations.position(name) is some(r)
      and (meaning.forward == readings.smallest_in_set(2 * r))
        == are_chained(relation, name, false, mirrors)
      and (meaning.backward == readings.smallest_in_set(2 * r))
        == are_chained(relation, name, true, mirrors)
  } by {
    chained_share_sets(relation, name, false, mirrors, relations, readings)
    chained_share_sets(relation, name, true, mirrors, relations, readings)
  }
}

// Whether the mirrors are joined, and nothing else is.
spec fn Relations.follow(self, mirrors: [Mirror]) -> Bool {
  is_justified(@readings, @names.keys(), mirrors)
    and every mirror in mirrors { is_joined(mirror, @names, @readings) }
}

// Whether the earlier names have kept their numbers, and the readings their sets.
spec fn Relations.only_add_names_to(self, earlier: Relations) -> Bool {
  earlier.names.keys().is_prefix_of(@names.keys()) and every x: Int {
    @readings.smallest_in_set(x) == earlier.readings.smallest_in_set(x)
  }
}

proof fn more_names_keep_readings(
  tested: Set<Size>,
  under_test: [Text],
  earlier: Relations,
  later: Relations,
) {
  require later.only_add_names_to(earlier)
  require are_readings_of(tested, under_test, earlier.names, earlier.readings)
  claim are_readings_of(tested, under_test, later.names, later.readings)
}

proof fn readings_give_the_meanings(
  meanings: Meanings,
  links: [Link],
  mirrors: [Mirror],
  under_test: [Text],
  joined: Relations,
  relations: Relations,
) {
  spec names = relations.names
  spec readings = relations.readings

  require joined.follow(mirrors), relations.only_add_names_to(joined)
  require are_readings_of(meanings.tested_readings, under_test, names, readings)
  require meanings.of_links.size == links.size
  require every at, link in links { means(link.relation, meanings.of_links[at], names, readings) }

  claim meanings.are_those_of(links, mirrors, under_test)

  Meanings { of_links, tested_readings } = meanings
  more_names_stay_justified(readings, joined.names.keys(), names.keys(), mirrors)
  prove relations.follow(mirrors)
  prove every i, a in links {
    every j, b in links {
      match_chains(a.relation, b.relation, of_links[i], of_links[j], mirrors)
    }
  } by {
    meanings_match_chains(
      a.relation,
      b.relation,
      of_links[i],
      of_links[j],
      mirrors,
      names,
      readings,
    )
  }

  prove every at, link in links {
    match_tests(link.relation, of_links[at], tested_readings, mirrors, under_test)
  } by {
    meaning_matches_tests(
      link.relation,
      of_links[at],
      tested_readings,
      mirrors,
      under_test,
      names,
      readings,
    )
  }
}

// Those of the first `size` names that have a flag that isn't set.
spec fn unflagged(names: [Text], flags: [Bool], size: Int) -> [Text] {
  if size <= 0 { return [] }
  earlier = unflagged(names, flags, size - 1)
  name = names.get(size - 1) else return earlier
  if flags.get(size - 1) == false { earlier + [name] } else { earlier }
}

proof fn unflagged_are_unmatched(
  links: [Link],
  named: [Text],
  names: [Text],
  is_matched: [Bool],
  size: Int,
) {
  require named.is_prefix_of(names), is_matched.size == named.size, size >= 0
  require every r, name in named { is_matched[r] == has_relation(links, name) }
  claim unflagged(names, is_matched, size)
    == named[..min(size, named.size)].filter(name => not has_relation(links, name))
  decreases size

  if size > 0 {
    unflagged_are_unmatched(links, named, names, is_matched, size - 1)
  }
}
