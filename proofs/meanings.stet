// The definitions and lemmas behind the claims in meanings.stet. None of this is compiled.
part of meanings

// Whether each of a mirror's relations, read forward, is in one set with the other read backward.
spec fn is_joined(mirror: Mirror, relations: Map<Text, ()>, readings: graph.UnionFind) -> Bool {
  relations.position(mirror.relation) is some(a)
    and relations.position(mirror.inverse) is some(b)
    and readings.smallest_in_set(2 * a) == readings.smallest_in_set(2 * b + 1)
    and readings.smallest_in_set(2 * a + 1) == readings.smallest_in_set(2 * b)
}

spec fn means(
  relation: Str,
  meaning: Meaning,
  relations: Map<Text, ()>,
  readings: graph.UnionFind,
) -> Bool {
  relations.position(relation) is some(r)
    and meaning.forward == readings.smallest_in_set(2 * r)
    and meaning.backward == readings.smallest_in_set(2 * r + 1)
}

// Whether two relations' readings are in the same two sets, crosswise if `is_swapped`.
spec fn share_sets(
  a: Str,
  b: Str,
  is_swapped: Bool,
  relations: Map<Text, ()>,
  readings: graph.UnionFind,
) -> Bool {
  relations.position(a) is some(r)
    and relations.position(b) is some(s)
    and readings.smallest_in_set(2 * r) == readings.smallest_in_set(2 * s + Int(is_swapped))
    and readings.smallest_in_set(2 * r + 1) == readings.smallest_in_set(2 * s + 1 - Int(is_swapped))
}

proof fn chain_shares_sets(
  steps: Int,
  a: Str,
  b: Str,
  is_swapped: Bool,
  mirrors: [Mirror],
  relations: Map<Text, ()>,
  readings: graph.UnionFind,
) {
  require every mirror in mirrors { is_joined(mirror, relations, readings) }
  require relations.has(b), are_chained_in(steps, a, b, is_swapped, mirrors)
  claim share_sets(a, b, is_swapped, relations, readings)
  decreases max(steps, 0)

  if steps <= 0 { return }
  prove every mirror in mirrors {
    if mirror.relation == a
        and are_chained_in(steps - 1, mirror.inverse, b, not is_swapped, mirrors) {
      share_sets(a, b, is_swapped, relations, readings)
    }
  } by {
    chain_shares_sets(steps - 1, mirror.inverse, b, not is_swapped, mirrors, relations, readings)
  }

  prove every mirror in mirrors {
    if mirror.inverse == a
        and are_chained_in(steps - 1, mirror.relation, b, not is_swapped, mirrors) {
      share_sets(a, b, is_swapped, relations, readings)
    }
  } by {
    chain_shares_sets(steps - 1, mirror.relation, b, not is_swapped, mirrors, relations, readings)
  }
}

proof fn chained_share_sets(
  a: Str,
  b: Str,
  is_swapped: Bool,
  mirrors: [Mirror],
  relations: Map<Text, ()>,
  readings: graph.UnionFind,
) {
  require relations.has(b), every mirror in mirrors { is_joined(mirror, relations, readings) }
  claim if are_chained(a, b, is_swapped, mirrors) {
    share_sets(a, b, is_swapped, relations, readings)
  }

  prove every steps: Steps {
    if are_chained_in(steps.count, a, b, is_swapped, mirrors) {
      share_sets(a, b, is_swapped, relations, readings)
    }
  } by {
    chain_shares_sets(steps.count, a, b, is_swapped, mirrors, relations, readings)
  }
}
