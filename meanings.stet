// Works out which relations say the same thing, once mirrors are taken into account.
part proofs/meanings

import graph
import ./link { Link, Mirror, max_mirrors }
import ./terms {
  Steps, are_chained, are_chained_in, chains_join, has_relation, is_tested, mirror_is_a_chain,
  names_in, unmatched_in, with_names,
}

// What a relation says when it's read from a link's start, and when it's read from its end. Equal
// numbers say the same thing.
pub data Meaning { forward: Size, backward: Size }

// Whether the meanings of relations `a` and `b` have equal numbers just where mirrors chain them.
pub spec fn match_chains(a: Str, b: Str, of_a: Meaning, of_b: Meaning, mirrors: [Mirror]) -> Bool {
  are_alike = are_chained(a, b, false, mirrors)
  are_opposite = are_chained(a, b, true, mirrors)
  (of_a.forward == of_b.forward) == are_alike
    and (of_a.backward == of_b.backward) == are_alike
    and (of_a.forward == of_b.backward) == are_opposite
    and (of_a.backward == of_b.forward) == are_opposite
}

// Whether `tested` has just those readings of a relation that say what one under test does.
pub spec fn match_tests(
  relation: Str,
  meaning: Meaning,
  tested: Set<Size>,
  mirrors: [Mirror],
  under_test: [Text],
) -> Bool {
  tested.has(meaning.forward) == is_tested(relation, false, mirrors, under_test)
    and tested.has(meaning.backward) == is_tested(relation, true, mirrors, under_test)
}

pub data Meanings {
  of_links: List<Meaning>,  // One for each link's relation.
  under_test: Set<Size>,    // What the relations under test say when they're read forward.
  unmatched: List<Text>,    // The relations in a mirror or under test that no link has.
}

// Mirrors chain, so two mirrors of one relation mean the same, even if no link has that relation.
pub fn meanings_of(links: [Link], mirrors: [Mirror], under_test: [Text]) -> Meanings {
  require mirrors.size <= max_mirrors
  claim result.of_links.size == links.size
  claim every i, a in links {
    every j, b in links {
      match_chains(a.relation, b.relation, result.of_links[i], result.of_links[j], mirrors)
    }
  }

  claim every at, link in links {
    match_tests(link.relation, result.of_links[at], result.under_test, mirrors, under_test)
  }

  claim result.unmatched == unmatched_in(links, mirrors, under_test)

  // Relation number r is reading 2r when it's read forward, and 2r + 1 when it's read backward.
  var relations = Map<Text, ()>(), readings = graph.UnionFind.new()
  for at, mirror in mirrors {
    invariant relations.size <= 2 * at  // So each reading fits in the UnionFind.
    invariant every done in mirrors[..at] { is_joined(done, relations, readings) }
    invariant is_justified(readings, relations.keys(), mirrors)  // And nothing else is joined.
    invariant relations.keys() == names_in(mirrors[..at])

    spec old_names = relations.keys()
    relation = relations.position_or_insert(mirror.relation, ())
    inverse = relations.position_or_insert(mirror.inverse, ())
    spec names = relations.keys()
    proof more_names_stay_justified(readings, old_names, names, mirrors)
    proof mirror_is_a_chain(mirror, mirrors)
    prove names[relation] == mirror.relation and names[inverse] == mirror.inverse

    spec before = readings
    _ = readings.union(2 * relation, 2 * inverse + 1)
    proof union_stays_justified(before, readings, 2 * relation, 2 * inverse + 1, names, mirrors)

    spec halfway = readings
    _ = readings.union(2 * relation + 1, 2 * inverse)
    proof union_stays_justified(halfway, readings, 2 * relation + 1, 2 * inverse, names, mirrors)
  }

  var tested = Set<Size>()
  for at, name in under_test {
    invariant every mirror in mirrors { is_joined(mirror, relations, readings) }
    invariant is_justified(readings, relations.keys(), mirrors)
    invariant relations.keys() == with_names(names_in(mirrors), under_test[..at])
    invariant are_readings_of(tested, under_test[..at], relations, readings)

    spec old_names = relations.keys()
    relation = relations.position_or_insert(name, ())
    proof more_names_stay_justified(readings, old_names, relations.keys(), mirrors)
    tested.add(readings.find(2 * relation))
  }

  // The names so far have the first numbers, and each has a flag that's set once a link has it.
  // Keeping the flags in the Map would make a million unmatched mirrors a third slower.
  spec named = with_names(names_in(mirrors), under_test)
  var meanings = List<Meaning>(), is_matched = List.filled(relations.size, false)
  for at, link in links {
    invariant every mirror in mirrors { is_joined(mirror, relations, readings) }
    invariant are_readings_of(tested, under_test, relations, readings)
    invariant meanings.size == at
    invariant every i in 0..at { means(links[i].relation, meanings[i], relations, readings) }
    invariant relations.size >= named.size and relations.keys()[..named.size] == named
    invariant every r, name in named { is_matched.get(r) == has_relation(links[..at], name) }

    spec old_names = relations.keys()
    relation = relations.position_or_insert(link.relation, ())
    if relation < is_matched.size { is_matched[relation] = true }
    proof more_names_stay_justified(readings, old_names, relations.keys(), mirrors)
    forward = readings.find(2 * relation)
    backward = readings.find(2 * relation + 1)
    meanings.push(Meaning { forward, backward })
  }

  prove every i, a in links {
    every j, b in links {
      match_chains(a.relation, b.relation, meanings[i], meanings[j], mirrors)
    }
  } by {
    meanings_match_chains(
      a.relation,
      b.relation,
      meanings[i],
      meanings[j],
      mirrors,
      relations,
      readings,
    )
  }

  prove every at, link in links {
    match_tests(link.relation, meanings[at], tested, mirrors, under_test)
  } by {
    meaning_matches_tests(
      link.relation,
      meanings[at],
      tested,
      mirrors,
      under_test,
      relations,
      readings,
    )
  }

  var unmatched = List<Text>()
  for at, (name, _) in take relations.into_list() {
    invariant unmatched
      == named[..min(at, named.size)].filter(done => not has_relation(links, done))

    if is_matched.get(at) == false { unmatched.push(name) }
  }

  Meanings { of_links: meanings, under_test: tested, unmatched }
}
