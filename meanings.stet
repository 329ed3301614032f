// Works out which relations say the same thing, once mirrors are taken into account, and which of
// the caller's names for them no link has.
part proofs/meanings

import graph
import ./link { Link, Mirror, max_mirrors }
import ./terms {
  Steps, are_chained, are_chained_in, chains_join, has_relation, is_tested, mirror_is_a_chain,
  names_in, unmatched_in, with_names,
}

// What a relation says when it's read from a link's start, and when it's read from its end. Equal
// numbers say the same thing.
pub data Meaning { forward: Size, backward: Size }

// Whether the meanings of relations `a` and `b` have equal numbers just where mirrors chain them.
pub spec fn match_chains(a: Str, b: Str, of_a: Meaning, of_b: Meaning, mirrors: [Mirror]) -> Bool {
  are_alike = are_chained(a, b, false, mirrors)
  are_opposite = are_chained(a, b, true, mirrors)
  (of_a.forward == of_b.forward) == are_alike
    and (of_a.backward == of_b.backward) == are_alike
    and (of_a.forward == of_b.backward) == are_opposite
    and (of_a.backward == of_b.forward) == are_opposite
}

// Whether `tested` has just those readings of a relation that say what one under test does.
pub spec fn match_tests(
  relation: Str,
  meaning: Meaning,
  tested: Set<Size>,
  mirrors: [Mirror],
  under_test: [Text],
) -> Bool {
  tested.has(meaning.forward) == is_tested(relation, false, mirrors, under_test)
    and tested.has(meaning.backward) == is_tested(relation, true, mirrors, under_test)
}

pub data Meanings {
  of_links: List<Meaning>,     // One for each link's relation.
  tested_readings: Set<Size>,  // What the relations under test say when they're read forward.
}

// Whether these are what the links mean, given the mirrors and the relations under test.
pub spec fn Meanings.are_those_of(
  self,
  links: [Link],
  mirrors: [Mirror],
  under_test: [Text],
) -> Bool {
  @of_links.size == links.size and every i, a in links {
    match_tests(a.relation, @of_links[i], @tested_readings, mirrors, under_test)
      and every j, b in links {
        match_chains(a.relation, b.relation, @of_links[i], @of_links[j], mirrors)
      }
  }
}

// Returns what the links mean, and the relations in a mirror or under test that no link has. Both
// come from one numbering of the names, so that no name has to be looked up twice.
pub fn read_relations(
  links: [Link],
  mirrors: [Mirror],
  under_test: [Text],
) -> (Meanings, List<Text>) {
  require mirrors.size <= max_mirrors
  claim result.0.are_those_of(links, mirrors, under_test)
  claim result.1 == unmatched_in(links, mirrors, under_test)

  var relations = join_mirrors(mirrors)
  spec joined = relations
  tested_readings = relations.read_forward(under_test)
  spec declared = relations
  (of_links, is_matched) = relations.read_links(links)
  meanings = Meanings { of_links, tested_readings }

  proof {
    more_names_keep_readings(meanings.tested_readings, under_test, declared, relations)
    readings_give_the_meanings(meanings, links, mirrors, under_test, joined, relations)
    named = with_names(names_in(mirrors), under_test)
    unflagged_are_unmatched(links, named, relations.names.keys(), is_matched, relations.names.size)
  }

  (meanings, relations.into_unmatched(is_matched))
}

// Relations are numbered in the order that they're met. Number r is reading 2r when it's read
// forward, and 2r + 1 when it's read backward. Readings that say the same thing share a set.
type Relations { names: Map<Text, ()>, readings: graph.UnionFind }

// Mirrors chain, so two mirrors of one relation mean the same, even if no link has that relation.
fn join_mirrors(mirrors: [Mirror]) -> Relations {
  proved require mirrors.size <= max_mirrors
  claim result.names.keys() == names_in(mirrors) and result.follow(mirrors)

  var relations = Map<Text, ()>(), readings = graph.UnionFind.new()
  for at, mirror in mirrors {
    invariant relations.size <= 2 * at  // So each reading fits in the UnionFind.
    invariant every done in mirrors[..at] { is_joined(done, relations, readings) }
    invariant is_justified(readings, relations.keys(), mirrors)  // And nothing else is joined.
    invariant relations.keys() == names_in(mirrors[..at])

    spec old_names = relations.keys()
    relation = relations.position_or_insert(mirror.relation, ())
    inverse = relations.position_or_insert(mirror.inverse, ())
    spec names = relations.keys()
    proof more_names_stay_justified(readings, old_names, names, mirrors)
    proof mirror_is_a_chain(mirror, mirrors)
    prove names[relation] == mirror.relation and names[inverse] == mirror.inverse

    spec before = readings
    _ = readings.union(2 * relation, 2 * inverse + 1)
    proof union_stays_justified(before, readings, 2 * relation, 2 * inverse + 1, names, mirrors)

    spec halfway = readings
    _ = readings.union(2 * relation + 1, 2 * inverse)
    proof union_stays_justified(halfway, readings, 2 * relation + 1, 2 * inverse, names, mirrors)
  }

  Relations { names: relations, readings }
}

// Returns what each of the relations says when it's read from a link's start.
fn Relations.read_forward(edit self, under_test: [Text]) -> Set<Size> {
  claim @only_add_names_to(old self)
    and @names.keys() == with_names((old @names).keys(), under_test)
  claim are_readings_of(result, under_test, @names, @readings)

  var tested = Set<Size>()
  for at, name in under_test {
    invariant @only_add_names_to(old self)
    invariant @names.keys() == with_names((old @names).keys(), under_test[..at])
    invariant are_readings_of(tested, under_test[..at], @names, @readings)

    relation = @names.position_or_insert(name, ())
    tested.add(@readings.find(2 * relation))
  }

  tested
}

// Returns each link's meaning, and a flag for each relation that was met before, which is set if a
// link has it. Keeping the flags in the Map would make a million unmatched mirrors a third slower.
fn Relations.read_links(edit self, links: [Link]) -> (List<Meaning>, List<Bool>) {
  spec named = (old @names).keys()
  claim @only_add_names_to(old self)
  claim result.0.size == links.size and result.1.size == named.size
  claim every at, link in links { means(link.relation, result.0[at], @names, @readings) }
  claim every r, name in named { result.1[r] == has_relation(links, name) }

  var meanings = List<Meaning>(), is_matched = List.filled(@names.size, false)
  meanings.reserve(links.size)
  for at, link in links {
    invariant @only_add_names_to(old self)
    invariant meanings.size == at
    invariant every r, name in named { is_matched.get(r) == has_relation(links[..at], name) }

    relation = @names.position_or_insert(link.relation, ())
    if relation < is_matched.size { is_matched[relation] = true }
    forward = @readings.find(2 * relation)
    backward = @readings.find(2 * relation + 1)
    meanings.push(Meaning { forward, backward })
  }

  (meanings, is_matched)
}

// Returns the names whose flags aren't set. Those that have no flag came from links.
fn Relations.into_unmatched(take self, is_matched: [Bool]) -> List<Text> {
  spec names = (old @names).keys()
  claim result == unflagged(names, is_matched, names.size)

  var unmatched = List<Text>()
  for at, (name, _) in take @names.into_list() {
    if is_matched.get(at) == false { unmatched.push(name) }
  }

  unmatched
}
