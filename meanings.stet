// Works out which relations say the same thing, once mirrors are taken into account.
import graph
import ./link { Link, Mirror, max_mirrors }
import ./terms { are_mirrored }

// What a relation says when it's read from a link's start, and when it's read from its end. Equal
// numbers say the same thing.
pub data Meaning { forward: Size, backward: Size }

pub spec fn Meaning.is_opposite_of(self, other: Meaning) -> Bool {
  @forward == other.backward and @backward == other.forward
}

// Returns the meaning of each link's relation. Mirrors chain, so two mirrors of one relation mean
// the same as each other, even if no link has that relation.
pub fn meanings_of(links: [Link], mirrors: [Mirror]) -> List<Meaning> {
  require mirrors.size <= max_mirrors
  claim result.size == links.size
  claim every i, a in links {
    every j, b in links {
      (a.relation != b.relation or result[i] == result[j])
        and (not are_mirrored(a.relation, b.relation, mirrors)
          or result[i].is_opposite_of(result[j]))
    }
  }

  // Relation number r is reading 2r when it's read forward, and 2r + 1 when it's read backward.
  var relations = Map<Text, ()>(), readings = graph.UnionFind.new()
  for at, mirror in mirrors {
    invariant every done in mirrors[..at] { is_joined(done, relations, readings) }

    relation = relations.position_or_insert(mirror.relation, ())
    inverse = relations.position_or_insert(mirror.inverse, ())
    _ = readings.union(2 * relation, 2 * inverse + 1)
    _ = readings.union(2 * relation + 1, 2 * inverse)
  }

  var meanings = List<Meaning>()
  for at, link in links {
    invariant every mirror in mirrors { is_joined(mirror, relations, readings) }
    invariant meanings.size == at
    invariant every i in 0..at { means(links[i].relation, meanings[i], relations, readings) }

    relation = relations.position_or_insert(link.relation, ())
    forward = readings.find(2 * relation)
    backward = readings.find(2 * relation + 1)
    meanings.push(Meaning { forward, backward })
  }

  meanings
}

// Whether each of a mirror's relations, read forward, is in one set with the other read backward.
spec fn is_joined(mirror: Mirror, relations: Map<Text, ()>, readings: graph.UnionFind) -> Bool {
  relations.position(mirror.relation) is some(a)
    and relations.position(mirror.inverse) is some(b)
    and readings.smallest_in_set(2 * a) == readings.smallest_in_set(2 * b + 1)
    and readings.smallest_in_set(2 * a + 1) == readings.smallest_in_set(2 * b)
}

spec fn means(
  relation: Str,
  meaning: Meaning,
  relations: Map<Text, ()>,
  readings: graph.UnionFind,
) -> Bool {
  relations.position(relation) is some(r)
    and meaning.forward == readings.smallest_in_set(2 * r)
    and meaning.backward == readings.smallest_in_set(2 * r + 1)
}
