// Works out which relations say the same thing, once mirrors are taken into account.
part proofs/meanings

import graph
import ./link { Link, Mirror, max_mirrors }
import ./terms { Steps, are_chained, are_chained_in }

// What a relation says when it's read from a link's start, and when it's read from its end. Equal
// numbers say the same thing.
pub data Meaning { forward: Size, backward: Size }

pub spec fn Meaning.is_opposite_of(self, other: Meaning) -> Bool {
  @forward == other.backward and @backward == other.forward
}

// Returns the meaning of each link's relation. Mirrors chain, so two mirrors of one relation mean
// the same as each other, even if no link has that relation.
pub fn meanings_of(links: [Link], mirrors: [Mirror]) -> List<Meaning> {
  require mirrors.size <= max_mirrors
  claim result.size == links.size
  claim every i, a in links {
    every j, b in links {
      (not are_chained(a.relation, b.relation, false, mirrors) or result[i] == result[j])
        and (not are_chained(a.relation, b.relation, true, mirrors)
          or result[i].is_opposite_of(result[j]))
    }
  }

  // Relation number r is reading 2r when it's read forward, and 2r + 1 when it's read backward.
  var relations = Map<Text, ()>(), readings = graph.UnionFind.new()
  for at, mirror in mirrors {
    invariant every done in mirrors[..at] { is_joined(done, relations, readings) }

    relation = relations.position_or_insert(mirror.relation, ())
    inverse = relations.position_or_insert(mirror.inverse, ())
    _ = readings.union(2 * relation, 2 * inverse + 1)
    _ = readings.union(2 * relation + 1, 2 * inverse)
  }

  var meanings = List<Meaning>()
  for at, link in links {
    invariant every mirror in mirrors { is_joined(mirror, relations, readings) }
    invariant meanings.size == at
    invariant every i in 0..at { means(links[i].relation, meanings[i], relations, readings) }

    relation = relations.position_or_insert(link.relation, ())
    forward = readings.find(2 * relation)
    backward = readings.find(2 * relation + 1)
    meanings.push(Meaning { forward, backward })
  }

  prove every a in links {
    every b in links {
      every is_swapped: Bool {
        if are_chained(a.relation, b.relation, is_swapped, mirrors) {
          share_sets(a.relation, b.relation, is_swapped, relations, readings)
        }
      }
    }
  } by {
    chained_share_sets(a.relation, b.relation, is_swapped, mirrors, relations, readings)
  }

  meanings
}
