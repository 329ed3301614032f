// Works out which relations say the same thing, once mirrors are taken into account.
import graph
import ./link { Link, Mirror }

// What a relation says when it's read from a link's start, and when it's read from its end. Equal
// numbers say the same thing.
pub data Meaning { forward: Size, backward: Size }

// Returns the meaning of each link's relation. Mirrors chain, so two mirrors of one relation mean
// the same as each other, even if no link has that relation.
pub fn meanings_of(links: [Link], mirrors: [Mirror]) -> List<Meaning> {
  // Relation number r is reading 2r when it's read forward, and 2r + 1 when it's read backward.
  var relations = Map<Text, ()>(), readings = graph.UnionFind.new()
  for mirror in mirrors {
    relation = relations.position_or_insert(mirror.relation, ())
    inverse = relations.position_or_insert(mirror.inverse, ())
    _ = readings.union(2 * relation, 2 * inverse + 1)
    _ = readings.union(2 * relation + 1, 2 * inverse)
  }

  var meanings = List<Meaning>()
  for link in links {
    relation = relations.position_or_insert(link.relation, ())
    forward = readings.find(2 * relation)
    backward = readings.find(2 * relation + 1)
    meanings.push(Meaning { forward, backward })
  }

  meanings
}
