// Turns a caller's links into numbers, and finds the links that are copies of each other.
import ./link { Link }

// A link whose ends are positions in `Network.members`. `original` is the position of the first
// link that it's a copy of, or its own position. Splits decide about originals, and copies follow.
pub data Edge { from: Size, to: Size, original: Size }

// Members are in the order that they first appear in, and there's an edge for each link.
pub data Network { members: List<Text>, edges: List<Edge> }

// Two links are copies exactly when they have the same Fact.
type Fact { from: Size, relation: Size, to: Size }

pub fn Network.new(links: [Link]) -> Network {
  var members = Map<Text, ()>(), relations = Map<Text, ()>()
  var originals = Map<Fact, Size>(), edges = List<Edge>()
  for at, link in links {
    from = members.position_or_insert(link.from, ())
    to = members.position_or_insert(link.to, ())
    relation = relations.position_or_insert(link.relation, ())
    original = originals.get_or_insert(Fact { from, relation, to }, at)
    edges.push(Edge { from, to, original })
  }

  Network { members: members.keys(), edges }
}
