// What callers describe their network with. Names are compared byte for byte.

// A link from one member to another, such as "ann follows bo". One name is one member, so give
// users and items that are numbered alike a prefix each, as in "u7" and "i7".
pub data Link { from: Text, relation: Text, to: Text }

pub fn Link.new(take from: Text, take relation: Text, take to: Text) -> Link {
  claim result.from == old from and result.relation == old relation and result.to == old to

  Link { from, relation, to }
}

// Says that "a `relation` b" and "b `inverse` a" are the same fact, as with "parent of" and "child
// of". It works both ways, so declare it once.
pub data Mirror { relation: Text, inverse: Text }

pub fn Mirror.new(take relation: Text, take inverse: Text) -> Mirror {
  claim result.relation == old relation and result.inverse == old inverse

  Mirror { relation, inverse }
}

// Declares a relation that's its own mirror, such as "friend of".
pub fn Mirror.symmetric(relation: Str) -> Mirror {
  claim result.relation == relation and result.inverse == relation

  Mirror { relation, inverse: relation }
}

// A mirror names two relations, each can be read two ways, and a UnionFind holds 2^32 numbers.
pub const max_mirrors = 1 << 30
