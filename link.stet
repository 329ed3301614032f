// What callers describe their network with. Names are compared byte for byte.

// A link from one member to another, such as "ann follows bo".
pub data Link { from: Text, relation: Text, to: Text }

pub fn Link.new(take from: Text, take relation: Text, take to: Text) -> Link {
  Link { from, relation, to }
}
