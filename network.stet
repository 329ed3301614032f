// Turns a caller's links into numbers, and finds who owns them and which are copies of each other.
// A copy is a duplicate or a mirror.
import random
import ./link { Link, Mirror }
import ./meanings { Meaning, Meanings }
import ./terms { are_copies, go_together, is_tested, members_in }

// A link whose ends are positions in `Network.members`. `original` is the position of the first
// link that it's a copy of, or its own position. Splits decide about originals, and the rest of
// each one's group follows. `merge_pairs` widens the groups from copies to whole pairs.
pub data Edge { from: Size, to: Size, original: Size }

// Which of a link's ends own it. A side link has no owner.
pub data Owners { from: Bool, to: Bool }

pub fn Owners.is_empty(self) -> Bool { not @from and not @to }

// Members are in the order that they first appear in, and there's an edge for each link.
pub type Network {
  pub readonly members: List<Text>,
  pub readonly edges: List<Edge>,
  pub readonly owners: List<Owners>,  // Those of each edge.
}
  claim @owners.size == @edges.size
  claim @members.size <= 1 << 32  // So their numbers fit in a UnionFind.
  claim @members.all_distinct(member => member)
  claim every edge in @edges { edge.from < @members.size and edge.to < @members.size }
  claim every at, edge in @edges { edge.original <= at and has_original(edge, @edges) }

// Whether an edge's original is its own original, and joins the same two members.
pub spec fn has_original(edge: Edge, edges: [Edge]) -> Bool {
  edges.get(edge.original) is some(first)
    and first.original == edge.original
    and ((first.from == edge.from and first.to == edge.to)
      or (first.from == edge.to and first.to == edge.from))
}

// Whether the edges are these links, with one number for each name.
pub spec fn Network.is_numbering_of(self, links: [Link]) -> Bool {
  @edges.size == links.size and every at, edge in @edges {
    @members.get(edge.from) == links[at].from and @members.get(edge.to) == links[at].to
  }
}

// Whether two edges have the same original exactly when their links have to be hidden together.
pub spec fn Network.is_grouping_of(
  self,
  links: [Link],
  mirrors: [Mirror],
  whole_pairs: Bool,
) -> Bool {
  @edges.size == links.size and every i, a in links {
    every j, b in links {
      go_together(a, b, mirrors, whole_pairs) == (@edges[i].original == @edges[j].original)
    }
  }
}

// Whether an end is flagged as an owner exactly when the link, read from there, is under test.
pub spec fn Network.flags_owners_in(
  self,
  links: [Link],
  mirrors: [Mirror],
  under_test: [Text],
) -> Bool {
  @owners.size == links.size and every at, link in links {
    @owners[at].from == is_tested(link.relation, false, mirrors, under_test)
      and @owners[at].to == is_tested(link.relation, true, mirrors, under_test)
  }
}

// What a link says, read from its lower-numbered end. Copies have the same Fact.
type Fact { low: Size, high: Size, reading: Size }

fn fact_of(from: Size, to: Size, meaning: Meaning) -> Fact {
  if from < to {
    return Fact { low: from, high: to, reading: meaning.forward }
  }

  if to < from {
    return Fact { low: to, high: from, reading: meaning.backward }
  }

  // A link from a member to themselves can be read from either end.
  Fact { low: from, high: to, reading: min(meaning.forward, meaning.backward) }
}

pub fn Network.new(links: [Link], take meanings: Meanings) -> Network {
  proved require meanings.of_links.size == links.size
  claim result.is_numbering_of(links) and result.members == members_in(links)
  claim every mirrors: List<Mirror> {
    every under_test: List<Text> {
      if (old meanings).are_those_of(links, mirrors, under_test) {
        result.is_grouping_of(links, mirrors, false)
          and result.flags_owners_in(links, mirrors, under_test)
      }
    }
  }

  Meanings { of_links, tested_readings } = take meanings
  var members = Map<Text, ()>(), originals = Map<Fact, Size>(), edges = List<Edge>()
  edges.reserve(links.size)
  for at, link in links {
    invariant edges.size == at
    invariant members.keys() == members_in(links[..at])
    invariant every i, edge in edges {
      members.position(links[i].from) == edge.from and members.position(links[i].to) == edge.to
    }

    invariant every i, edge in edges {
      originals.get(fact_of(edge.from, edge.to, of_links[i])) == edge.original
    }

    invariant every fact, i in originals {
      i < at and fact == fact_of(edges[i].from, edges[i].to, of_links[i])
    }

    from = members.position_or_insert(link.from, ())
    to = members.position_or_insert(link.to, ())
    original = originals.get_or_insert(fact_of(from, to, of_links[at]), at)
    edges.push(Edge { from, to, original })
  }

  owners = of_links.map(meaning => {
    Owners { from: tested_readings.has(meaning.forward), to: tested_readings.has(meaning.backward) }
  })

  Network { members: members.keys(), edges, owners }
}

// Makes the first link between each two members the original of all the links between them,
// whichever way they point.
pub fn Network.merge_pairs(edit self) {
  claim identical(@members, old @members)
  claim @edges.size == (old @edges).size
  claim every at, edge in @edges {
    edge.from == (old @edges)[at].from and edge.to == (old @edges)[at].to
  }

  claim @groups_pairs()

  var firsts = Map<(Size, Size), Size>()
  for at, edit edge in @edges {
    invariant every i in 0..at {
      firsts.get(pair_of(@edges[i])) == @edges[i].original and @edges[i].original <= i
    }

    invariant every pair, i in firsts { i < at and pair == pair_of(@edges[i]) }

    edge.original = firsts.get_or_insert(pair_of(edge), at)
  }
}

// Whether two edges have the same original exactly when they join the same two members.
pub spec fn Network.groups_pairs(self) -> Bool {
  every a in @edges {
    every b in @edges { (a.original == b.original) == (pair_of(a) == pair_of(b)) }
  }
}

// An edge's two members, whichever way it points.
pub fn pair_of(edge: Edge) -> (Size, Size) { (min(edge.from, edge.to), max(edge.from, edge.to)) }

// Returns the positions of the originals in a random order. The rest of each group is left out, so
// that a link's chances don't depend on how often it was written down, nor a pair's on its size.
pub fn Network.shuffled_originals(self, edit rng: random.Rng) -> List<Size> {
  claim every at in result { at < @edges.size and @edges[at].original == at }
  claim every at, edge in @edges {
    if edge.original == at { result.has(at) }
  }

  claim result.all_distinct(at => at)

  var positions = List<Size>()
  for at, edge in @edges {
    if edge.original == at { positions.push(at) }
  }

  rng.shuffle(edit positions)
  positions
}

// Returns a flag for each edge, which is set for the originals.
pub fn Network.original_flags(self) -> List<Bool> {
  claim result.size == @edges.size
  claim every at, flag in result { flag == (@edges[at].original == at) }

  List.filled_by(@edges.size, at => @edges[at].original == at)
}

// The same, for just the links under test, which are those that have an owner.
pub fn Network.original_flags_under_test(self) -> List<Bool> {
  claim @counts_links_under_test(result)

  List.filled_by(@edges.size, at => @edges[at].original == at and not @owners[at].is_empty())
}

// Whether each link under test is counted once, and no side link is.
pub spec fn Network.counts_links_under_test(self, is_counted: [Bool]) -> Bool {
  is_counted.size == @edges.size and every at, flag in is_counted {
    flag == (@edges[at].original == at and not @owners[at].is_empty())
  }
}

// How many links an original stands for, including itself, and how many of those are counted.
pub data GroupSize { links: Int, counted: Int }

// Returns the size of each original's group, at that original's position.
pub fn Network.group_sizes(self, is_counted: [Bool]) -> List<GroupSize> {
  proved require is_counted.size == @edges.size
  claim result.size == @edges.size
  claim every at, size in result { size.links == @edges.count(edge => edge.original == at) }
  claim every at, size in result {
    size.counted == counted_in_group(@edges, is_counted, at, @edges.size)
  }

  var sizes = List.filled(@edges.size, GroupSize { links: 0, counted: 0 })
  for at, edge in @edges {
    sizes[edge.original].links += 1
    if is_counted[at] { sizes[edge.original].counted += 1 }
  }

  sizes
}

// How many of the first `size` edges are counted, and have this original.
pub spec fn counted_in_group(edges: [Edge], is_counted: [Bool], original: Int, size: Int) -> Int {
  range_list(0, size).count(
    at => is_counted.get(at) == true and edges.get(at) is some(edge) and edge.original == original
  )
}

// Returns how many counted links each member is an end of.
pub fn Network.degrees(self, is_counted: [Bool]) -> List<Int> {
  proved require is_counted.size == @edges.size
  claim result.size == @members.size
  claim every member, degree in result {
    degree == range_list(0, @edges.size).count(at => is_counted_at(@edges, is_counted, at, member))
  }

  var degrees = List.filled(@members.size, 0)
  for at, edge in @edges {
    if not is_counted[at] { continue }
    degrees[edge.from] += 1
    if edge.to != edge.from { degrees[edge.to] += 1 }
  }

  degrees
}

// Whether the edge at a position is counted, and has this member at an end.
pub spec fn is_counted_at(edges: [Edge], is_counted: [Bool], at: Int, member: Int) -> Bool {
  edges.get(at) is some(edge)
    and is_counted.get(at) == true
    and (edge.from == member or edge.to == member)
}

// Whether the edge at a position is an original that has this member at an end.
pub spec fn is_original_at(edges: [Edge], at: Int, member: Int) -> Bool {
  edges.get(at) is some(edge) and edge.original == at and (edge.from == member or edge.to == member)
}

// Returns how many originals each member owns.
pub fn Network.numbers_owned(self) -> List<Int> {
  claim result.size == @members.size
  claim every member, number in result { number == @originals_owned_by(member) }

  var numbers = List.filled(@members.size, 0)
  for at, edge in @edges {
    owners = @owners[at]
    if edge.original != at or owners.is_empty() { continue }
    if edge.to == edge.from {
      numbers[edge.from] += 1  // Whichever end owns it, that's this member.
    } else {
      if owners.from { numbers[edge.from] += 1 }
      if owners.to { numbers[edge.to] += 1 }
    }
  }

  numbers
}

pub spec fn Network.originals_owned_by(self, member: Int) -> Int {
  range_list(0, @edges.size).count(at => @is_original_owned_by(at, member))
}

pub spec fn Network.is_original_owned_by(self, at: Int, member: Int) -> Bool {
  is_original_at(@edges, at, member) and @is_owned_by(at, member)
}

pub spec fn Network.is_owned_by(self, at: Int, member: Int) -> Bool {
  @edges.get(at) is some(edge)
    and @owners.get(at) is some(owners)
    and ((owners.from and edge.from == member) or (owners.to and edge.to == member))
}

// Returns the edges that nobody owns.
pub fn Network.side_edges(self) -> List<Edge> {
  claim every side in result {
    any at, edge in @edges { edge == side and @owners[at].is_empty() }
  }

  claim every at, edge in @edges {
    if @owners[at].is_empty() { result.has(edge) }
  }

  var sides = List<Edge>()
  for at, edge in @edges {
    if @owners[at].is_empty() { sides.push(edge) }
  }

  sides
}
