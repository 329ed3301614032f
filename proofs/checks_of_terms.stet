// Lemmas that guard the definitions in terms.stet. Nothing calls them, and they have to stay. A
// slip in a definition could weaken the package's claims and leave them all proved, so each lemma
// says something that a definition has to imply.
part of terms

// Guards `are_copies`: a split that leaves a test link's duplicate in training breaks its claims.
pub proof fn duplicates_are_copies(link: Link, mirrors: [Mirror]) {
  claim are_copies(link, link, mirrors)
}

// Guards `are_copies`: so does one that leaves its mirror there, or its mirror's mirror.
pub proof fn mirrors_make_copies(
  link: Link,
  mirrored: Link,
  twice_mirrored: Link,
  mirrors: [Mirror],
) {
  require is_declared_mirror(link, mirrored, mirrors)
  require is_declared_mirror(mirrored, twice_mirrored, mirrors)
  claim are_copies(link, mirrored, mirrors) and are_copies(link, twice_mirrored, mirrors)

  prove are_chained_in(0, mirrored.relation, mirrored.relation, false, mirrors)
  prove are_chained_in(0, twice_mirrored.relation, twice_mirrored.relation, false, mirrors)
  prove are_chained_in(1, mirrored.relation, twice_mirrored.relation, true, mirrors)

  chained_by(Steps { count: 1 }, link.relation, mirrored.relation, true, mirrors)
  chained_by(Steps { count: 2 }, link.relation, twice_mirrored.relation, false, mirrors)
}

spec fn is_declared_mirror(a: Link, b: Link, mirrors: [Mirror]) -> Bool {
  a.from == b.to and a.to == b.from and any mirror in mirrors {
    (mirror.relation == a.relation and mirror.inverse == b.relation)
      or (mirror.relation == b.relation and mirror.inverse == a.relation)
  }
}

// Guards `degree_of`: one friendship never meets a minimum of 2, however it's written down.
pub proof fn copies_count_once(member: Str, links: [Link], mirrors: [Mirror]) {
  require links.size > 0, touches(links[0], member)
  require every link in links { are_copies(link, links[0], mirrors) }
  claim degree_of(member, links, mirrors) == 1

  if links.size > 1 { copies_count_once(member, links[..links.size - 1], mirrors) }
}

// Guards `is_forest` and `is_forest_of_pairs`: a split that leaves a whole triangle of spare links
// in training breaks its claims.
pub proof fn a_triangle_is_no_forest(a: Link, b: Link, c: Link, links: [Link], mirrors: [Mirror]) {
  require links.has(a), links.has(b), links.has(c)
  require a.to == b.from, b.to == c.from, c.to == a.from
  require a.from != b.from, b.from != c.from, c.from != a.from
  claim not is_forest(links, mirrors) and not is_forest_of_pairs(links)
}
