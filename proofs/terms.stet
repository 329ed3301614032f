// Lemmas about the words in terms.stet. None of this is compiled.
part of terms

// A slip in `are_copies` could weaken the package's claims, so this says what it has to cover.
pub proof fn mirrors_make_copies(
  link: Link,
  mirrored: Link,
  twice_mirrored: Link,
  mirrors: [Mirror],
) {
  require is_declared_mirror(link, mirrored, mirrors)
  require is_declared_mirror(mirrored, twice_mirrored, mirrors)
  claim are_copies(link, mirrored, mirrors) and are_copies(link, twice_mirrored, mirrors)

  prove are_chained_in(0, mirrored.relation, mirrored.relation, false, mirrors)
  prove are_chained_in(0, twice_mirrored.relation, twice_mirrored.relation, false, mirrors)
  prove are_chained_in(1, mirrored.relation, twice_mirrored.relation, true, mirrors)

  chained_by(Steps { count: 1 }, link.relation, mirrored.relation, true, mirrors)
  chained_by(Steps { count: 2 }, link.relation, twice_mirrored.relation, false, mirrors)
}

pub proof fn duplicates_are_copies(link: Link, mirrors: [Mirror]) {
  claim are_copies(link, link, mirrors)

  chained_by(Steps { count: 0 }, link.relation, link.relation, false, mirrors)
}

spec fn is_declared_mirror(a: Link, b: Link, mirrors: [Mirror]) -> Bool {
  a.from == b.to and a.to == b.from and any mirror in mirrors {
    (mirror.relation == a.relation and mirror.inverse == b.relation)
      or (mirror.relation == b.relation and mirror.inverse == a.relation)
  }
}

proof fn chained_by(steps: Steps, a: Str, b: Str, is_swapped: Bool, mirrors: [Mirror]) {
  require are_chained_in(steps.count, a, b, is_swapped, mirrors)
  claim are_chained(a, b, is_swapped, mirrors)
}
