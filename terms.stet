// The words that the package's claims are stated in. The code calls none of them.
import ./link { Link, Mirror }

pub spec fn touches(link: Link, member: Str) -> Bool { link.from == member or link.to == member }

pub spec fn appears_in(links: [Link], member: Str) -> Bool {
  any link in links { touches(link, member) }
}

// How many of a link's two ends are among the newcomers.
pub spec fn new_ends(link: Link, newcomers: Set<Text>) -> Int {
  Int(newcomers.has(link.from)) + Int(newcomers.has(link.to))
}

// Whether two links are duplicates, or are declared to be mirrors of each other.
pub spec fn are_copies(a: Link, b: Link, mirrors: [Mirror]) -> Bool {
  a == b or (a.from == b.to and a.to == b.from and are_mirrored(a.relation, b.relation, mirrors))
}

pub spec fn are_mirrored(a: Str, b: Str, mirrors: [Mirror]) -> Bool {
  any mirror in mirrors {
    (mirror.relation == a and mirror.inverse == b) or (mirror.relation == b and mirror.inverse == a)
  }
}

// Whether no link leads from a member of `group` to anyone outside it. Two members are connected
// exactly when no such group has one of them without the other.
pub spec fn is_cut_off(group: Set<Text>, links: [Link]) -> Bool {
  every link in links { group.has(link.from) == group.has(link.to) }
}
