// The words that the package's claims are stated in. The code calls none of them.
import ./link { Link }

pub spec fn touches(link: Link, member: Str) -> Bool { link.from == member or link.to == member }

pub spec fn appears_in(links: [Link], member: Str) -> Bool {
  any link in links { touches(link, member) }
}

// How many of a link's two ends are among the newcomers.
pub spec fn new_ends(link: Link, newcomers: Set<Text>) -> Int {
  Int(newcomers.has(link.from)) + Int(newcomers.has(link.to))
}
