// The links that members keep, in both splits that hide links.
part of holdout

// How many links each member has to keep in training. A link counts once, however many duplicates
// and mirrors it has. A member who has no more than their minimum keeps every link.
pub data Minimum {
  links: Size = 1,
  by_member: Map<Text, Size> = Map(),  // These take the place of `links` for the members named.
}

pub fn Minimum.for_member(self, member: Str) -> Size {
  claim result == if @by_member.has(member) { @by_member[member] } else { @links }

  @by_member.get(member) else @links
}

// The names that have their own minimum and are in none of the links, in the order given.
pub spec fn Minimum.unmatched_in(self, links: [Link]) -> [Text] {
  @by_member.keys().filter(name => not appears_in(links, name))
}

fn Minimum.unmatched_among(self, members: [Text]) -> List<Text> {
  claim result == @by_member.keys().filter(name => not members.has(name))

  matched = Set.of(members.filter(member => @by_member.has(member)))
  @by_member.keys().filter(name => not matched.has(name))
}
