// Hides whole members, to test predictions about newcomers. Mirrors needn't be declared for this,
// since a link's duplicates and mirrors have the same ends, and the ends decide its part.
part of holdout

// Each part has its links in the order that they were given in.
pub data MemberSplit {
  train: List<Link>,
  one_new: List<Link>,   // Between a newcomer and a member who wasn't hidden.
  both_new: List<Link>,  // Between newcomers, or from a newcomer to themselves.
  newcomers: Set<Text>,  // The members who were hidden.
  stranded: Set<Text>,   // Members who weren't hidden, but whose links all lead to newcomers.
  shortfall: Size,       // How many fewer newcomers there are than were asked for.
}

// Hides `target` random members with all their links, or every member if there are fewer. What's
// left may be disconnected, and no minimum is kept.
pub fn hide_members(links: [Link], target: Size, edit rng: random.Rng) -> MemberSplit {
  members = members_of(links)
  newcomers = Set.of(rng.sample(members.keys(), target))
  split_around(links, members, newcomers, target)
}

// Hides the members that you name, such as those who joined after some date. A name that's in no
// link can't be hidden, and counts toward the shortfall.
pub fn hide_named_members(links: [Link], names: Set<Text>) -> MemberSplit {
  members = members_of(links)
  split_around(links, members, names.intersection(members), names.size)
}

fn split_around(
  links: [Link],
  members: Set<Text>,
  take newcomers: Set<Text>,
  target: Size,
) -> MemberSplit {
  var train = List<Link>(), one_new = List<Link>(), both_new = List<Link>()
  for link in links {
    match (newcomers.has(link.from), newcomers.has(link.to)) {
      (false, false) => train.push(link)
      (true, false) | (false, true) => one_new.push(link)
      (true, true) => both_new.push(link)
    }
  }

  stranded = members.difference(newcomers).difference(members_of(train))
  shortfall = target - newcomers.size
  MemberSplit { train, one_new, both_new, newcomers, stranded, shortfall }
}

fn members_of(links: [Link]) -> Set<Text> {
  var members = Set<Text>()
  for link in links {
    members.add(link.from)
    members.add(link.to)
  }

  members
}
