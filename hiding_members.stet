// Hides whole members, to test predictions about newcomers. Mirrors needn't be declared for this,
// since a link's duplicates and mirrors have the same ends, and the ends decide its part.
part of holdout

// Each part has its links in the order that they were given in.
pub data MemberSplit {
  train: List<Link>,
  one_new: List<Link>,   // Between a newcomer and a member who wasn't hidden.
  both_new: List<Link>,  // Between newcomers, or from a newcomer to themselves.
  newcomers: Set<Text>,  // The members who were hidden.
  stranded: Set<Text>,   // Members who weren't hidden, but whose links all lead to newcomers.
  shortfall: Size,       // How many fewer newcomers there are than were asked for.
}

// Whether the links are sorted by how many of their ends are new, and the stranded are those others
// whom training never sees.
pub spec fn MemberSplit.is_split_of(self, links: [Link]) -> Bool {
  @train == links.filter(link => new_ends(link, @newcomers) == 0)
    and @one_new == links.filter(link => new_ends(link, @newcomers) == 1)
    and @both_new == links.filter(link => new_ends(link, @newcomers) == 2)
    and every member: Text {
      @stranded.has(member)
        == (appears_in(links, member)
          and not @newcomers.has(member)
          and not appears_in(@train, member))
    }
}

// Hides `target` random members with all their links, or every member if there are fewer. What's
// left may be disconnected, and no minimum is kept.
pub fn hide_members(links: [Link], target: Size, edit rng: random.Rng) -> MemberSplit uses nothing {
  claim result.is_split_of(links)
  claim is_permutation(result.train + result.one_new + result.both_new, links)
  claim result.newcomers.size + result.shortfall == target
  claim every member in result.newcomers {
    appears_in(links, member) and not appears_in(result.train, member)
  }

  claim if result.shortfall > 0 {
    every link in links { new_ends(link, result.newcomers) == 2 }
  }

  members = members_of(links)
  newcomers = Set.of(rng.sample(members.keys(), target))
  proof pigeonhole(newcomers.keys(), member => member, members.keys())
  prove if newcomers.size < target {
    every member in members { newcomers.has(member) }
  }

  split_around(links, members, newcomers, target)
}

// Hides the members that you name, such as those who joined after some date. A name that's in no
// link can't be hidden, and counts toward the shortfall.
pub fn hide_named_members(links: [Link], names: Set<Text>) -> MemberSplit uses nothing {
  claim result.is_split_of(links)
  claim is_permutation(result.train + result.one_new + result.both_new, links)
  claim result.newcomers.size + result.shortfall == names.size
  claim every member: Text {
    result.newcomers.has(member) == (names.has(member) and appears_in(links, member))
  }

  claim every member in names { not appears_in(result.train, member) }

  members = members_of(links)
  split_around(links, members, names.filter(name => members.has(name)), names.size)
}

fn split_around(
  links: [Link],
  members: Set<Text>,
  take newcomers: Set<Text>,
  target: Size,
) -> MemberSplit {
  proved require newcomers.size <= target
  proved require every member: Text { members.has(member) == appears_in(links, member) }
  claim result.is_split_of(links)
  claim is_permutation(result.train + result.one_new + result.both_new, links)
  claim identical(result.newcomers, old newcomers)
    and result.newcomers.size + result.shortfall == target

  var train = List<Link>(), one_new = List<Link>(), both_new = List<Link>()
  for at, link in links {
    invariant train == links[..at].filter(done => new_ends(done, newcomers) == 0)
    invariant one_new == links[..at].filter(done => new_ends(done, newcomers) == 1)
    invariant both_new == links[..at].filter(done => new_ends(done, newcomers) == 2)

    match (newcomers.has(link.from), newcomers.has(link.to)) {
      (false, false) => train.push(link)
      (true, false) | (false, true) => one_new.push(link)
      (true, true) => both_new.push(link)
    }
  }

  stranded = members.difference(newcomers).difference(members_of(train))
  shortfall = target - newcomers.size
  MemberSplit { train, one_new, both_new, newcomers, stranded, shortfall }
}

fn members_of(links: [Link]) -> Set<Text> {
  claim every member: Text { result.has(member) == appears_in(links, member) }

  var members = Set<Text>()
  for link in links {
    members.add(link.from)
    members.add(link.to)
  }

  members
}
