// What the scripts that split large networks share.
import holdout { Link, LinkSplit, MemberSplit, OwnerSplit }
import random

// How many links each network has. A script's argument can change that.
pub fn network_size() -> Size { Env.args().first()?.to_int() else 1_000_000 }

// Makes a split of `links`, prints how long that took, and checks that it lost none of them.
pub fn timed_split<T: Split>(label: Str, links: [Link], split_by: fn(edit random.Rng) -> T) -> T {
  var rng = random.new(1)
  start = Clock.monotonic()
  split = split_by(edit rng)
  (kept, hidden) = split.sizes()
  Console.print("{label}: hid {hidden} of {links.size} links in {Clock.monotonic() - start}")
  if kept + hidden != links.size { panic("links were lost") }
  split
}

pub trait Split {
  sizes(self) -> (Int, Int)  // How many links are in training, and how many are hidden.
}

pub LinkSplit is Split {
  fn sizes(self) -> (Int, Int) { (@train.size, @test.size) }
}

pub OwnerSplit is Split {
  fn sizes(self) -> (Int, Int) { (@train.size, @test.size) }
}

pub MemberSplit is Split {
  fn sizes(self) -> (Int, Int) { (@train.size, @one_new.size + @both_new.size) }
}
