# Notes
README.md defines the words that these rules use, such as copy, pair, owner and side link.

## Rules that must always hold
1. Every link that I pass in comes back in exactly one part. None is lost, changed or made up.
2. No copy of a test link is left in training. With whole pairs, no link of its pair is.
3. When only links are hidden, members who were connected are still connected in training.
4. When only links are hidden, nobody who loses a link is left with fewer than their minimum. An
   owner who loses a link that they own also keeps their minimum of links that they own.
5. I never get more than my target, or than an owner's quota, and I'm told exactly how far short the
   split or each owner fell. Either falls short only when each link or whole pair that's left to it
   is in the forest, is needed for a minimum, or would pass the target or another owner's quota.
6. No side link is hidden.
7. A hidden member appears nowhere in training, and each of their links is sorted by whether one
   end or both are new.
8. When links are hidden, I'm told of every exposed link, every unmatched relation and every
   unmatched member, and of no others.
9. The same input and the same random numbers give the same split.
10. A program that adds the package can claim that a split of whole pairs leaves no link between a
    test link's members in training, and still be proved and released.

## Other rules
- An unmatched relation still joins a chain of mirrors. One that's under test is reported even if
  its mirrors give links an owner.
- A member who starts below their minimum keeps every link.
- A link from a member to themselves is never in the forest. It counts once toward their minimum and
  once toward their quota, and has both ends new if they're hidden. A member with no other kind of
  link can vanish from training if their minimum is 0.
- A link that only its other end owns uses none of a member's quota, and they can lose it even if
  they can't spare one of their own.
- Not every link is equally likely to be hidden. A bridge never is, and a link in a dense part of
  the network is less often protected.
- The forest comes from a random order of the links, so not every forest is equally likely.
- Listing the same links in another order may give another split for the same seed.
