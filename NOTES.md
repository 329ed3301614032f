# Notes

## Open questions about the spec
- **May the forest be changed to avoid a shortfall?** Here it isn't, since the spec protects a random
  one. That's costly when minimums are above 1. On a network of 1,000 links and about 500 members,
  with a minimum of 2, a split stopped at 374 links, though 92 more could have gone with everyone
  still connected and at their minimum. The best of 1,000 draws hid 388. The alternative is a second
  pass, only after a shortfall, that hides forest links whose ends are joined some other way.
- **Does the target count duplicates and mirrors?** Here it does, so a tenth of the list is a tenth
  of the list. A link whose copies would take the test part past the target isn't hidden, and that
  skews the sample. With a target of 20 among some 200 links, one that was listed ten times was
  hidden in 6% of splits, and one listed once in 10%. Counting distinct links would remove the skew,
  but `test` could then be longer than the target.
- **Does a member's minimum count them?** Here it doesn't. A link and all its copies count as one,
  which is the stricter reading. A member who starts below the minimum keeps every link.
- **Is a member new if they weren't hidden, but all their links lead to hidden members?** Here they
  aren't: only hidden members are new. Training never sees such a member either, so the split lists
  them as stranded. Hiding 100 members of the 1,000-link network left 19 of the 321 links in
  `one_new` with neither end in training. The alternative is to put those in `both_new`.
- **Should a mirror that matches no link be refused?** Here it's accepted, so that one declaration
  can serve many networks. But a misspelled relation then leaks silently: in one trial, 184 of 200
  test links had their reverse in training. The alternative is to fail unless the caller allows it.
- **Does a link from a member to themselves count toward their minimum?** Here it counts once, so a
  member with a minimum of 2 can be left with that and one neighbor. The alternative is to count
  only links to others.

## Rules that must always hold
1. Every link that I pass in comes back in exactly one part. None is lost, changed or made up.
2. No duplicate or mirror of a test link is left in training.
3. When only links are hidden, members who were connected are still connected in training.
4. When only links are hidden, nobody who loses a link is left with fewer than their minimum.
5. I never get more than my target, and I'm told exactly how far short the split fell. It falls
   short only when every link that's left is in the forest, is needed for a minimum or doesn't fit.
6. A hidden member appears nowhere in training, and each of their links is sorted by whether one
   end or both are new.
7. The same input and the same random numbers give the same split.

## Other rules
- Names of members and relations are compared byte for byte, and any text is a name, even an empty
  one.
- Mirrors chain. Two mirrors of the same relation mean the same, so their links are duplicates.
- Links between the same two members are separate unless they're duplicates or mirrors, so "ann
  likes bo" may be hidden while "ann knows bo" stays.
- A link from a member to themselves is never in the forest, and has both ends new if they're
  hidden. A member with no other kind of link can vanish from training if their minimum is 0.
- A member exists only through their links. A minimum for a name that no link has is accepted.
- Each member is equally likely to be hidden. Links aren't: a bridge never is, a link in a dense
  part of the network is less often protected, and one with many copies fits the target less often.
- The forest comes from a random order of the links, so not every forest is equally likely.
- Listing the same links in another order may give another split for the same seed.
