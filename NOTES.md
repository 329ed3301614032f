# Notes

## Open questions about the spec
- **Does the target count duplicates and mirrors?** Here it does, so a tenth of the list is a tenth
  of the list. A link whose copies would take the test part past the target isn't hidden.
- **Does a member's minimum count them?** Here it doesn't. A link and all its copies count as one,
  which is the stricter reading. A member who starts below the minimum keeps every link.
- **Is a member new if they weren't hidden, but all their links lead to hidden members?** Here they
  aren't: only hidden members are new. Training never sees such a member either, so the split lists
  them as stranded.

## Rules that must always hold
1. Every link that I pass in comes back in exactly one part. None is lost, changed or made up.
2. No duplicate or mirror of a test link is left in training.
3. When only links are hidden, members who were connected are still connected in training.
4. When only links are hidden, nobody who loses a link is left with fewer than their minimum.
5. I never get more than my target, and I'm told exactly how far short the split fell. It falls
   short only when nothing else is eligible and fits.
6. A hidden member appears nowhere in training, and each of their links is sorted by whether one
   end or both are new.
7. The same input and the same random numbers give the same split.

## Other rules
- Names of members and relations are compared byte for byte, and any text is a name, even an empty
  one.
- Mirrors chain. Two mirrors of the same relation mean the same, so their links are duplicates.
- Links between the same two members are separate unless they're duplicates or mirrors, so "ann
  likes bo" may be hidden while "ann knows bo" stays.
- A link from a member to themselves counts once toward their minimum, is never in the forest, and
  has both ends new if they're hidden.
- A member exists only through their links. A mirror or a minimum for a name that no link has is
  accepted, so that one declaration can serve many networks.
- Each member is equally likely to be hidden. Links aren't: a bridge never is, a link in a dense
  part of the network is less often protected, and one with many copies fits the target less often.
- The forest comes from a random order of the links, so not every forest is equally likely.
- Listing the same links in another order may give another split for the same seed.
