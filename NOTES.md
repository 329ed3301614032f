# Notes

## Open questions about the spec
None.

## Rules that must always hold
1. Every link that I pass in comes back in exactly one part. None is lost, changed or made up.
2. No duplicate or mirror of a test link is left in training.
3. When only links are hidden, members who were connected are still connected in training.
4. When only links are hidden, nobody who loses a link is left with fewer than their minimum.
5. I never get more than my target, and I'm told exactly how far short the split fell. It falls
   short only when every link that's left is in the forest, is needed for a minimum or doesn't fit.
6. A hidden member appears nowhere in training, and each of their links is sorted by whether one
   end or both are new.
7. The same input and the same random numbers give the same split.
8. When links are hidden, I'm told of every name in my mirrors that no link has as its relation, and
   of no other name.
9. That report changes no split.

## Other rules
- Names of members and relations are compared byte for byte, and any text is a name, even an empty
  one.
- Mirrors chain. Two mirrors of the same relation mean the same, so their links are duplicates.
- A mirror that names a relation that no link has is reported, and never refused. It still chains.
- The report gives each name once, in the order that the mirrors first give it, with a mirror's
  relation before its inverse. All the links count, whichever part they land in, so the seed, the
  target and the minimum make no difference to it.
- The forest stays protected, even where that causes a shortfall.
- The target counts duplicates and mirrors.
- A minimum doesn't count duplicates and mirrors. A member who starts below theirs keeps every link.
- A link from a member to themselves counts once toward their minimum.
- Only hidden members are new. The stranded, whose links all lead to them, are listed apart.
- Links between the same two members are separate unless they're duplicates or mirrors, so "ann
  likes bo" may be hidden while "ann knows bo" stays.
- A link from a member to themselves is never in the forest, and has both ends new if they're
  hidden. A member with no other kind of link can vanish from training if their minimum is 0.
- A member exists only through their links. A minimum for a name that no link has is accepted.
- Each member is equally likely to be hidden. Links aren't: a bridge never is, a link in a dense
  part of the network is less often protected, and one with many copies fits the target less often.
- The forest comes from a random order of the links, so not every forest is equally likely.
- Listing the same links in another order may give another split for the same seed.
