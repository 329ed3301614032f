# Notes

## Open questions about the spec
None.

## Rules that must always hold
1. Every link that I pass in comes back in exactly one part. None is lost, changed or made up.
2. No duplicate or mirror of a test link is left in training.
3. When only links are hidden, members who were connected are still connected in training.
4. When only links are hidden, nobody who loses a link is left with fewer than their minimum.
5. Where I give a target, I never get more, and I'm told exactly how far short the split fell. It
   falls short only when every link that's left is in the forest, is needed for a minimum or doesn't
   fit. With whole pairs, that goes for every pair that's left.
6. A hidden member appears nowhere in training, and each of their links is sorted by whether one
   end or both are new.
7. The same input and the same random numbers give the same split.
8. When links are hidden, I'm told of every name in my mirrors or my relations under test that no
   link has as its relation, and of no other name.
9. That report changes no split.
10. Where I give a quota, no side link is hidden. That's a link that nobody owns. A member owns a
    link that says "that member, a relation under test, someone", as written or through mirrors.
11. No owner's quota is passed, and I'm told exactly who fell short and by how much. An owner falls
    short only when each link that they still own is in the forest, is needed for a minimum or would
    pass its other owner's quota.
12. With whole pairs, no two members have a link between them in the test part and another in
    training. A pair is all the links between the same two members, whatever their relation and
    direction. All of a member's links to themselves are one pair.
13. A seed gives the split that it always has. The one exception is a split per owner in which some
    owner is also an end of a link that only its other end owns, which rule 15 may have changed.
14. When links are hidden, I'm told of every exposed link, and of no other. That's a test link whose
    two members still have a link between them in training, whatever its relation or direction. A
    link to oneself is exposed if that member has another such link in training.
15. An owner who loses a link that they own keeps at least their minimum of links that they own,
    counting a link and its copies as one. A link that stays for that is needed for a minimum.
16. When links are hidden, I'm told of every name that has its own minimum and is at neither end of
    any link, and of no other.
17. A program that adds the package can claim that a split of whole pairs leaves no link between a
    test link's members in training, and still be proved and released.

## Other rules
- Names of members and relations are compared byte for byte, and any text is a name, even an empty
  one.
- Mirrors chain. Two mirrors of the same relation mean the same, so their links are duplicates.
- A mirror that names a relation that no link has is reported, and never refused. It still chains.
- The report gives each name once, in the order that the mirrors first give it, with a mirror's
  relation before its inverse, and then the relations under test in the order given. All the links
  count, whichever part they land in, so the seed, the target, the quota and the minimum make no
  difference to it.
- A relation under test that no link has is reported even if its mirrors give links an owner.
- An exposed link is only reported, and stays in the test part.
- The forest stays protected, even where that causes a shortfall.
- The target counts duplicates and mirrors.
- A minimum doesn't count duplicates and mirrors. A member who starts below theirs keeps every link.
- A link from a member to themselves counts once toward their minimum, and once toward their quota.
- A link and its duplicates and mirrors count as one toward the quota of each end that owns it, and
  use none of the quota of an end that doesn't.
- With a quota, only links that have an owner count toward a minimum. They count at both ends,
  whoever owns them. An owner who owns no more than their minimum keeps all of those, but can still
  lose a link that only its other end owns.
- With a quota, the forest takes all the side links that it can before any owned link.
- The owners who fell short include those who never had enough links, and nobody who owns none. They
  come in the order that members first appear in the links, with a link's start before its end.
- With a quota, neither a link's place in the list nor its number of copies changes its chance.
  Links take turns at random, and owners don't, so being listed first gives an owner no advantage.
- Only hidden members are new. The stranded, whose links all lead to them, are listed apart.
- Without whole pairs, links between the same two members are separate unless they're duplicates or
  mirrors, so "ann likes bo" may be hidden while "ann knows bo" stays. Only the split with a target
  of links has that option.
- With whole pairs, the target, the shortfall and a minimum still count links, and not pairs. A pair
  stays if all its links don't fit, or if losing them all would leave an end below its minimum.
- With whole pairs, the forest is made of pairs. Each pair gets one turn to join it and one to be
  hidden, however many links it has.
- A link from a member to themselves is never in the forest, and has both ends new if they're
  hidden. A member with no other kind of link can vanish from training if their minimum is 0.
- A member exists only through their links. A minimum for a name that no link has is accepted, and
  reported even if it's 0. A name that's given twice is reported once, where it first came.
- Each member is equally likely to be hidden. Links aren't: a bridge never is, a link in a dense
  part of the network is less often protected, and one with many copies fits the target less often.
- The forest comes from a random order of the links, so not every forest is equally likely.
- Listing the same links in another order may give another split for the same seed.
