# Notes

## Open questions about the spec
- **Does the target count duplicates and mirrors?** Here it does, so a tenth of the list is a tenth
  of the list. A link whose copies would take the test part past the target isn't hidden.
- **Does a member's minimum count them?** Here it doesn't. A link and all its copies count as one,
  which is the stricter reading. A member who starts below the minimum keeps every link.
- **Is a member new if they weren't hidden, but all their links lead to hidden members?** Here they
  aren't: only hidden members are new. Training never sees such a member either, so the split lists
  them as stranded.

## Rules that must always hold
1. Every link that I pass in comes back in exactly one part. None is lost, changed or made up.
2. No duplicate or mirror of a test link is left in training.
3. When only links are hidden, members who were connected are still connected in training.
4. When only links are hidden, nobody who loses a link is left with fewer than their minimum.
5. I never get more than my target, and I'm told exactly how far short the split fell.
6. A hidden member appears nowhere in training, and each of their links is sorted by whether one
   end or both are new.
7. The same input and the same random numbers give the same split.
