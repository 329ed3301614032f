# Reviews

## 2027-01-08, of fd9d9b7
No bug was found.

### What I tried
All of it went through programs that add the package, as a user would.
- 100,000 random networks, shared among all four calls and `whole_pairs`, against a checker written
  apart from the package. They had copies, chains of mirrors, links to oneself, empty and look-alike
  names, and targets, quotas and minimums from 0 to 2^56. Every rule held, and seeds repeated.
- The 71,428 of those without `whole_pairs` gave the same results, and the same next random number,
  on afbcbab, which is from before that option.
- The ticket's cases 1 to 5 and 7, with 6,000 seeds each. Tied pairs were hidden equally often.
- A million links in 13 shapes, such as a star, a path, a grid, one huge pair, a million relations,
  a backward chain of mirrors and names of 200 bytes. No call took more than 1.5 s.

### Gaps for the owner to decide
README.md or NOTES.md names each of these, and the program does what they say. The worst come first.
"The shop" has 5,000 users and 38,878 links. Each user viewed up to 10 items, and bought
about 30% of them.
1. **A split per owner still has the leak that `whole_pairs` stops.** On the shop, with "bought"
   under test, all 2,635 test purchases had their view in training. Putting "viewed" under test too
   didn't help (1,045 of 1,045), and nothing is reported. The ticket leaves that split out, but it's
   the one for scoring a recommender. Should it get the option?
2. **With whole pairs, a minimum counts links and not neighbors, so mirrors still matter.** Take
   "follows" both ways between each two of ann, bo and cy, with a target and a minimum of 2. With no
   mirror, a pair is hidden, and two members are left with one neighbor each. With "follows"
   symmetric, nothing is hidden. And when a tenth of the shop was hidden with a minimum of 5, about
   350 tested users were left with fewer than 5 items. Should a minimum count pairs there?
3. **A minimum doesn't keep a member any link of the kind that's tested.** When a tenth of the shop
   was hidden as whole pairs, about 140 buyers lost their last purchase, and kept only views. In a
   split per owner of a ring of three "follows" links, one member always loses their only follow.
4. **A second split per owner is silent about those who own nothing any more.** On the shop, with a
   minimum of 0, 1,497 of the 4,132 buyers were in neither `test` nor `shortfalls` of the validation
   split. So leaving out those who fell short doesn't leave just those who were tested.
5. **A misspelled name in `by_member` isn't reported,** though a misspelled relation is. In a
   triangle, with a minimum of 2 for "Ann", "ann" was left with one link in two splits of three.
6. **A small target favors small pairs.** Among 540 pairs of one link and 60 of ten, a target of 20
   hid a small pair 2.4% of the time, and a large one 1.1%. With a target of 114, a tenth of the
   links, it was 10.6% and 9.5%.
7. **The forest can protect the only pair that fits.** In a triangle with pairs of one, two and two
   links, a target of 1 hid nothing for two seeds in three. The shortfall says so. The owner has
   settled this for single links, and pairs of different sizes make it likelier.

### A trap in README.md
It offered `Set.of(split.test).has(link)` for sorting your own rows. Written just so for each row,
that builds the Set each time: 40,000 rows took 7.6 s, and twice the rows took over four times as
long. With the Set built once, a million rows took 0.2 s. README.md now says to build it once.
