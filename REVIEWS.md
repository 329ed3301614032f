# Reviews

## 2027-01-08, of fd9d9b7
No bug was found.

### What I tried
All of it went through programs that add the package, as a user would.
- 100,000 random networks, shared among all four calls and `whole_pairs`, against a checker written
  apart from the package. They had copies, chains of mirrors, links to oneself, empty and look-alike
  names, and targets, quotas and minimums from 0 to 2^56. Every rule held, and seeds repeated.
- The 71,428 of those without `whole_pairs` gave the same results, and the same next random number,
  on afbcbab, which is from before that option.
- The ticket's cases 1 to 5 and 7, with 6,000 seeds each. Tied pairs were hidden equally often.
- A million links in 13 shapes, such as a star, a path, a grid, one huge pair, a million relations,
  a backward chain of mirrors and names of 200 bytes. No call took more than 1.5 s.

### Gaps for the owner to decide
README.md or NOTES.md names each of these, and the program does what they say. The worst come first.
"The shop" has 5,000 users and 38,878 links. Each user viewed up to 10 items, and bought
about 30% of them.
1. **A split per owner still has the leak that `whole_pairs` stops.** On the shop, with "bought"
   under test, all 2,635 test purchases had their view in training. Putting "viewed" under test too
   didn't help (1,045 of 1,045), and nothing is reported. The ticket leaves that split out, but it's
   the one for scoring a recommender. Should it get the option?
2. **With whole pairs, a minimum counts links and not neighbors, so mirrors still matter.** Take
   "follows" both ways between each two of ann, bo and cy, with a target and a minimum of 2. With no
   mirror, a pair is hidden, and two members are left with one neighbor each. With "follows"
   symmetric, nothing is hidden. And when a tenth of the shop was hidden with a minimum of 5, about
   350 tested users were left with fewer than 5 items. Should a minimum count pairs there?
3. **A minimum doesn't keep a member any link of the kind that's tested.** When a tenth of the shop
   was hidden as whole pairs, about 140 buyers lost their last purchase, and kept only views. In a
   split per owner of a ring of three "follows" links, one member always loses their only follow.
4. **A second split per owner is silent about those who own nothing any more.** On the shop, with a
   minimum of 0, 1,497 of the 4,132 buyers were in neither `test` nor `shortfalls` of the validation
   split. So leaving out those who fell short doesn't leave just those who were tested.
5. **A misspelled name in `by_member` isn't reported,** though a misspelled relation is. In a
   triangle, with a minimum of 2 for "Ann", "ann" was left with one link in two splits of three.
6. **A small target favors small pairs.** Among 540 pairs of one link and 60 of ten, a target of 20
   hid a small pair 2.4% of the time, and a large one 1.1%. With a target of 114, a tenth of the
   links, it was 10.6% and 9.5%.
7. **The forest can protect the only pair that fits.** In a triangle with pairs of one, two and two
   links, a target of 1 hid nothing for two seeds in three. The shortfall says so. The owner has
   settled this for single links, and pairs of different sizes make it likelier.

### A trap in README.md
It offered `Set.of(split.test).has(link)` for sorting your own rows. Written just so for each row,
that builds the Set each time: 40,000 rows took 7.6 s, and twice the rows took over four times as
long. With the Set built once, a million rows took 0.2 s. README.md now says to build it once.

## 2027-01-08, of 65041da
A second review, which looked where the first didn't. No bug was found in any split. One proof fails
in a program that adds the package, and that's the first item below.

### What I tried
- Changing one thing, on 5,000 networks: renaming the members, reversing and repeating the mirrors,
  giving each minimum by name, and writing out each link's duplicate or mirror with twice the
  target. No split changed.
- The exact chance of every split of 150 small networks, worked out apart from the package, against
  40,000 seeds each, for single links, whole pairs and owners. The seeds were consecutive, or 2^32
  apart. The chances matched, and `hide_members` was even when it hid 1, 20, 500 or 999 of 1,000.
- Networks whose best split is known, and data written as real files have it (below).
- A million links as a clique, as long names that differ only in the middle, with side links in
  backward chains, and with a million minimums and relations under test. No call took 2 s. Four
  million links that share no member took four to six times as long as a million.
- `stet release --scripts` of the package, and in programs that add it, `stet prove deps` and a
  release under `must not panic`. Those passed.

### For the owner to decide
The numbers go on from the first review. "The store" has 5,000 users and 17,820 purchases, and a few
of its items are far more popular than the rest. Except in 8, README.md or NOTES.md gives the rule,
and the program keeps it.

8. **A program that adds the package can't prove the rule of whole pairs from it.** This claim is
   true, and is proved if the function is in a subfolder of the package:
   ```stet
   fn split(links: [Link]) -> holdout.LinkSplit {
     claim every a in result.test {
       every b in result.train { not (a.from == b.to and a.to == b.from) }
     }

     var rng = random.new(7)
     holdout.hide_links(links, [], 2, edit rng, whole_pairs: true)
   }
   ```
   After `stet add`, both `stet prove --thorough` and `stet release` refuse it. They can't prove
   `last.size <= 1 << 48` at line 32 of the package's proofs/forest.stet. The fault may be Stet's.
   Callers' claims about sizes, the report and who stays in training were proved. One that no
   reverse of a symmetric link stays in training wasn't, for want of a step, and a caller can't name
   the words of terms.stet, which is private. Should callers be able to build on these two rules?
9. **A user and an item with the same id are one member.** Files of ratings often number both from
   0 or 1. On the store with such ids, and a quota and a minimum of 1, 443 of the 4,005 tested users
   had no purchase left in training, and 128 items had no sale. Nothing is reported. With ids like
   "u7" and "i7", there were none. Should README.md tell callers to keep the two kinds apart?
10. **A mirror that never joins two links isn't reported, if both its names are in use.** I listed
    each purchase as both "bought" and "bought by", with the user first in each, and declared that
    mirror. Of 3,564 test links, 3,240 had their twin in training, and the report was empty. Two
    names for one relation would leak in the same way. `whole_pairs` stops it.
11. **The forest can cause a large shortfall where none is needed.** Two rings run through the same
    10,000 members, so either could go with a minimum of 2. A target of 10,000 fell short by 2,303
    to 2,381 in 50 seeds. It happens with the usual minimum too: 5,000 users each bought three
    neighbors in a ring of 1,000 items, so all could spare one, and 58 to 85 went untested.
12. **The test part leans toward popular items, which flatters a score.** On the store, guessing the
    20 best sellers found 33.8% of the test purchases of a split per owner. With one purchase drawn
    evenly from each user who had two or more, it found 30.0%, or 31.7% without items that training
    never saw. NOTES.md says that links' chances differ, but README.md doesn't say what that does.
13. **Side links count as connections, even for a model that never reads them.** With each user
    "lives in" one country and each item "tagged" alike, the store's training purchases fell from 47
    connected parts into 190. Without those side links they stayed 47.
14. **One more link gives another test part for the same seed.** After one purchase was added to the
    end of the store, only 335 of the 1,782 hidden links were hidden again. So a model that was
    trained on the first split has seen most of the second's test part.
