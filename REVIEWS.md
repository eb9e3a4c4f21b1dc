# Reviews

## 2027-01-07, at 3493202
I found no wrong answer and no panic. Two kinds of rescue take far too long.

### What I tried
All calls came from a separate program that added the package as README.md says.
- About 35,000 random assignments, repairs and rescues of up to 25 members, compared with a
  least-cost flow that I wrote from the rules, and 420,000 more of up to 60, run only for panics.
  They had overlapping teams, entries listed twice, untidy progress, odd names, and extreme seeds
  and limits.
- 1,610 small rounds with 1,000 seeds each. No review was fixed unless every best assignment has it.
- About 940 timed repairs and rescues of 20,000 members, with a changed number of reviews,
  latecomers, whole teams dropping out and second rescues. None took two seconds.
- Some 40 large rescues, changing one argument at a time, and both examples in README.md.

### Bugs
**1. A rescue takes over a minute when stand-ins cover overlapping sections.**
- Input: 100,000 members in one team, so that only stand-ins review, with three reviews each and no
  progress. In their order, the members make up sections 0 to 49, of 2,000 each. There are 50
  stand-ins with a limit of 100,000. Stand-in i covers those of sections i to i + 4 that exist, and
  has every other member in `may_not_review`.
- Right: an answer in seconds, as the ticket "Share the help evenly" asks at this size. README.md
  gives 5 to 15 seconds where the stand-ins give nearly all the reviews or have many conflicts.
- Seen: the right answer (48 give 6,000, one 4,000 and one 2,000), after 71 seconds, and 83 in a
  second run. Before help was shared, at 3fbcb36, it took 5. If the sections wrap around, so that
  everyone covers five, it takes 9, as does the input of test/large_uneven_help.stet.
- With ten reviews each and 12 sections per stand-in, it takes 95 seconds, up from 18. An ordinary
  course is slowed too. Take teams of five, ten reviews each, 10,000 random dropouts who finished
  nothing, and everyone else finished. With the stand-ins of the first input, and 1,000 volunteers for
  two more each, it takes 36 seconds, up from 5.

**2. A rescue takes two minutes when authors are short by hundreds.** Few users will ask for this
many reviews, but it's how one would say "everyone reviews everyone they may".
- Input: 1,000 members, of whom the first 500 are a team, with 999 reviews each, and no progress or
  helpers.
- Right: all 749,500 allowed reviews, in a few seconds, since there's nothing to choose. The same
  call takes 2 seconds if the team has five members, and 0.6 with 500 reviews each.
- Seen: the right answer, after 122 seconds. It was as slow at 3fbcb36.

### For the owner to decide
README.md or NOTES.md names each of these, and I saw each happen.
- **A misspelled name in `earlier` silently brings back a past pairing.** Take Ada, Ben and Cho, with
  one review each and seed 0. With Ada→Cho as earlier, Ada gets Ben. With ada→Cho she gets Cho again.
  If the ids change between rounds, the whole history is ignored. Should the caller be told?
- **Must-hold 1 of "Share the help evenly" isn't kept as worded.** It's the open question in
  NOTES.md. If Uma has room but may review none of six authors, Tam gives all six, which seems right.
  But it's also broken where it could be kept at no cost. Ada, Ben and Cho are a team, with one
  review each. Of three stand-ins with limits of 10, Tam may review nobody, Uma anybody, and Val all
  but Cho. Uma and Val are each assigned Ada and Ben. With seed 0, Uma is given Cho and ends with 2,
  against Tam's 0. Canceling both of her reviews would keep the words, but leave Val with 2.
- **Excuses can fall unevenly for no reason.** Take Ada, Ben, Cho, Dev, Eva and Fay, with the first
  four a team, two reviews each and no progress. With seed 0, a rescue excuses Cho from both reviews
  and Ada from none. With seed 1, it excuses the four from one each. Should excuses be shared too?
- **A `repair` after a rescue undoes a volunteer's help, with no error.** Five members each review
  the next, and all but Eva have finished when she drops out. A rescue gives Cho, a volunteer,
  Cho→Ada. A nightly repair then cancels that, and asks Dev, who had finished, for Dev→Ada.
