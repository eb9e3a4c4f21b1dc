# Reviews

## 2027-01-07, at 3493202
I found no wrong answer and no panic. Two kinds of rescue take far too long.

### What I tried
All calls came from a separate program that added the package as README.md says.
- About 35,000 random assignments, repairs and rescues of up to 25 members, compared with a
  least-cost flow that I wrote from the rules, and 420,000 more of up to 60, run only for panics.
  They had overlapping teams, entries listed twice, untidy progress, odd names, and extreme seeds
  and limits.
- 1,610 small rounds with 1,000 seeds each. No review was fixed unless every best assignment has it.
- About 940 timed repairs and rescues of 20,000 members, with a changed number of reviews,
  latecomers, whole teams dropping out and second rescues. None took two seconds.
- Some 40 large rescues, changing one argument at a time, and both examples in README.md.

### Bugs
**1. A rescue takes over a minute when stand-ins cover overlapping sections.**
- Input: 100,000 members in one team, so that only stand-ins review, with three reviews each and no
  progress. In their order, the members make up sections 0 to 49, of 2,000 each. There are 50
  stand-ins with a limit of 100,000. Stand-in i covers those of sections i to i + 4 that exist, and
  has every other member in `may_not_review`.
- Right: an answer in seconds, as the ticket "Share the help evenly" asks at this size. README.md
  gives 5 to 15 seconds where the stand-ins give nearly all the reviews or have many conflicts.
- Seen: the right answer (48 give 6,000, one 4,000 and one 2,000), after 71 seconds, and 83 in a
  second run. Before help was shared, at 3fbcb36, it took 5. If the sections wrap around, so that
  everyone covers five, it takes 9, as does the input of test/large_uneven_help.stet.
- With ten reviews each and 12 sections per stand-in, it takes 95 seconds, up from 18. An ordinary
  course is slowed too. Take teams of five, ten reviews each, 10,000 random dropouts who finished
  nothing, and everyone else finished. With the stand-ins of the first input, and 1,000 volunteers for
  two more each, it takes 36 seconds, up from 5.

**2. A rescue takes two minutes when authors are short by hundreds.** Few users will ask for this
many reviews, but it's how one would say "everyone reviews everyone they may".
- Input: 1,000 members, of whom the first 500 are a team, with 999 reviews each, and no progress or
  helpers.
- Right: all 749,500 allowed reviews, in a few seconds, since there's nothing to choose. The same
  call takes 2 seconds if the team has five members, and 0.6 with 500 reviews each.
- Seen: the right answer, after 122 seconds. It was as slow at 3fbcb36.

### For the owner to decide
README.md or NOTES.md names each of these, and I saw each happen.
- **A misspelled name in `earlier` silently brings back a past pairing.** Take Ada, Ben and Cho, with
  one review each and seed 0. With Ada→Cho as earlier, Ada gets Ben. With ada→Cho she gets Cho again.
  If the ids change between rounds, the whole history is ignored. Should the caller be told?
- **Must-hold 1 of "Share the help evenly" isn't kept as worded.** It's the open question in
  NOTES.md. If Uma has room but may review none of six authors, Tam gives all six, which seems right.
  But it's also broken where it could be kept at no cost. Ada, Ben and Cho are a team, with one
  review each. Of three stand-ins with limits of 10, Tam may review nobody, Uma anybody, and Val all
  but Cho. Uma and Val are each assigned Ada and Ben. With seed 0, Uma is given Cho and ends with 2,
  against Tam's 0. Canceling both of her reviews would keep the words, but leave Val with 2.
- **Excuses can fall unevenly for no reason.** Take Ada, Ben, Cho, Dev, Eva and Fay, with the first
  four a team, two reviews each and no progress. With seed 0, a rescue excuses Cho from both reviews
  and Ada from none. With seed 1, it excuses the four from one each. Should excuses be shared too?
- **A `repair` after a rescue undoes a volunteer's help, with no error.** Five members each review
  the next, and all but Eva have finished when she drops out. A rescue gives Cho, a volunteer,
  Cho→Ada. A nightly repair then cancels that, and asks Dev, who had finished, for Dev→Ada.

## 2027-01-07, at c4ec9f0
A second review, of what the first left out. I found no answer that breaks a checked rule, and no
panic. But a secret seed doesn't keep a second round secret, and one rare kind of repair is slow.

### What I tried
All calls came from a separate program that added the package as README.md says.
- Two or three rounds in a row, with the seed kept or changed, 1,000 times for each of a dozen
  classes. I counted how often each review came up, and what a member could work out.
- About 430,000 nightly repairs and rescues, in rounds of up to 12 that I followed for up to eight
  nights, and 128,000 more second repairs, many after spare reviews or a lowered number. None failed
  on a night when people had only finished what they were assigned.
- Timed courses of up to 150 weeks, 500 reviews each, and 100,000 members with 20 sets of teams,
  merged teams, a lowered number, 90% dropouts, everyone a volunteer or 5,000 stand-ins. None of
  those calls took 15 seconds. I also tried millions of forbidden pairs, and 2^56 reviews each.

### Bugs
**1. If the seed is kept for a second round, that round can be foretold without knowing the seed.**
- Input: members m0 to m299, in teams of three in that order, with three reviews each and a random
  60-bit seed. Assign, add the answer to `earlier`, and assign again with the same seed, as
  demo/main.stet does for its second week.
- Right: nobody can foretell a review while the seed is secret (NOTES.md, rule 8). README.md says to
  "pass a random seed and keep it to yourself", and doesn't ask for a new one each round. The best
  assignments needn't be equally likely, but here each member has 294 fresh authors to choose from.
- Seen, in 1,000 seeds: m0 got m3 in 993 second rounds. In the other 7 she had reviewed m3 in the
  first, so she could foretell it every time. The first team reviewed all of the second in 902.
  Anyone who runs the same two calls with seed 0 gets 73% of the secret round's reviews right. Also,
  63% of the reviews are returned by their author, so neighboring teams mostly grade each other.
  With a new seed for the second round, those figures are 9, 0, 1% and under 0.1%.
- It shows without teams too: m0 and m1 got the same three authors in 845 of 1,000. In a gift
  exchange of 20, m1 drew the person whom m0's new recipient had given to the year before in 775 of
  1,000, against 48 with a new seed.

**2. A repair can take a minute and a half when members may only review their neighbors.** Few users
will have this many forbidden pairs, but it's how one would say "only those of a similar rank".
- Input: members m0 to m3999, with three reviews each and seed 0. Every pair more than 10 places
  apart is forbidden, which makes 8 million. Assign, and then repair with every third review of that
  answer finished, from the first, and with m9, m29, m49 and so on as dropouts.
- Right: an answer in seconds. The same repair takes 5 with nothing finished, 7 with 2,000 members,
  and 19 with 5,000.
- Seen: an answer after 69 seconds, and 88 in a second run. With random dropouts and finished
  reviews, it took 73 and 93.

### For the owner to decide
- **When help is scarce, the teams that are listed last go short, whatever the seed.** Take 30
  members in ten teams of three, with three reviews each. Three random members drop out having
  finished nothing, the rest have finished, and one stand-in has a limit of 4. In 2,000 seeds, a
  member who stayed was left short 4% of the time in the first team, and 29% in the last. Without
  teams it's even. Any tie is allowed, but it would be the same people every week.
- **A nightly repair can cancel work just because somebody finished what they were assigned.**
  NOTES.md names this, and README.md calls a repair "safe to run every night". It's rare: 12 of the
  128,000 second repairs. Take Ada, Ben, Cho, Dev, Eva and Fay, with two reviews each and Fay a
  dropout. Finished are Ada→Dev, Ada→Eva, Ben→Ada, Ben→Fay, Cho→Ada, Cho→Ben, Dev→Ben, Dev→Cho,
  Eva→Ben, Eva→Cho and Fay→Cho. With Ben→Dev and Dev→Eva under way, a repair changes nothing. Once
  Dev finishes, the next cancels Ben→Dev and asks Eva, who was done, for Eva→Dev, to save one extra.
- **A shortage can name nearly everyone for one author's problem.** NOTES.md names this too. Take m0
  to m999 with one review each, where m0 is forbidden with all but m1, who has finished m1→m2. A
  repair names 999 members who "must give 999 reviews, but can give at most 998". It's true, but
  doesn't tell the organizer that it's m0 who has no reviewer left.
- **The circle shows, even with a new secret seed.** In a first round without conflicts, of any two
  authors whom I review, one reviews the other. That held in all 900 rounds that I tried. SPEC.md
  asks for the circle, but it matters if reviews are meant to be anonymous.
