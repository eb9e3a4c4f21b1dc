# Notes

## Open questions
- What if a kept seed meets the very same round twice? With only the last round as the earlier
  reviews, a group of a few has so few assignments that one soon comes up again. The round after it
  is then the one that followed it before, against rule 8. But the same input has to get the same
  answer, and the package remembers nothing, so that wins. README.md tells a small group to pass all
  the earlier rounds, which can't come up twice.

## Rules that must always hold
1. In a new round or a repair, I give exactly the requested number of reviews, and I receive exactly
   that many, apart from extras.
2. I never review myself, a teammate, someone I'm forbidden to be paired with, or anyone twice.
3. A review that I've finished is never taken away or asked of me again, and my finishing too many
   never gets a repair or a rescue refused as a mistake.
4. After I drop out, I'm asked for no review, and nobody is asked to review me.
5. I'm told that there's no assignment or repair only if there is none, and the members who are
   named really have too few partners between them.
6. A new round gives nobody a past pairing again if a wholly fresh assignment exists.
7. A repair counts all the finished work that it can, and cancels no more of the reviews that are
   under way than that takes.
8. While the seed is secret, knowing the earlier rounds doesn't let anybody foretell a review in a
   new round, unless every best assignment has it, even if the seed is never changed.
9. My finished review of someone who stays always counts while I stay, unless I gave too many or its
   author received too many.
10. A rescue never asks me for more than my limit, with all that I've finished counted, and never
    for a review with a conflict.
11. A rescue gets authors every review that it can, and names me if I'm left short.
12. A repair or a rescue that's given its own answer, with nothing else changed, adds and cancels
    nothing.
13. I'm given no new help that puts me two ahead of a helper who has room and could take it, unless
    that saves a cancellation or lowers the total help.
14. Nobody's review is canceled, and no more help is asked for, just to even out the help.
15. My place in the list of members, or my team's in the list of teams, makes me no likelier to be
    left short.

## Other rules
- A past pairing has a direction. If I reviewed you, your reviewing me is still fresh.
- Two members may review each other in the same round.
- Earlier reviews that name a non-member are ignored, apart from those that a rescue's stand-ins
  gave. Anywhere else, such a name is refused, unless it's a stand-in's in a rescue's progress.
- With no members, or no reviews each, a new assignment is empty.
- If the number of reviews is at least the number of members, the shortage names just the first
  member who stays.
- A repair gives exact numbers or fails with a shortage, however late it is. It never leaves an
  author short, or asks someone for one more.
- A shortage always names reviewers. If it's an author who can't be served in a repair, it names the
  reviewers who are left with too few others to review, and they may be many.
- A repair or a rescue may be given a changed round. It takes in new members, and cancels an
  unfinished review that has become a conflict.
- A finished review of oneself, a teammate or a forbidden partner is refused, spare or not. Whether
  to strike a biased review is the organizer's decision.
- A finished review by or of a dropout always stands. In a repair, it's extra where it can't be
  counted.
- A finished review is kept even if it was never assigned.
- A review or a dropout that's listed twice in the progress counts once.
- In a repair, a finished review between two dropouts is extra.
- Each repair works out afresh which reviews are spare and which are extra. So an extra may be
  counted by a later repair, which may then cancel the review that replaced it.
- Among answers that tie on extras, cancellations and repeats, a repair adds the fewest reviews.
- A team or a forbidden pair that names a stand-in is refused. A stand-in's conflicts go on their
  own list.
- A rescue cancels a stand-in's unfinished review of someone who is now on their list, and any that
  a lowered limit has no room for.
- Help includes finished reviews, even those of a dropout or over the helper's limit, and even if
  the helper has since dropped out. A member who didn't volunteer is never listed as helping.
- If a rescue has to cancel one of several reviews anyway, it picks the one that leaves the help
  most even, even if that keeps a repeat.
- Being left short in an earlier round doesn't spare anyone in this one. The lots are drawn afresh.
- A rescue doesn't try to share excuses evenly among the members.
