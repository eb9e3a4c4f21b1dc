# Notes

## Open questions
None.

## Rules that must always hold
1. I give exactly the requested number of reviews, and I receive exactly that many, apart from extras.
2. I never review myself, a teammate, someone I'm forbidden to be paired with, or anyone twice.
3. A review that I've finished is never taken away or asked of me again, and my finishing too many
   never gets a repair refused as a mistake.
4. After I drop out, I'm asked for no review, and nobody is asked to review me.
5. I'm told that there's no assignment or repair only if there is none, and the members who are
   named really have too few partners between them.
6. A new round gives nobody a past pairing again if a wholly fresh assignment exists.
7. A repair counts all the finished work that it can, and cancels no more of the reviews that are
   under way than that takes.
8. While the seed is secret, nobody can foretell a review in a new round, unless every best
   assignment has it.
9. My finished review of someone who stays always counts while I stay, unless I gave too many or its
   author received too many.

## Other rules
- A past pairing has a direction. If I reviewed you, your reviewing me is still fresh.
- Two members may review each other in the same round.
- Earlier reviews that name a non-member are ignored. Anywhere else, such a name is refused.
- With no members, or no reviews each, the assignment is empty.
- If the number of reviews is at least the number of members, the shortage names just the first
  member who stays.
- A repair gives exact numbers or fails with a shortage, however late it is. It never leaves an
  author short, or asks someone for one more.
- A shortage always names reviewers. If it's an author who can't be served in a repair, it names the
  reviewers who are left with too few others to review, and they may be many.
- A repair may be given a changed round. It takes in new members, and cancels an unfinished review
  that has become a conflict.
- A finished review of oneself, a teammate or a forbidden partner is refused, spare or not. Whether
  to strike a biased review is the organizer's decision.
- A finished review by or of a dropout always stands, and is extra where it can't be counted.
- A finished review is kept even if it was never assigned.
- A review or a dropout that's listed twice in the progress counts once.
- A finished review between two dropouts is extra.
- Each repair works out afresh which reviews are spare and which are extra. So an extra may be
  counted by a later repair, which may then cancel the review that replaced it.
- A repair may return any answer that ties on extras, cancellations and repeats, even one that adds
  more reviews. So with both dropouts and spare reviews, repairing again may add a review though
  nothing has changed.
