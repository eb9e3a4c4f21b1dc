# Notes

## Rules that must always hold
1. In a new round or a repair, I give exactly the requested number of reviews, and I receive exactly
   that many, apart from extras.
2. I never review myself, a teammate, someone I'm forbidden to be paired with, or anyone twice. As a
   stand-in, I never review someone on my list.
3. A review that I've finished is never taken away or asked of me again, and my finishing too many
   never gets a repair or a rescue refused as a mistake.
4. After I drop out, I'm asked for no review, and nobody is asked to review me.
5. I'm told that there's no assignment or repair only if there is none, and the members who are
   named really have too few partners between them.
6. A new round gives nobody a past pairing again if a wholly fresh assignment exists.
7. A repair counts all the finished work that it can, and cancels no more of the reviews that are
   under way than that takes. My finished review of someone who stays always counts while I stay,
   unless I gave too many or its author received too many.
8. While the seed is secret, knowing the earlier rounds doesn't let anybody foretell a review in a
   new round, even if the seed is never changed. The exceptions are a review that every best
   assignment has, and the very same round passed again, which gets the same answer.
9. A rescue never asks me for more than my limit, with all that I've finished counted.
10. A rescue gets authors every review that it can, and names me if I'm left short. My place in the
    list of members, or my team's in the list of teams, makes me no likelier to be.
11. A repair or a rescue that's given its own answer, with nothing else changed, adds and cancels
    nothing.
12. I'm given no new help that puts me two ahead of a helper who has room and could take it, unless
    that saves a cancellation or lowers the total help. Nobody's review is canceled, and no more
    help is asked for, just to even out the help.

## Other rules
- Two members may review each other in the same round.
- With no members, or no reviews each, a new assignment is empty.
- A review or a dropout that's listed twice in the progress counts once, and so does a name that's
  listed twice in a team. An empty team, or a member forbidden with themselves, isn't refused.
- A finished review is kept even if it was never assigned.
- A shortage always names reviewers. If it's an author who can't be served in a repair, it names the
  reviewers who are left with too few others to review, and they may be many. If the number of
  reviews is at least the number of members, it names just the first member who stays.
- A repair or a rescue may be given a changed round, and a rescue changed helpers. It takes in new
  members, and cancels an unfinished review that has become a conflict or is over a lowered limit.
- Each repair works out afresh which reviews are spare and which are extra. So an extra may be
  counted by a later repair, which may then cancel the review that replaced it.
- Help includes finished reviews, even those of a dropout or over the helper's limit, and even if
  the helper has since dropped out. A member who didn't volunteer is never listed as helping.
- Being left short in an earlier round doesn't spare anyone in this one. The lots are drawn afresh.
- A rescue doesn't try to share excuses evenly among the members.
