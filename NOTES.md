# Notes

## Open questions
- **Does a finished review still count once its reviewer or its author has dropped out?** SPEC.md
  asks for exact numbers and for every finished review to stay, and the two can collide. If a
  dropout was reviewed once and reviewed nobody, those who stay are owed one more review than they
  have left to give. We keep every such review and count as many as can be counted. The others are
  returned as `extra`, outside the exact numbers. So a member whose finished review became extra is
  asked for another. The alternatives are to refuse the repair or to leave an author short.
- **Should a late repair do what it can, when exact numbers are out of reach?** If everyone has
  finished but one no-show, only those who reviewed the no-show can take over, and they may be
  teammates of the authors who are waiting. We fail with a `Shortage`, and assign nothing. In a class
  of 30 in teams of five, with three reviews each, that happened for 286 of 1,000 seeds. The
  alternatives are to leave an author short, or to ask someone who has finished for one more.
- **Should one stray finished review stop every repair of the round?** A member may finish both a
  canceled review and its replacement, or finish one before a conflict comes to light. We fail with
  an `InputError` until the caller leaves that review out. The alternative is to keep it as an extra.

## Rules that must always hold
1. I give exactly the requested number of reviews, and I receive exactly that many, apart from extras.
2. I never review myself, a teammate, someone I'm forbidden to be paired with, or anyone twice.
3. A review that's finished is never taken away.
4. After I drop out, I'm asked for no review, and nobody is asked to review me.
5. I'm told that there's no assignment only if there is none, and the members who are named really
   have too few partners between them.
6. A new round gives nobody a past pairing again if a wholly fresh assignment exists.
7. A repair counts all the finished work that it can, and cancels no more of the reviews that are
   under way than that takes.
8. While the seed is secret, nobody can foretell a review in a new round, unless every best
   assignment has it.

## Other rules
- A past pairing has a direction. If I reviewed you, your reviewing me is still fresh.
- Two members may review each other in the same round.
- The seed chooses among the best assignments, but they aren't all equally likely.
- Earlier reviews that name a non-member are ignored. Anywhere else, such a name is refused.
- With no members, or no reviews each, the assignment is empty.
- If the number of reviews is at least the number of members, the shortage names just the first
  member who stays.
- A shortage always names reviewers. If it's an author who can't be served in a repair, it names the
  reviewers who are left with too few others to review, and they may be many.
- A repair may be given a changed round. It takes in new members, and cancels an unfinished review
  that has become a conflict. A finished one that has become a conflict is refused.
- A finished review is kept even if it was never assigned.
- A review or a dropout that's listed twice in the progress counts once.
- A finished review between two dropouts is extra.
- An extra may be counted again by a later repair, which may then cancel the review that replaced it.
