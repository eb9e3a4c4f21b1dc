# Notes

## Open questions
- **Does a finished review still count once its reviewer or its author has dropped out?** SPEC.md
  asks for exact numbers and for every finished review to stay, and the two can collide. If a
  dropout was reviewed once and reviewed nobody, those who stay are owed one more review than they
  have left to give. We keep every such review and count as many as can be counted. The others are
  returned as `extra`, outside the exact numbers. So a member whose finished review became extra is
  asked for another. The alternatives are to refuse the repair or to leave an author short.

## Rules that must always hold
1. I give exactly the requested number of reviews, and I receive exactly that many.
2. I never review myself, a teammate, someone I'm forbidden to be paired with, or anyone twice.
3. A review that's finished is never taken away.
4. After I drop out, I'm asked for no review, and nobody is asked to review me.
5. I'm told that there's no assignment only if there is none, and the members who are named really
   have too few partners between them.
6. Nobody gets a past pairing again if a wholly fresh assignment exists.
7. A repair cancels no more of the reviews that are under way than it has to.
