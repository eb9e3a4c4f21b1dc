# peer_review: Everyone Reviews Someone Else
A Stet package for peer grading, feedback circles and gift exchanges. It assigns members to one
another's work so that everyone gives and receives the same number of reviews. It honors teams and
forbidden pairs, avoids past pairings, and repairs the assignment when somebody drops out. It reads
no files, clock or network.

Add it to your program with `stet add PATH_TO_THIS_FOLDER local/peer_review`.

```stet
import local/peer_review { Progress, Round, assign, repair }

fn main() {
  round = Round {
    members: ["Ada", "Ben", "Cho", "Dev", "Eva", "Fay"],
    reviews_each: 2,
    teams: [["Ada", "Ben"], ["Cho", "Dev"]],
    forbidden: [("Eva", "Fay")],
  }

  assigned = assign(round)
  for review in assigned { Console.print("{review.reviewer} reviews {review.author}") }

  // Ada has finished her reviews when Fay drops out.
  finished = assigned.filter(review => review.reviewer == "Ada")
  repaired = repair(round, Progress { assigned, finished, dropouts: ["Fay"] })
  for review in repaired.canceled { Console.print("canceled: {review.reviewer}, {review.author}") }
  for review in repaired.added { Console.print("added: {review.reviewer}, {review.author}") }
}
```

demo/main.stet goes on to a second week and to a round that can't be assigned.

## assign(round)
Returns a list of `Review { reviewer, author }`, in the order of the members.

| Field of `Round` | Meaning |
|-|-|
| `members` | Names or ids, which are compared exactly. |
| `reviews_each` | How many reviews each member gives and receives. |
| `teams` | Lists of members who may not review each other. They may overlap. |
| `forbidden` | Pairs in which neither may review the other. |
| `earlier` | The reviews of all earlier rounds. They're repeated as little as possible, and one that was given twice counts double. |
| `seed` | Shuffles the members. The same round always gets the same answer, so for a surprise, pass a random seed and keep it to yourself. |

It seats the members around a circle, and has each review the next few, leaving out conflicts and
repeats. It then fills the gaps along alternating chains: Ada takes over Ben's review of Eva, so Ben
is free to review Cho, who was one short.

## repair(round, progress)
Pass the same round, with the dropouts still among its members. `Progress` has the latest
`assigned` reviews, all that are `finished`, and all the `dropouts` so far. The result has:

| Field of `Repair` | Meaning |
|-|-|
| `counted` | The new assignment, finished reviews included. Everyone who stays has their exact numbers. |
| `extra` | Finished reviews by or of dropouts that stand, but couldn't be counted. |
| `added`, `canceled` | What to tell the members. |

Store `all()`, which is `counted` and `extra` together, and pass it as `assigned` next time.

Extras arise because the numbers have to add up. In the example, Ada has reviewed Fay, who reviewed
nobody. If that counted, one of the others would be a review short. So it stands as an extra, and
Ada is asked for another. Had Fay finished a review too, both would count.

A repair counts as many finished reviews as it can, then cancels as few others as it can, and then
repeats as little as it can.

## Failures
- `Shortage { members, needed, available }` means that no assignment exists. These members have to
  give `needed` reviews between them, and their eligible partners can take at most `available`. It
  prints as "Ada, Ben, Cho, Dev must give 8 reviews, but can give at most 4".
- `InputError` means that a member is listed twice, that a name isn't a member's, or that the
  finished reviews already break the round's rules.

## What's proved, checked and tested
The search isn't proved. Its answer is **checked on every call**, and a wrong one would panic
instead of being returned. Those checks are proved, so whenever a call gives an answer:
- Everyone who stays gives and receives exactly the requested number, not counting extras.
- No counted review is of oneself, a teammate or a forbidden partner, or is there twice.
- Every finished review between members who stay is counted, and every other finished review is
  counted or extra. None is canceled.
- No unfinished review by or of a dropout remains.
- After a `Shortage`, no assignment keeps those rules.

It's also **proved** that `extra`, `added` and `canceled` have just the reviews that differ from
the progress, and that `assign` fails with an `InputError` exactly when a member is listed twice or
a team or a forbidden pair names a stranger.

The rest is **only tested**:
- That the search always ends with an answer that passes its check.
- That extras, cancellations and repeats are the fewest possible. Rounds of up to 7 members are
  compared with a search of every assignment, and rounds of up to 30 with a least-cost flow.
- The names and numbers in a `Shortage`, the order of the reviews, and when `repair` refuses its
  input, as it does a finished review that has a conflict.

test/large.stet runs rounds of 100,000 members with three reviews each. An assignment or a repair
takes about 1 to 3 seconds, and the whole run stays within about 500 MB.
