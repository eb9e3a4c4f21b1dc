# peer_review: Everyone Reviews Someone Else
This Stet package decides who reviews whom, for peer grading, feedback circles and gift exchanges.
Everyone gives and receives the same number of reviews, conflicts are honored, and past pairings are
avoided. When somebody drops out, it repairs the round, and if it's too late for that, it rescues
the round with volunteers and stand-ins. It reads no files, clock or network.

## An example
Add the package to your program with `stet add PATH_TO_THIS_FOLDER local/peer_review`. This program
assigns a round, and then shows two ways to deal with a dropout.

```stet
import local/peer_review { Helpers, Progress, Review, Round, StandIn, assign, repair, rescue }

fn show(title: Str, reviews: [Review]) {
  listed = reviews.map(review => "{review.reviewer}→{review.author}").join(" ")
  Console.print("{title}: {listed}")
}

fn main() {
  round = Round {
    members: ["Ada", "Ben", "Cho", "Dev", "Eva", "Fay"],
    reviews_each: 2,
    teams: [["Ada", "Ben"], ["Cho", "Dev"]],
    forbidden: [("Eva", "Fay")],
    seed: 0,  // For a surprise, pass a large random number and keep it secret.
  }

  assigned = assign(round)
  show("Assigned", assigned)

  // Fay drops out early, when only Ada has finished.
  by_ada = assigned.filter(review => review.reviewer == "Ada")
  repaired = repair(round, Progress { assigned, finished: by_ada, dropouts: ["Fay"] })
  show("The repair cancels", repaired.canceled)
  show("The repair adds", repaired.added)

  // Or she drops out late, when everyone else has finished, and Tam stands in for her.
  by_others = assigned.filter(review => review.reviewer != "Fay")
  late = Progress { assigned, finished: by_others, dropouts: ["Fay"] }
  tam = StandIn { name: "Tam", limit: 5, may_not_review: ["Ada"] }
  rescued = rescue(round, late, Helpers { stand_ins: [tam] })
  show("The rescue cancels", rescued.canceled)
  show("The rescue adds", rescued.added)
  for short in rescued.short { Console.print("{short.name} is short by {short.reviews}.") }
}
```

It prints the lines below, in which Ada→Cho means that Ada reviews Cho.

```text
Assigned: Ada→Cho Ada→Dev Ben→Dev Ben→Eva Cho→Ada Cho→Fay Dev→Eva Dev→Fay Eva→Ben Eva→Cho Fay→Ada Fay→Ben
The repair cancels: Cho→Fay Dev→Fay Fay→Ada Fay→Ben
The repair adds: Cho→Ben Dev→Ada
The rescue cancels: Fay→Ada Fay→Ben
The rescue adds: Tam→Ben
Ada is short by 1.
```

demo/main.stet goes on to a second week, and to a round that can't be assigned.

## Assigning a round
`assign(round)` returns a list of `Review { reviewer, author }`, in the order of the members.

| Field of `Round` | Meaning |
|-|-|
| `members` | Names or ids, which are compared exactly. |
| `reviews_each` | How many reviews each member gives and receives. |
| `teams` | Lists of members who may not review each other. They may overlap. |
| `forbidden` | Pairs in which neither may review the other. |
| `earlier` | The reviews of all earlier rounds. |
| `seed` | Chooses among the best answers, which needn't be equally likely. |

1. Everyone gives and receives exactly the requested number of reviews.
2. Nobody reviews the same person twice, and no review has a *conflict*, which means that it's of
   oneself, a teammate or a forbidden partner.
3. No other assignment has fewer *repeats*. A review is a repeat once for each time that it's in
   `earlier`. If Ada reviewed Ben, then Ben reviewing Ada is still fresh.

Names in `earlier` aren't checked. A review with a misspelled name is ignored without an error, so
that pairing may be given again.

You may keep one secret seed for every round, since any change to a round draws as a new seed would.
But the very same round always gets the same answer. In a group of a few, a round soon comes up
again if `earlier` has only the last one, so there, pass them all.

The search starts by seating the members around a circle. With few conflicts, that may show however
secret the seed is: of any two authors whom you review, one usually reviews the other. That matters
if reviews are meant to be anonymous.

## Repairing it
Call `repair(round, progress)` while everyone should still have their exact numbers, which usually
means early in a round. It may ask someone who has finished for another review, and it fails with a
`Shortage` if the numbers can't be met. Keep the dropouts among the round's members. `Progress` has
the latest `assigned` reviews, all that are `finished`, and all the `dropouts` so far.

| Field of `Repair` | Meaning |
|-|-|
| `counted` | The new assignment, including finished reviews. |
| `extra` | Finished reviews that stand, but can't be counted. |
| `added`, `canceled` | What to tell the members. |

Store `all()`, which is `counted` and `extra` together, and pass it as `assigned` next time.

Extras arise because the numbers have to add up. Suppose that Cho had reviewed Fay, who dropped out
having reviewed nobody. If that counted, someone else would be a review short, so it stands as an
extra, and Cho is asked for another. People may also finish too many. A finished review between
members who stay is *spare* if, among such reviews, its reviewer has given more than the requested
number or its author has received more.

4. Rule 1 holds for everyone who stays, not counting extras, and rule 2 holds for extras too.
5. Every finished review stands, and is never canceled or asked for again. No unfinished review by
   or of a dropout remains.
6. A review is extra only if it's spare, or by or of a dropout.
7. A repair has the fewest extras, then the fewest cancellations, then the fewest repeats, and then
   the fewest additions. A review between two dropouts is left out of that count of extras.
8. Given its own answer, with nothing else changed, it succeeds, and adds and cancels nothing.

So it's safe to run every night. But once more work is finished, even just as it was assigned, a
repair may cancel a review and ask for another, if that saves an extra.

## Rescuing it
Call `rescue(round, progress, helpers)` when a repair fails with a `Shortage`, when those who have
finished shouldn't be asked for more, or when you have helpers. It never has a shortage, and tells
you who is left short instead. The helpers are optional, and there are two kinds:
- A `Volunteer { name, additional }` is a member who'll give up to that many reviews beyond the
  requested number. Those further reviews are their *help*.
- A `StandIn { name, limit, may_not_review }` isn't a member. They give up to `limit` reviews, all
  of which are help. They may be among the dropouts, and their `earlier` reviews are avoided too.

| Field of `Rescue` | Meaning |
|-|-|
| `reviews` | All the reviews, finished or not. Pass them as `assigned` next time. |
| `added`, `canceled` | What to tell the reviewers. |
| `short` | The authors who stay and receive too few, with how many each lacks. |
| `excused` | The members who stay and give too few, with how many fewer. Don't mark them down. |
| `help` | Each helper who gives any help, with how much. |

The last three are lists of `Count { name, reviews }`. Every list follows the members' order, and
then the stand-ins'.

9. Rules 2, 5 and 8 hold for a rescue too. Nobody reviews a stand-in, and a stand-in has a conflict
   with those on their list.
10. There are no extras, since every finished review counts for its reviewer and its author. No
    unfinished review takes its reviewer over their limit, or its author over the requested number.
11. Within those rules, the authors who stay lack as few reviews as possible. As many as possible
    have one, then as many as possible have two, and so on.
12. A rescue then has the fewest cancellations, then the least help, then the most even help, and
    then the fewest repeats. So it will use a helper to save a cancellation. Help is most even when
    the squares of the helpers' numbers have the least sum, whatever their limits are.
13. Nobody is given new help that puts them two ahead of a helper who has room and could take it. A
    helper has room if they stay and are under their limit. They can't take a review that has a
    conflict or that they already give, so they may still end up far behind.
14. If `assigned` has every finished review, has none that rules 9 and 10 forbid, and leaves nobody
    short, then nothing is canceled, however uneven the help is.

Where there's still a choice of who goes short, the seed draws lots.

Once a round has used helpers, keep calling `rescue`, and keep listing them, even those who have
dropped out. `repair` knows nothing of helpers, so it refuses a stand-in's name, and may cancel a
volunteer's help.

## Failures
- `Shortage { members, needed, available }` means that no assignment or repair keeps the rules.
  These members stay, and have to give `needed` reviews between them. But even with the first pick
  of the authors, at most `available` could count, which is less. Reviews of dropouts can count only
  up to the number that dropouts gave.
- `InputError` means that a member is listed twice, that a finished review has a conflict, or that
  a name isn't a member's. Teams, forbidden pairs, volunteers, a stand-in's list and the progress
  have to name members, though a rescue's progress may name a stand-in. Finishing too many is never
  a mistake.
- `HelperError` means that a helper is listed twice, that a stand-in is a member, or that the
  progress has a review of a stand-in.

## What is proved and what is only tested
The search isn't proved, but its answer is **checked on every call**, and a wrong one would panic
instead of being returned. It's proved, for rounds of any size, that an answer that passes the
checks keeps the numbered rules above, and that a `Shortage` that passes them is true.

These are **proved**, for every call that ends without a panic, and don't rest on a check:
- `extra`, `added` and `canceled` have just the reviews that differ from the progress, each once.
- `short`, `excused` and `help` name just the right people, in order and with the right numbers.
- A call fails with an `InputError` or a `HelperError` exactly when its input has one of the
  mistakes above.

These are **only tested**:
- The search always ends, with an answer that passes its checks. Small rounds are compared with a
  search of every answer, rounds of up to 30 members with a least-cost flow, and some rounds of
  100,000 with a best answer that's known beforehand.
- A secret seed keeps a round from being foretold, and the lots don't favor any place in a list.
- The members in a `Shortage` could really give as many as `available`.
- A finished review between two dropouts is extra.
- The reviews and a shortage's members are in order. Which group or mistake a failure names, and
  its wording, are only tested too.

## Limits
With 100,000 members and three reviews each, an assignment or a repair takes 1 to 3 seconds, a
rescue takes 2 to 5, and a run of such calls needs about 550 MB. Tens of thousands of spare reviews
can make a repair take 10 seconds. Stand-ins who give nearly all the reviews, or who have conflicts
or past pairings with much of the class, can make a rescue take 15.

A large round is much slower if many large teams overlap so that hardly any pair is allowed. With
100,000 members divided into thirds in 15 unrelated ways, a call takes about half a minute, and with
20 ways more than a minute.
