# peer_review: Everyone Reviews Someone Else
A Stet package for peer grading, feedback circles and gift exchanges. It assigns members to one
another's work so that everyone gives and receives the same number of reviews. It honors teams and
forbidden pairs, avoids past pairings, and repairs the assignment when somebody drops out. If it's
too late for that, it rescues the round with volunteers and stand-ins. It reads no files, clock or
network.

Add it to your program with `stet add PATH_TO_THIS_FOLDER local/peer_review`.

```stet
import local/peer_review { Progress, Round, assign, repair }

fn main() {
  round = Round {
    members: ["Ada", "Ben", "Cho", "Dev", "Eva", "Fay"],
    reviews_each: 2,
    teams: [["Ada", "Ben"], ["Cho", "Dev"]],
    forbidden: [("Eva", "Fay")],
  }

  assigned = assign(round)
  for review in assigned { Console.print("{review.reviewer} reviews {review.author}") }

  // Ada has finished her reviews when Fay drops out.
  finished = assigned.filter(review => review.reviewer == "Ada")
  repaired = repair(round, Progress { assigned, finished, dropouts: ["Fay"] })
  for review in repaired.canceled { Console.print("canceled: {review.reviewer}, {review.author}") }
  for review in repaired.added { Console.print("added: {review.reviewer}, {review.author}") }
}
```

demo/main.stet goes on to a second week, a rescue and a round that can't be assigned.

## assign(round)
Returns a list of `Review { reviewer, author }`, in the order of the members.

| Field of `Round` | Meaning |
|-|-|
| `members` | Names or ids, which are compared exactly. |
| `reviews_each` | How many reviews each member gives and receives. |
| `teams` | Lists of members who may not review each other. They may overlap. |
| `forbidden` | Pairs in which neither may review the other. |
| `earlier` | The reviews of all earlier rounds. They're repeated as little as possible, and one that was given twice counts double. |
| `seed` | Shuffles the members. The same round always gets the same answer, so for a surprise, pass a large random seed and keep it to yourself. It chooses among the best assignments, but they needn't be equally likely. |

It seats the members around a circle, and has each review the next few, leaving out conflicts and
repeats. It then fills the gaps along alternating chains: Ada takes over Ben's review of Eva, so Ben
is free to review Cho, who was one short. If repeats can't be avoided, it draws once more among the
assignments that have the fewest.

You may keep one secret seed for every round. It's hashed with the rest of the round, so any change,
such as new `earlier` reviews, draws as a new seed would. Only a round that's just like one before
gets that one's answer again. In a group of a few, that soon happens by chance if `earlier` has only
the last round, so there, pass all the rounds.

In a round with few conflicts, the circle may show, however secret the seed is: of any two authors
whom you review, one usually reviews the other. That matters if reviews are meant to be anonymous.

## repair(round, progress)
Pass the same round, with the dropouts still among its members. `Progress` has the latest
`assigned` reviews, all that are `finished`, and all the `dropouts` so far. The result has:

| Field of `Repair` | Meaning |
|-|-|
| `counted` | The new assignment, finished reviews included. Everyone who stays has their exact numbers. |
| `extra` | Finished reviews that stand, but couldn't be counted. Each is by or of a dropout, or spare. |
| `added`, `canceled` | What to tell the members. |

Store `all()`, which is `counted` and `extra` together, and pass it as `assigned` next time.

Extras arise because the numbers have to add up. In the example, Ada has reviewed Fay, who reviewed
nobody. If that counted, one of the others would be a review short. So it stands as an extra, and
Ada is asked for another. Had Fay finished a review too, both would count.

Someone may also finish too many, say both a canceled review and its replacement. Take the finished
reviews between members who stay, each once. One of these is *spare* if, among them, its reviewer
has given more than the requested number, or its author has received more. A spare review may be
counted or stand as an extra, and the rest of these are always counted.

A repair counts as many finished reviews as it can, then cancels as few others as it can, then
repeats as little as it can, and then adds as few as it can. Given its own answer, with nothing else
changed, it adds and cancels nothing, so it's safe to run every night. But once more work is
finished, even just as it was assigned, a repair may cancel a review and ask for another, if that
saves an extra.

## rescue(round, progress, helpers)
Use `repair` while everyone should still give and receive exactly the same number, which usually
means early in a round. It may ask someone who has finished for another review, and it may fail with
a `Shortage`. Use `rescue` when it does, when those who have finished shouldn't be given more, or
when you have helpers. A rescue never has a shortage. It gets the authors all the reviews that it
can, and tells you who is left short.

```stet
import local/peer_review { Helpers, Progress, Round, StandIn, Volunteer, assign, rescue }

fn main() {
  round = Round { members: ["Ada", "Ben", "Cho", "Dev", "Eva"], reviews_each: 2 }
  assigned = assign(round)

  // Everyone else has finished when Eva drops out.
  finished = assigned.filter(review => review.reviewer != "Eva")
  helpers = Helpers {
    volunteers: [Volunteer { name: "Cho", additional: 1 }],
    stand_ins: [StandIn { name: "Tam", limit: 5, may_not_review: ["Ada"] }],
  }

  rescued = rescue(round, Progress { assigned, finished, dropouts: ["Eva"] }, helpers)
  for review in rescued.added { Console.print("added: {review.reviewer}, {review.author}") }
  for short in rescued.short { Console.print("{short.name} lacks {short.reviews}") }
  for help in rescued.help { Console.print("{help.name} helps with {help.reviews}") }
}
```

The helpers are optional, and there are two kinds:
- A `Volunteer` is a member who'll give up to `additional` reviews beyond the requested number.
  Their teams and forbidden pairs still apply.
- A `StandIn` isn't a member, and is never reviewed. They give up to `limit` reviews, of any members
  but those in `may_not_review`. The progress may name one as a reviewer or a dropout, and their
  `earlier` reviews count toward repeats.

A rescue has no extras. Every finished review counts for both its reviewer and its author, even if
it's spare, or by or of a dropout. No unfinished review takes its reviewer over their limit, or its
author over the requested number. Within that, as many authors as possible get one review, then as
many as possible get two, and so on. It then cancels as few reviews as it can, then uses as little
help, then shares that help as evenly, and then repeats as little. So it will use a helper to save a
cancellation. If that still leaves a choice of who goes short, the seed draws lots, and nobody's
place in any list counts.

| Field of `Rescue` | Meaning |
|-|-|
| `reviews` | All the reviews, finished or not. Pass them as `assigned` next time. |
| `added`, `canceled` | What to tell the reviewers. |
| `short` | The authors who stay and receive too few, with how many each lacks. |
| `excused` | The members who stay and give too few, with how many fewer. Don't mark them down. |
| `help` | Each helper who gives any help, with how much. That's every review by a stand-in, and a volunteer's beyond the requested number. |

The last three are lists of `Count { name, reviews }`. Every list follows the members' order, and
then the stand-ins'. Like a repair, a rescue that's given its own answer changes nothing.

Once a round has used helpers, keep calling `rescue`, and keep listing them, even those who have
dropped out. `repair` knows nothing of helpers, so it refuses a stand-in's name, and may cancel a
volunteer's help.

### How help is shared
A helper *has room* if they haven't dropped out and are under their limit. Nobody is given new help
that puts them two ahead of a helper who has room and could take it. So six reviews go to three
stand-ins as 2, 2 and 2, or as 1, 2 and 3 if two of them have limits of 1 and 2.
- Help is counted as `help` reports it, for volunteers and stand-ins alike. It's compared by
  numbers, and not by shares of a limit. What's finished or was assigned before counts too.
- Sharing never costs a cancellation, and never raises the total help. So work that's under way
  stays where it is, and a helper who joins late gets the new work first.
- Sharing comes before repeats, so a helper may get a past pairing to spare a busier one.
- A helper can't take a review of themselves, of someone they already review or of someone they have
  a conflict with. No author is left short over that, so another helper may end up further ahead.

Within those rules, the help is as even as it can be, which means that the squares of the helpers'
numbers have the least sum.

## Failures
- `Shortage { members, needed, available }` means that no assignment exists. These members have to
  give `needed` reviews between them, and their eligible partners can take at most `available`. It
  prints as "Ada, Ben, Cho, Dev must give 8 reviews, but can give at most 4".
- `InputError` means that a member is listed twice, that a name isn't a member's, or that a
  finished review is of oneself, a teammate, a forbidden partner or someone on the stand-in's list.
  Volunteers and the names on a stand-in's list have to be members. Names in `earlier` aren't
  checked.
- `HelperError` is a mistake in the input that only a rescue can have: a helper is listed twice, a
  stand-in is a member, or the progress has a review of a stand-in.

## What's proved, checked and tested
The search isn't proved. Its answer is **checked on every call**, and a wrong one would panic
instead of being returned. To show that an answer is the best, the search also gives each member
prices, which src/prices.stet and src/rescue_prices.stet check. Those checks are proved, for rounds
of any size.

A *repeat* below is a review that's in `earlier`, with the same reviewer and the same author. If Ada
reviewed Ben, then Ben reviewing Ada is fresh. An earlier review with a misspelled name is ignored
without an error, so that pairing may be given again.

Whenever `assign` or `repair` returns reviews:
- Everyone who stays gives and receives exactly the requested number, not counting extras.
- No review, counted or extra, is of oneself, a teammate or a forbidden partner, or is there twice.
- Every finished review between members who stay is counted unless it's spare, and every other
  finished review is counted or extra. None is canceled or asked for again.
- No unfinished review by or of a dropout remains.
- No assignment has fewer repeats than the one from `assign`. If a wholly fresh one exists, nobody
  gets a past pairing.
- A repair has the fewest extras, then the fewest cancellations, then the fewest repeats, and then
  the fewest additions. A review between two dropouts is left out of that count of extras.
- A repair that's given its own answer, with nothing else changed, succeeds and adds and cancels
  nothing.

Whenever either fails with a `Shortage`:
- No assignment keeps the first four of those rules.
- It names members who stay, each once. `needed` is what they have to give, and `available` is less.
- They can't give more than `available` counted reviews, even if they get the first pick of the
  authors who still need one. Reviews of dropouts can count only up to the number that dropouts
  gave.

Whenever `rescue` returns:
- It has every finished review, and no review twice. None that's finished is canceled or asked for
  again.
- No review is of oneself, a teammate, a forbidden partner, a stand-in or someone on the stand-in's
  list.
- No unfinished review is by or of a dropout, or takes its reviewer over their limit or its author
  over the requested number, with all that's finished counted.
- Within those three rules, the authors who stay lack as few reviews as possible. As many as
  possible have one review, then as many as possible have two, and so on.
- It then has the fewest cancellations, then the least help, then the most even help, and then the
  fewest repeats. So evening out the help never costs a cancellation, or more help.
- Nobody is given new help that puts them two ahead of a helper who has room and could take that
  review. They may end up far ahead of one who has a conflict with its author, is its author or
  reviews them already.
- If `assigned` keeps the first three rules and leaves nobody short, nothing is canceled, however
  uneven the help is.
- Given its own answer, with nothing else changed, it succeeds and adds and cancels nothing.

These are **proved**, and don't rest on a check:
- `extra`, `added` and `canceled` have just the reviews that differ from the progress, each once.
- `assign` fails with an `InputError` exactly when a member is listed twice, or a team or a
  forbidden pair names a non-member.
- `repair` does so exactly when `assign` would, or the progress names a non-member, or a finished
  review has a conflict. So finishing too many is never refused as a mistake.
- A rescue's `short`, `excused` and `help` name just the right people, in order and with the right
  numbers.
- `rescue` fails exactly when its input has a mistake that Failures lists for an `InputError` or a
  `HelperError`. A stand-in's name as a reviewer or a dropout isn't a mistake.

The proofs stop at calls that end without a panic. The rest is **only tested**:
- That the search always ends, with an answer that passes its checks. Rounds of up to 7 members are
  compared with a search of every assignment, rounds of up to 30 with a least-cost flow, and some
  rounds of 100,000 with a best answer that's known beforehand. Rescues are tested in the same
  three ways, with up to 4 members and 2 stand-ins for the search of every answer.
- That the members in a `Shortage` could really give as many as `available`, which is compared with
  a maximum flow. Which group is named, when several are short, is tested only by example.
- Which mistake an `InputError` or a `HelperError` reports, and the wording of the failures.
- The order of the reviews and of a shortage's members.
- That the seed can change any review from `assign`, unless every best assignment has it, and that
  the earlier rounds don't give away the next when the seed is kept.
- That the seed decides who goes short where there's a choice, and the order of the lists doesn't.
- That a finished review between two dropouts is extra, and not counted.

test/large.stet runs rounds of 100,000 members with three reviews each. An assignment or a repair
takes at most about 1 to 3 seconds, depending on the machine, and the whole run peaks at about
550 MB. A repair with tens of thousands of spare reviews, and much still unfinished, can take about
10 seconds. test/large_rescues.stet adds 10,000 dropouts, 1,000 volunteers and 50 stand-ins, and a
rescue takes about 2 to 5 seconds. Sharing the help can make that 5 to 15 seconds, if the stand-ins
give nearly all the reviews, or each has conflicts or past pairings with much of the class.

These scripts fail if a call takes several times as long as an ordinary one:
- test/limits.stet has overlapping teams, and mentors who are in thousands of them. It limits memory
  too.
- test/large_sections.stet has 50 stand-ins who cover overlapping sections of 100,000 members, which
  takes 5 to 10 seconds.
- test/large_shortfalls.stet has up to 1,000 members who are short by hundreds, and
  test/large_neighbors.stet up to 4,000 who may only review their neighbors. Each call takes a
  second or two.

A large round is much slower if many large teams overlap so that hardly any pair is allowed. With
100,000 members divided into thirds in 15 unrelated ways, a call takes about half a minute, and with
20 ways more than a minute. That's an accepted limit.
