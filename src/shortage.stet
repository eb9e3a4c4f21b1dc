// Says why a round can't be assigned, in numbers that a person can check.

import ./progress { Progress }
import ./roster { Roster }
import ./round { Review, Round }

// Members who have too few eligible partners between them.
pub data Shortage {
  members: List<Text>,
  // How many reviews they have to give in all, including any that are finished.
  needed: Int,
  // The most that they could give, since no author takes more than the requested number.
  available: Int,
}

Shortage is Shown {
  fn text(self) -> Text {
    needed = @needed.with_noun("review", "reviews")
    "{@members.join(", ")} must give {needed}, but can give at most {@available}"
  }
}

// Counts afresh what these reviewers need and what's open to them.
pub fn measure(round: Round, roster: Roster, progress: Progress, reviewers: [Text]) -> Shortage {
  group = Set.of(reviewers)
  dropouts = Set.of(progress.dropouts)
  var taken = Map<Text, Int>(), from_dropouts = Map<Text, Int>(), to_dropouts = 0
  for review in Set.of(progress.finished) {
    if dropouts.has(review.reviewer) {
      from_dropouts.increment(review.author)
    } else if not group.has(review.reviewer) {
      taken.increment(review.author)
    } else if dropouts.has(review.author) {
      to_dropouts += 1
    }
  }

  // A review of a dropout can count only if one by a dropout does too, and that takes up room at
  // its author. So there are two limits.
  var direct = to_dropouts, shared = 0
  for author in round.members.filter(name => not dropouts.has(name)) {
    room = round.reviews_each - (taken.get(author) else 0)
    partners = reviewers.count(reviewer => roster.permits(reviewer, author))
    direct += min(room, partners)
    shared += min(room, partners + (from_dropouts.get(author) else 0))
  }

  Shortage {
    members: round.members.filter(name => group.has(name)),
    needed: reviewers.size * round.reviews_each,
    available: min(direct, shared),
  }
}
