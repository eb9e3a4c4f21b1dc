// Says why a round can't be assigned, in numbers that a person can check.

import ./roster { Roster }
import ./round { Round }

// Members who have too few eligible partners between them.
pub data Shortage {
  members: List<Text>,
  // How many reviews they have to give in all.
  needed: Int,
  // The most that they could give, since no author takes more than the requested number.
  available: Int,
}

Shortage is Shown {
  fn text(self) -> Text {
    needed = @needed.with_noun("review", "reviews")
    "{@members.join(", ")} must give {needed}, but can give at most {@available}"
  }
}

// Counts afresh what these reviewers need and what's open to them.
pub fn measure(round: Round, roster: Roster, reviewers: [Size]) -> Shortage {
  var available = 0
  for author in 0..roster.size() {
    available += min(
      reviewers.count(reviewer => roster.allows(reviewer, author)),
      round.reviews_each,
    )
  }

  Shortage {
    members: reviewers.sorted().map(member => round.members[member]),
    needed: reviewers.size * round.reviews_each,
    available,
  }
}
