// What a caller asks for, and the rules that an answer has to keep. The rules are written for a
// reader and for the prover, and are never run.

pub data Review { reviewer: Text, author: Text }

// One round of reviews. Names are compared exactly, so they can be any ids.
pub data Round {
  members: List<Text>,
  // How many reviews each member gives, and how many each receives.
  reviews_each: Size,
  // A member may be in any number of teams, or in none.
  teams: List<List<Text>> = [],
  // Neither member of a pair may review the other.
  forbidden: List<(Text, Text)> = [],
  // The reviews of all earlier rounds, to avoid where possible. Those of non-members are ignored.
  earlier: List<Review> = [],
  // Seats the members around the circle. The same round always gets the same answer, and a round
  // that differs gets a new circle, so the seed may be kept from one round to the next.
  seed: Int = 0,
}

// A mistake in what the caller passed.
pub type InputError =
  | duplicate_member(Text)
  | unknown_member(Text)
  // A finished review breaks the round's rules, so it can be neither kept nor taken away.
  | finished_conflict(Review)

InputError is Shown {
  fn text(self) -> Text {
    match self {
      :duplicate_member(name) => "{name} is listed as a member twice"
      :unknown_member(name) => "{name} isn't a member"
      :finished_conflict(review) =>
        "{review.reviewer} has reviewed {review.author}, which isn't allowed"
    }
  }
}

// Whether the round lists each member once, and names nobody else in a team or a forbidden pair.
pub spec fn Round.is_well_formed(self) -> Bool {
  has_no_duplicates(@members) and @has_known_teams() and @has_known_pairs()
}

pub spec fn Round.has_known_teams(self) -> Bool {
  every team in @teams {
    every name in team { @members.has(name) }
  }
}

pub spec fn Round.has_known_pairs(self) -> Bool {
  every pair in @forbidden { @members.has(pair.0) and @members.has(pair.1) }
}

pub spec fn Round.is_met_by(self, reviews: [Review]) -> Bool {
  has_no_duplicates(reviews)
    and (every review in reviews { @permits(review) })
    and every name in @members { @is_even_for(name, reviews) }
}

pub spec fn Round.is_even_for(self, name: Text, reviews: [Review]) -> Bool {
  reviews.count(review => review.reviewer == name) == @reviews_each
    and reviews.count(review => review.author == name) == @reviews_each
}

// How often these reviews were given in earlier rounds.
pub spec fn Round.repeats(self, reviews: [Review]) -> Int {
  @earlier.count(review => reviews.has(review))
}

pub spec fn Round.permits(self, review: Review) -> Bool {
  @members.has(review.reviewer)
    and @members.has(review.author)
    and @allows(review.reviewer, review.author)
}

// Whether nothing stands in the way of one member reviewing another.
pub spec fn Round.allows(self, reviewer: Text, author: Text) -> Bool {
  reviewer != author
    and not @forbidden.has((reviewer, author))
    and not @forbidden.has((author, reviewer))
    and every team in @teams { not (team.has(reviewer) and team.has(author)) }
}

pub spec fn has_no_duplicates<T: Exact + Equal>(items: [T]) -> Bool {
  every j in 0..items.size {
    every i in 0..j { items[i] != items[j] }
  }
}
