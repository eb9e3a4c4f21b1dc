// Who has offered to help in a rescue. As in round.stet, the rules here are never run.

import ./progress { Progress }
import ./round { Review, Round, has_no_duplicates }

// A member who'll give up to this many reviews beyond the requested number.
pub data Volunteer { name: Text, additional: Size }

// Someone who isn't a member, and gives reviews without receiving any.
pub data StandIn {
  name: Text,
  // How many reviews they'll give in all, including those that they've finished.
  limit: Size,
  may_not_review: List<Text> = [],
}

pub data Helpers { volunteers: List<Volunteer> = [], stand_ins: List<StandIn> = [] }

// A mistake in what the caller passed, of a kind that only a rescue can have. It's apart from
// InputError so that those who assign or repair don't have to handle it.
pub type HelperError =
  | duplicate_helper(Text)
  | stand_in_is_member(Text)
  // The progress has a review of this stand-in.
  | stand_in_reviewed(Text)

HelperError is Shown {
  fn text(self) -> Text {
    match self {
      :duplicate_helper(name) => "{name} is listed as a helper twice"
      :stand_in_is_member(name) => "{name} is a member, and so can't be a stand-in"
      :stand_in_reviewed(name) => "{name} is a stand-in, and so can't be reviewed"
    }
  }
}

// Whether each helper is listed once, and the volunteers and those on a stand-in's list are members
// while the stand-ins aren't.
pub spec fn Helpers.fit(self, round: Round) -> Bool {
  has_no_duplicates(@offers().map(offer => offer.0)) and @are_named_rightly(round)
}

pub spec fn Helpers.are_named_rightly(self, round: Round) -> Bool {
  (every volunteer in @volunteers { round.members.has(volunteer.name) })
    and every stand_in in @stand_ins {
      not round.members.has(stand_in.name)
        and every name in stand_in.may_not_review { round.members.has(name) }
    }
}

// Whether the progress names only members, apart from stand-ins who review or have dropped out, and
// none of its finished reviews has a conflict.
pub spec fn Helpers.accept(self, round: Round, progress: Progress) -> Bool {
  (every name in progress.dropouts { @everyone(round).has(name) })
    and (every review in progress.assigned {
      @everyone(round).has(review.reviewer) and round.members.has(review.author)
    })
    and every review in progress.finished { @permit(round, review) }
}

// The members, and then the stand-ins.
pub spec fn Helpers.everyone(self, round: Round) -> [Text] {
  round.members + @stand_ins.map(stand_in => stand_in.name)
}

pub spec fn Helpers.permit(self, round: Round, review: Review) -> Bool {
  round.permits(review)
    or (round.members.has(review.author) and any stand_in in @stand_ins {
      stand_in.name == review.reviewer and not stand_in.may_not_review.has(review.author)
    })
}

pub spec fn Helpers.has_stand_in(self, name: Text) -> Bool {
  any stand_in in @stand_ins { stand_in.name == name }
}

pub spec fn Helpers.has(self, name: Text) -> Bool {
  any offer in @offers() { offer.0 == name }
}

// How many reviews someone is meant to give and to receive. Any more that a helper gives are help.
pub spec fn Helpers.share(self, round: Round, name: Text) -> Int {
  if @has_stand_in(name) { 0 } else { round.reviews_each }
}

pub spec fn Helpers.limit(self, round: Round, name: Text) -> Int {
  @share(round, name) + @offers().sum(offer => if offer.0 == name { offer.1 } else { 0 })
}

// Each helper, with the most that they'll give beyond their share.
pub spec fn Helpers.offers(self) -> [(Text, Size)] {
  @volunteers.map(volunteer => (volunteer.name, volunteer.additional))
    + @stand_ins.map(stand_in => (stand_in.name, stand_in.limit))
}
