// Everyone who takes part in a rescue. It treats a stand-in as one more member, who is forbidden to
// be paired with those on their list, and whose share is no reviews at all. The rest of the package
// can then number them and look up their conflicts, without knowing of helpers.

import ./helpers { HelperError, Helpers, StandIn }
import ./progress as under_way { Progress }
import ./roster { Roster }
import ./round { InputError, Review, Round, has_no_duplicates }

pub type Crew {
  // The caller's round, with the stand-ins added after its members.
  pub readonly round: Round,
  pub readonly roster: Roster,
  stand_ins: Set<Text>,
  // For each helper, the most that they'll give beyond their share.
  offers: Map<Text, Size>,
}

pub fn Crew.of(round: Round, helpers: Helpers) -> Crew fails InputError | HelperError {
  claim succeeds == (round.is_well_formed() and helpers.fit(round))
  claim if succeeds { result.describes(round, helpers) }

  require_right_names(round, Roster.of(round), helpers)
  offers = index_offers(
    helpers.volunteers.map(volunteer => (volunteer.name, volunteer.additional))
      + helpers.stand_ins.map(stand_in => (stand_in.name, stand_in.limit))
  )
  widened = widen(round, helpers)
  stand_ins = Set.of(helpers.stand_ins.map(stand_in => stand_in.name))
  Crew { roster: Roster.of(widened), round: widened, stand_ins, offers }
}

pub fn Crew.validate(self, progress: Progress) fails InputError | HelperError {
  proved require @roster.describes(@round)
  claim every round: Round, helpers: Helpers {
    if @describes(round, helpers) { succeeds == helpers.accept(round, progress) }
  }

  for review in progress.assigned + progress.finished {
    if @stand_ins.has(review.author) { fail HelperError.stand_in_reviewed(review.author) }
  }

  under_way.validate(@round, @roster, progress)
}

pub fn Crew.permits(self, review: Review) -> Bool {
  claim every round: Round, helpers: Helpers {
    if @describes(round, helpers) { result == helpers.permit(round, review) }
  }

  @roster.permits(review.reviewer, review.author) and not @stand_ins.has(review.author)
}

pub fn Crew.is_helper(self, name: Str) -> Bool { @offers.has(name) }

pub fn Crew.share(self, name: Str) -> Size {
  if @stand_ins.has(name) { 0 } else { @round.reviews_each }
}

pub fn Crew.limit(self, name: Str) -> Int { @share(name) + (@offers.get(name) else 0) }

fn require_right_names(round: Round, roster: Roster, helpers: Helpers)
    fails InputError | HelperError {
  proved require roster.describes(round)
  claim succeeds == helpers.are_named_rightly(round)

  for volunteer in helpers.volunteers { roster.require_member(volunteer.name) }
  for stand_in in helpers.stand_ins {
    if roster.find(stand_in.name) is not none { fail HelperError.stand_in_is_member(stand_in.name) }
    for name in stand_in.may_not_review { roster.require_member(name) }
  }
}

fn index_offers(offers: [(Text, Size)]) -> Map<Text, Size> fails HelperError {
  claim succeeds == has_no_duplicates(offers.map(offer => offer.0))
  claim if succeeds { is_offer_index(result, offers) }

  var index = Map<Text, Size>()
  for at, (name, most) in offers {
    invariant is_offer_index(index, offers[..at])

    if index.put(name, most) is not none { fail :duplicate_helper(name) }
  }

  index
}

fn widen(round: Round, helpers: Helpers) -> Round {
  proved require round.is_well_formed() and helpers.fit(round)
  claim result.is_well_formed() and widens(result, round, helpers)

  proof stand_ins_differ(round, helpers)
  Round {
    ..round,
    members: round.members + helpers.stand_ins.map(stand_in => stand_in.name),
    forbidden: round.forbidden + barred_pairs(helpers.stand_ins),
  }
}

fn barred_pairs(stand_ins: [StandIn]) -> List<(Text, Text)> {
  claim every one: Text, other: Text {
    result.has((one, other))
      == any stand_in in stand_ins { stand_in.name == one and stand_in.may_not_review.has(other) }
  }

  stand_ins.flat_map(stand_in => stand_in.may_not_review.map(name => (stand_in.name, name)))
}

pub spec fn Crew.describes(self, round: Round, helpers: Helpers) -> Bool {
  helpers.fit(round)
    and widens(@round, round, helpers)
    and @roster.describes(@round)
    and is_offer_index(@offers, helpers.offers())
    and every name: Text { @stand_ins.has(name) == helpers.has_stand_in(name) }
}

// Whether it's the same round with the stand-ins as members, apart from reviews of them.
pub spec fn widens(widened: Round, round: Round, helpers: Helpers) -> Bool {
  widened.members == helpers.everyone(round)
    and has_no_duplicates(widened.members)
    and widened.earlier == round.earlier
    and widened.reviews_each == round.reviews_each
    and has_same_conflicts(widened, round, helpers)
}

spec fn has_same_conflicts(widened: Round, round: Round, helpers: Helpers) -> Bool {
  every review: Review {
    helpers.permit(round, review) == (widened.permits(review) and round.members.has(review.author))
  }
}

spec fn is_offer_index(index: Map<Text, Size>, offers: [(Text, Size)]) -> Bool {
  every name: Text {
    index.has(name) == (any offer in offers { offer.0 == name })
      and (index.get(name) else 0) == offers.sum(offer => if offer.0 == name { offer.1 } else { 0 })
  }
}

proof fn stand_ins_differ(round: Round, helpers: Helpers) {
  require helpers.fit(round)
  claim has_no_duplicates(helpers.stand_ins.map(stand_in => stand_in.name))
}
