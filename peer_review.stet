// Assigns members to one another's work, so that everyone gives and receives the same number of
// reviews, and repairs or rescues the assignment when somebody drops out.

pub module

import ./src/changes
import ./src/check
import ./src/cost_table { CostTable }
import ./src/crew { Crew }
import ./src/helpers as offers
import ./src/prices { justified_is_best }
import ./src/progress as under_way
import ./src/rescue as outcome
import ./src/rescue_prices
import ./src/roster { Roster }
import ./src/round as rules
import ./src/search
import ./src/seeding
import ./src/shortage
import ./src/situation as rescue_rules
import ./src/workload { Workload, given, received }

pub type Round = rules.Round
pub type Review = rules.Review
pub type Progress = under_way.Progress
pub type Repair = changes.Repair
pub type Helpers = offers.Helpers
pub type Volunteer = offers.Volunteer
pub type StandIn = offers.StandIn
pub type Rescue = outcome.Rescue
pub type Count = outcome.Count
pub type InputError = rules.InputError
pub type HelperError = offers.HelperError
pub type Shortage = shortage.Shortage

// Only claims use this.
pub type Situation = rescue_rules.Situation

// Returns who reviews whom, ordered by reviewer and then by author, as they're listed in the round.
// No other assignment repeats earlier reviews less, counting each as often as it was given.
pub fn assign(round: Round) -> List<Review> fails Shortage | InputError {
  claim if succeeds { round.is_met_by(result) }
  claim if fails Shortage(_) {
    every reviews: List<Review> { not round.is_met_by(reviews) }
  }

  claim if fails Shortage(found) { found.is_true_of(round, Progress {}) }
  claim (fails InputError(_)) == not round.is_well_formed()

  claim if succeeds {
    every other: List<Review> {
      if round.is_met_by(other) { round.repeats(result) <= round.repeats(other) }
    }
  }

  // Nobody is given a past pairing again if everyone could have had fresh ones.
  claim if succeeds {
    every other: List<Review> {
      if round.is_met_by(other) and every review in other { not round.earlier.has(review) } {
        every review in result { not round.earlier.has(review) }
      }
    }
  }

  complete(round, Roster.of(round), Progress {})
}

// Returns reviews that give everyone who stays their exact numbers. It counts as many finished
// reviews as it can, then cancels as few others as it can, then repeats as little as it can, and
// then adds as few as it can.
pub fn repair(round: Round, progress: Progress) -> Repair fails Shortage | InputError {
  claim if succeeds {
    result.mends(round, progress) and result.loses_least(round, progress)
  }

  claim if succeeds { progress.is_best_served_by(round, result.counted) }
  claim if fails Shortage(found) {
    progress.is_hopeless(round) and found.is_true_of(round, progress)
  }

  // Only a wrong name or a conflict is a mistake, however many reviews are finished.
  claim (fails InputError(_)) == not (round.is_well_formed() and progress.fits(round))

  // A round that can still be completed isn't refused, unless a name or a finished review is wrong.
  claim every reviews: List<Review> {
    if round.is_well_formed()
        and progress.names_only(round.members)
        and (every review in progress.finished { round.permits(review) })
        and progress.is_completed_by(round, reviews) {
      succeeds
    }
  }

  // Nobody's finished work is lost, called off or asked for again.
  claim if succeeds {
    every review in progress.finished {
      result.all().has(review) and not result.canceled.has(review) and not result.added.has(review)
    }
  }

  // Nobody is given work for a dropout, or left waiting for one.
  claim if succeeds {
    every review in result.all() {
      progress.finished.has(review) or not progress.involves_dropout(review)
    }
  }

  // Nobody reviews themselves, a teammate, a forbidden partner or anyone twice, even as an extra.
  claim if succeeds {
    rules.has_no_duplicates(result.all()) and every review in result.all() { round.permits(review) }
  }

  // Nobody's work is called off or set aside while the assignment is still good.
  claim if succeeds
      and progress.is_completed_by(round, progress.assigned)
      and every review in progress.finished { progress.assigned.has(review) } {
    result.canceled.is_empty()
      and every review in result.extra { progress.is_between_dropouts(review) }
  }

  // Only a dropout, or a review too many, can leave somebody's finished work uncounted.
  claim if succeeds {
    every review in result.extra {
      progress.involves_dropout(review) or progress.is_spare(round, review)
    }
  }

  roster = Roster.of(round)
  under_way.validate(round, roster, progress)
  repaired = changes.compare(progress, complete(round, roster, progress))
  proof repaired.is_as_good_as_its_reviews(round, progress)
  repaired
}

// Returns the best that can be done with these helpers, whether or not the numbers come out exact.
// As many authors as possible get one review, then as many as possible get two, and so on. It then
// cancels as few reviews as it can, then uses as little help, then shares that help as evenly, and
// then repeats as little.
pub fn rescue(round: Round, progress: Progress, helpers: Helpers = Helpers {}) -> Rescue
    fails InputError | HelperError {
  spec situation = Situation { round, progress, helpers }

  claim succeeds == situation.has_no_mistake()
  claim if succeeds {
    situation.allows(result.reviews) and result.follows(progress) and result.names_people(situation)
  }

  claim if succeeds { situation.is_best_served_by(result.reviews) }

  // Nobody's finished work is lost, called off or asked for again.
  claim if succeeds {
    every review in progress.finished {
      result.reviews.has(review)
        and not result.canceled.has(review)
        and not result.added.has(review)
    }
  }

  // A member who didn't volunteer is never asked for more than anyone else.
  claim if succeeds {
    every review in result.reviews {
      if not progress.finished.has(review) and not helpers.has(review.reviewer) {
        given(result.reviews, review.reviewer) <= round.reviews_each
      }
    }
  }

  // Nobody reviews themselves, a teammate or a forbidden partner, even as a volunteer.
  claim if succeeds {
    every review in result.reviews {
      helpers.has_stand_in(review.reviewer) or round.permits(review)
    }
  }

  // Nobody is given new help that puts them two ahead of a helper who could have taken it.
  claim if succeeds {
    every review in result.added { situation.is_fair_to_ask(review, result.reviews) }
  }

  // However uneven the help is, nobody's work is called off while every author is served.
  claim if succeeds and situation.is_complete(progress.assigned) { result.canceled.is_empty() }

  // No author who stays goes short without being named.
  claim if succeeds {
    every name in round.members {
      progress.dropouts.has(name)
        or received(result.reviews, name) >= round.reviews_each
        or result.short.map(count => count.name).has(name)
    }
  }

  crew = Crew.of(round, helpers)
  crew.validate(progress)
  earlier = crew.roster.earlier_pairs(crew.round)
  costs = CostTable.with_all_settled(crew.round, crew.roster, earlier, progress)
  done = Workload.of_distinct(progress.finished)
  var rng = seeding.generator(round, earlier, :rescue)
  (reviews, prices) = search.propose_rescue(crew, costs, done, edit rng)
  load = Workload.of(reviews)
  if not check.rescues(crew, progress, reviews, load) {
    panic("the search found a rescue that breaks a rule")
  }

  if not rescue_prices.confirm(prices, crew, progress, costs, reviews, done, load) {
    panic("the search found a rescue that its prices don't show to be the best")
  }

  proof rescue_prices.justified_is_best(situation, crew.round, prices, reviews)
  proof rescue_prices.justified_is_fair(situation, crew.round, prices, reviews)
  rescued = outcome.report(crew, progress, reviews, load)
  proof rescued.keeps_complete_assignment(situation)
  proof rescued.adds_fairly(situation)
  rescued
}

fn complete(round: Round, roster: Roster, progress: Progress) -> List<Review> fails Shortage {
  proved require roster.describes(round) and progress.fits(round)
  claim if succeeds {
    progress.is_completed_by(round, result) and progress.is_best_served_by(round, result)
  }

  claim if fails Shortage(found) {
    progress.is_hopeless(round) and found.is_true_of(round, progress)
  }

  spare = progress.spare_reviews(round)
  earlier = roster.earlier_pairs(round)
  costs = CostTable.of(round, roster, earlier, progress, spare)
  match take search.propose(round, roster, earlier, costs) {
    :reviews(reviews, prices) => {
      if not check.completes(round, roster, progress, spare, reviews) {
        panic("the search found an assignment that breaks a rule")
      }

      if not prices.confirm(round, roster, progress, costs, reviews) {
        panic("the search found an assignment that its prices don't show to be the best")
      }

      proof justified_is_best(round, progress, prices, reviews)
      reviews
    }
    :stuck(suspects) => {
      confirmed = shortage.confirm(round, roster, progress, spare, suspects)
        else panic("the search gave up on members who aren't short of partners")
      fail confirmed
    }
  }
}
