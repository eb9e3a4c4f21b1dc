// Checks that no rescue is better than the one that the search found, by the search's prices.
//
// Each unfinished review has to agree with its slack, as in prices.stet. But a rescue doesn't fix
// anyone's numbers. So a person's prices also have to show that there's nothing to gain by their
// giving or receiving one more, if they could, or one fewer.

part rescue_prices_proof

import ./cost { Aim, Cost, Parts, by_aim, only, zero }
import ./cost_table { CostTable, could_be_asked }
import ./counting {
  count_within, distinct, excess, signs_add_up, sum_differs, sum_differs_by_key, sum_splits,
  trade_gains_nothing, without,
}
import ./crew { Crew, widens }
import ./helpers { Helpers }
import ./prices { Market, Prices }
import ./progress { Progress }
import ./round { Review, Round, has_no_duplicates }
import ./situation { Situation }
import ./workload { Workload, given, received }

// `done` counts the finished reviews, and `load` counts all of them.
pub fn confirm(
  prices: Prices,
  crew: Crew,
  progress: Progress,
  costs: CostTable,
  reviews: [Review],
  done: Workload,
  load: Workload,
) -> Bool {
  proved require crew.roster.describes(crew.round)
    and costs.describes_unfinished(crew.round, progress)
  proved require done.counts(distinct(progress.finished)) and load.counts(reviews)
  claim every round: Round, helpers: Helpers {
    if result and crew.describes(round, helpers) {
      justify(prices, Situation { round, progress, helpers }, crew.round, reviews)
    }
  }

  prices.confirm(crew.round, crew.roster, progress, costs, reviews)
    and costs.staying().all(person => {
      name = crew.round.members[person]
      suits_reviewer(prices.as_reviewer[person], crew, name, done.given(name), load.given(name))
        and suits_author(
          prices.as_author[person],
          crew.share(name),
          done.received(name),
          load.received(name),
        )
    })
}

// A review costs as much help as its reviewer gives with it, which is none within their share.
fn suits_reviewer(price: Cost, crew: Crew, name: Text, finished: Int, count: Int) -> Bool {
  share = crew.share(name)
  (count >= crew.limit(name) or price >= Cost { help: -i32(max(count + 1 - share, 0)) })
    and (count <= finished or price <= Cost { help: -i32(max(count - share, 0)) })
}

// A review is worth as many as its author would lack without it.
fn suits_author(price: Cost, share: Int, finished: Int, count: Int) -> Bool {
  (count >= share or price <= Cost { lost: count - share })
    and (count <= finished or price >= Cost { lost: count - share - 1 })
}

// `widened` is the crew's round, which has the stand-ins among its members.
pub spec fn justify(
  prices: Prices,
  situation: Situation,
  widened: Round,
  reviews: [Review],
) -> Bool {
  prices.justify_unfinished(widened, situation.progress, reviews)
    and every person, name in widened.members {
      situation.progress.dropouts.has(name)
        or (is_reviewer_price(situation, reviews, name, prices.as_reviewer[person].parts())
          and is_author_price(situation, reviews, name, prices.as_author[person].parts()))
    }
}

spec fn is_reviewer_price(
  situation: Situation,
  reviews: [Review],
  name: Text,
  price: Parts,
) -> Bool {
  (count, share) = (given(reviews, name), situation.helpers.share(situation.round, name))
  (count >= situation.helpers.limit(situation.round, name)
      or price >= only(:help, -max(count + 1 - share, 0)))
    and (count <= given(distinct(situation.progress.finished), name)
      or price <= only(:help, -max(count - share, 0)))
}

spec fn is_author_price(situation: Situation, reviews: [Review], name: Text, price: Parts) -> Bool {
  (count, share) = (received(reviews, name), situation.helpers.share(situation.round, name))
  (count >= share or price <= only(:lost, count - share))
    and (count <= received(distinct(situation.progress.finished), name)
      or price >= only(:lost, count - share - 1))
}
