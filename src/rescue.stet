// Says what a rescue's reviews mean for each person, so that a caller knows whom to tell.

import ./changes
import ./crew { Crew }
import ./progress { Progress }
import ./roster { Roster }
import ./round { Review }
import ./workload { Workload }

// A person, and a number of reviews that's at least 1.
pub data Count { name: Text, reviews: Int }

// Each list follows the members' order, and then the stand-ins'.
pub data Rescue {
  // Every review, finished or not, to pass as assigned next time.
  reviews: List<Review>,
  // The unfinished reviews that are new.
  added: List<Review>,
  // The unfinished reviews that are no longer wanted.
  canceled: List<Review>,
  // The authors who stay and receive too few, with how many they lack.
  short: List<Count>,
  // The members who stay and give too few, with how many they're let off.
  excused: List<Count>,
  // The helpers who give any help, with how much. That includes helpers who have dropped out.
  help: List<Count>,
}

pub fn report(crew: Crew, progress: Progress, reviews: [Review]) -> Rescue {
  changed = changes.compare(progress, reviews)
  load = Workload.of(reviews)
  dropouts = Set.of(progress.dropouts)
  everyone = crew.round.members
  Rescue {
    reviews,
    added: changed.added,
    canceled: in_order(crew.roster, changed.canceled),
    short: counts(everyone, name => if dropouts.has(name) {
      0
    } else {
      crew.share(name) - load.received(name)
    }),
    excused: counts(everyone, name => if dropouts.has(name) {
      0
    } else {
      crew.share(name) - load.given(name)
    }),
    help: counts(everyone, name => if crew.is_helper(name) {
      load.given(name) - crew.share(name)
    } else {
      0
    }),
  }
}

fn in_order(roster: Roster, reviews: [Review]) -> List<Review> {
  reviews.sorted_by(review => {
    pair = roster.pair(review) else panic("the progress names only the crew")
    (pair.reviewer, pair.author)
  })
}

fn counts(names: [Text], amount: pure fn(Text) -> Int) -> List<Count> {
  names.filter(name => amount(name) > 0).map(name => Count { name, reviews: amount(name) })
}
