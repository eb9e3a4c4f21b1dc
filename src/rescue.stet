// Says what a rescue's reviews mean for each person, so that a caller knows whom to tell.

import ./changes
import ./crew { Crew }
import ./helpers { Helpers }
import ./progress { Progress }
import ./roster { Roster }
import ./round { Review, Round, has_no_duplicates }
import ./situation { Situation }
import ./workload { Workload }

// A person, and a number of reviews that's at least 1.
pub data Count { name: Text, reviews: Int }

// Each list follows the members' order, and then the stand-ins'.
pub data Rescue {
  // Every review, finished or not, to pass as assigned next time.
  reviews: List<Review>,
  // The unfinished reviews that are new.
  added: List<Review>,
  // The unfinished reviews that are no longer wanted.
  canceled: List<Review>,
  // The authors who stay and receive too few, with how many they lack.
  short: List<Count>,
  // The members who stay and give too few, with how many they're let off.
  excused: List<Count>,
  // The helpers who give any help, with how much. That includes helpers who have dropped out.
  help: List<Count>,
}

pub fn report(crew: Crew, progress: Progress, reviews: [Review], load: Workload) -> Rescue {
  proved require has_no_duplicates(reviews) and load.counts(reviews)
  claim result.reviews == reviews and result.follows(progress)
  claim every round: Round, helpers: Helpers {
    if crew.describes(round, helpers) {
      result.names_people(Situation { round, progress, helpers })
    }
  }

  changed = changes.compare(progress, reviews)
  dropouts = Set.of(progress.dropouts)
  everyone = crew.round.members
  rescued = Rescue {
    reviews,
    added: changed.added,
    canceled: in_order(crew.roster, changed.canceled),
    short: counts(everyone, name => gap(crew, dropouts, name, load.received(name))),
    excused: counts(everyone, name => gap(crew, dropouts, name, load.given(name))),
    help: counts(everyone, name => help_from(crew, name, load.given(name))),
  }

  proof rescued.counts_by_the_rules(crew, progress, dropouts, load)
  rescued
}

// How far a count is below the share of someone who stays.
fn gap(crew: Crew, dropouts: Set<Text>, name: Text, count: Int) -> Int {
  if dropouts.has(name) { 0 } else { max(crew.share(name) - count, 0) }
}

fn help_from(crew: Crew, name: Text, given: Int) -> Int {
  if crew.is_helper(name) { max(given - crew.share(name), 0) } else { 0 }
}

fn in_order(roster: Roster, reviews: [Review]) -> List<Review> {
  claim is_permutation(result, reviews)

  reviews.sorted_by(review => {
    pair = roster.pair(review) else panic("the progress names only the crew")
    (pair.reviewer, pair.author)
  })
}

fn counts(names: [Text], amount: pure fn(Text) -> Int) -> List<Count> {
  claim lists(result, names, amount)

  names.filter(name => amount(name) > 0).map(name => Count { name, reviews: amount(name) })
}

// Whether `added` and `canceled` say just how the reviews differ from the progress, and say it
// once.
pub spec fn Rescue.follows(self, progress: Progress) -> Bool {
  has_no_duplicates(@added) and has_no_duplicates(@canceled) and every review: Review {
    is_kept = @reviews.has(review)
    was_assigned = progress.assigned.has(review)
    is_finished = progress.finished.has(review)
    @added.has(review) == (is_kept and not was_assigned and not is_finished)
      and @canceled.has(review) == (was_assigned and not is_kept and not is_finished)
  }
}

// Whether it lists just those who are short, excused or helping, in order and with their numbers.
pub spec fn Rescue.names_people(self, situation: Situation) -> Bool {
  everyone = situation.everyone()
  lists(@short, everyone, name => situation.short_by(@reviews, name))
    and lists(@excused, everyone, name => situation.excused_by(@reviews, name))
    and lists(@help, everyone, name => situation.help_by(@reviews, name))
}

spec fn lists(found: [Count], names: [Text], amount: fn(Text) -> Int) -> Bool {
  found.map(count => count.name) == names.filter(name => amount(name) > 0)
    and every count in found { count.reviews == amount(count.name) }
}

// This is the second of two rescues, and the later situation has the first one's answer.
pub proof fn Rescue.changes_nothing(self, earlier: Situation, later: Situation) {
  spec first = later.progress.assigned

  require earlier.allows(first), earlier.is_best_served_by(first), earlier.leads_to(first, later)
  require later.allows(@reviews), later.is_best_served_by(@reviews), @follows(later.progress)

  claim @added.is_empty() and @canceled.is_empty()

  earlier.is_final(first, later, @reviews)
  prove every review in @canceled { first.has(review) and not @reviews.has(review) }
  prove every review in @added { @reviews.has(review) and not first.has(review) }
}

pub proof fn Rescue.keeps_complete_assignment(self, situation: Situation) {
  require situation.allows(@reviews),
    situation.is_best_served_by(@reviews),
    @follows(situation.progress)
  claim if situation.is_complete(situation.progress.assigned) { @canceled.is_empty() }

  if situation.is_complete(situation.progress.assigned) {
    situation.keeps_complete_assignment(@reviews)
    prove every review in @canceled {
      situation.progress.assigned.has(review) and not @reviews.has(review)
    }
  }
}

pub proof fn Rescue.adds_fairly(self, situation: Situation) {
  require situation.asks_fairly(@reviews), @follows(situation.progress)
  claim every review in @added { situation.is_fair_to_ask(review, @reviews) }
}

proof fn Rescue.counts_by_the_rules(
  self,
  crew: Crew,
  progress: Progress,
  dropouts: Set<Text>,
  load: Workload,
) {
  spec everyone = crew.round.members

  require load.counts(@reviews),
    every name: Text { dropouts.has(name) == progress.dropouts.has(name) }
  require lists(@short, everyone, name => gap(crew, dropouts, name, load.received(name)))
  require lists(@excused, everyone, name => gap(crew, dropouts, name, load.given(name)))
  require lists(@help, everyone, name => help_from(crew, name, load.given(name)))

  claim every round: Round, helpers: Helpers {
    if crew.describes(round, helpers) { @names_people(Situation { round, progress, helpers }) }
  } by {
    situation = Situation { round, progress, helpers }
    lists_same(
      @short,
      everyone,
      name => gap(crew, dropouts, name, load.received(name)),
      name => situation.short_by(@reviews, name),
    )
    lists_same(
      @excused,
      everyone,
      name => gap(crew, dropouts, name, load.given(name)),
      name => situation.excused_by(@reviews, name),
    )
    lists_same(
      @help,
      everyone,
      name => help_from(crew, name, load.given(name)),
      name => situation.help_by(@reviews, name),
    )
  }
}

proof fn lists_same(found: [Count], names: [Text], one: fn(Text) -> Int, other: fn(Text) -> Int) {
  require lists(found, names, one), every name in names { one(name) == other(name) }
  claim lists(found, names, other)
}
