// Rules about one call after another.

import ./peer_review { Helpers, Progress, Round, Situation, repair, rescue }

// A repair that's given its own answer, with nothing else changed, adds and cancels nothing.
pub fn repairing_again_changes_nothing(round: Round, progress: Progress) -> Bool {
  claim if succeeds { result }

  first = repair(round, progress)
  later = Progress { ..progress, assigned: first.all() }
  proof progress.completes_alike(later, round, first.counted)
  again = repair(round, later) catch _ { return false }
  proof first.is_final(round, progress, later, again)
  again.added.is_empty() and again.canceled.is_empty()
}

// The same holds for a rescue.
pub fn rescuing_again_changes_nothing(round: Round, progress: Progress, helpers: Helpers) -> Bool {
  claim if succeeds { result }

  first = rescue(round, progress, helpers)
  later = Progress { ..progress, assigned: first.reviews }
  again = rescue(round, later, helpers) catch _ { return false }
  spec situation = Situation { round, progress, helpers }
  proof again.changes_nothing(situation, Situation { ..situation, progress: later })
  again.added.is_empty() and again.canceled.is_empty()
}
