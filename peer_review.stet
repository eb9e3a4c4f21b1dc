// Assigns members to one another's work, so that everyone gives and receives the same number of
// reviews.

pub module

import ./src/round

pub type Round = round.Round
pub type Review = round.Review
pub type InputError = round.InputError
