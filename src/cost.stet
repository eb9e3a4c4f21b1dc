// What choosing a review costs. Costs are compared field by field, so no amount of a later field
// outweighs one of an earlier field.
//
// A large round has millions of costs, so the two fields that stay small share one word.
pub data Cost {
  // In a repair, -1 for a finished review that's spare, or by or of a dropout. It's extra unless
  // it's chosen. In a rescue, an author's first missing review costs 1, their second 2, and so on.
  lost: Int = 0,
  // -1 for a review that's under way, which is canceled unless it's chosen.
  canceled: Int = 0,
  // In a rescue, a helper's first review of help costs 1, their second 2, and so on. That evens out
  // the help. It never raises the total, since a chain takes one review from one reviewer and gives
  // it to another, and any help costs more than none.
  help: i32 = 0,
  // How many times it was given in earlier rounds.
  repeats: Int = 0,
  // In a repair, -1 for a spare review. Two of those count for as much as one by a dropout and one
  // of a dropout, but leave one review fewer to ask for.
  spare: i32 = 0,
}

pub Cost is Ordered

pub const free = Cost {}

pub fn Cost.plus(self, other: Cost) -> Cost {
  Cost {
    lost: @lost + other.lost,
    canceled: @canceled + other.canceled,
    help: @help + other.help,
    repeats: @repeats + other.repeats,
    spare: @spare + other.spare,
  }
}

pub fn Cost.minus(self, other: Cost) -> Cost {
  Cost {
    lost: @lost - other.lost,
    canceled: @canceled - other.canceled,
    help: @help - other.help,
    repeats: @repeats - other.repeats,
    spare: @spare - other.spare,
  }
}

pub spec fn Cost.parts(self) -> (Int, Int, Int, Int, Int) {
  (@lost, @canceled, @help, @repeats, @spare)
}
