// What choosing a review costs. Costs are compared field by field, so no amount of a later field
// outweighs one of an earlier field.
//
// A large round has millions of costs, so the two fields that stay small share one word.
pub data Cost {
  // In a repair, -1 for a finished review that's spare, or by or of a dropout. It's extra unless
  // it's chosen. In a rescue, an author's first missing review costs 1, their second 2, and so on.
  lost: Int = 0,
  // -1 for a review that's under way, which is canceled unless it's chosen.
  canceled: Int = 0,
  // In a rescue, a helper's first review of help costs 1, their second 2, and so on. That evens out
  // the help. It never raises the total, since a chain takes one review from one reviewer and gives
  // it to another, and any help costs more than none.
  help: i32 = 0,
  // How many times it was given in earlier rounds.
  repeats: Int = 0,
  // In a repair, -1 for a spare review. Two of those count for as much as one by a dropout and one
  // of a dropout, but leave one review fewer to ask for.
  spare: i32 = 0,
}

pub Cost is Ordered

pub const free = Cost {}

pub fn Cost.plus(self, other: Cost) -> Cost {
  Cost {
    lost: @lost + other.lost,
    canceled: @canceled + other.canceled,
    help: @help + other.help,
    repeats: @repeats + other.repeats,
    spare: @spare + other.spare,
  }
}

pub fn Cost.minus(self, other: Cost) -> Cost {
  Cost {
    lost: @lost - other.lost,
    canceled: @canceled - other.canceled,
    help: @help - other.help,
    repeats: @repeats - other.repeats,
    spare: @spare - other.spare,
  }
}

// The rest is for claims and proofs, which speak of a cost one part at a time.
pub type Aim = lost | canceled | help | repeats | spare

// An amount for each aim, which are compared as a cost's fields are, but have no limit.
pub type Parts = (Int, Int, Int, Int, Int)

pub spec fn by_aim(amount: fn(Aim) -> Int) -> Parts {
  (amount(:lost), amount(:canceled), amount(:help), amount(:repeats), amount(:spare))
}

pub spec fn zero() -> Parts { by_aim(_ => 0) }

pub spec fn only(wanted: Aim, amount: Int) -> Parts {
  by_aim(aim => if aim == wanted { amount } else { 0 })
}

pub spec fn Cost.part(self, aim: Aim) -> Int {
  match aim {
    :lost => @lost
    :canceled => @canceled
    :help => @help
    :repeats => @repeats
    :spare => @spare
  }
}

pub spec fn Cost.parts(self) -> Parts { by_aim(aim => @part(aim)) }
