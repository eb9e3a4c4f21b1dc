// What choosing a review costs. Costs are compared field by field, so no amount of a later field
// outweighs one of an earlier field.
pub data Cost {
  // -1 for a finished review that's spare, or by or of a dropout. It's extra unless it's chosen.
  extra: Int = 0,
  // -1 for a review that's under way, which is canceled unless it's chosen.
  canceled: Int = 0,
  // How many times it was given in earlier rounds.
  repeats: Int = 0,
  // -1 for a spare review. Two of those count for as much as one by a dropout and one of a dropout,
  // but leave one review fewer to ask for.
  spare: Int = 0,
}

pub Cost is Ordered

pub const free = Cost {}

pub fn Cost.plus(self, other: Cost) -> Cost {
  Cost {
    extra: @extra + other.extra,
    canceled: @canceled + other.canceled,
    repeats: @repeats + other.repeats,
    spare: @spare + other.spare,
  }
}

pub fn Cost.minus(self, other: Cost) -> Cost {
  Cost {
    extra: @extra - other.extra,
    canceled: @canceled - other.canceled,
    repeats: @repeats - other.repeats,
    spare: @spare - other.spare,
  }
}
