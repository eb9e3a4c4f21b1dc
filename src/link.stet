// A choice that the search may make between a reviewer and an author, and what it costs.

import ./cost { Cost, free }
import ./roster { Pair }
import ./tariff { Tariff }

// Only a rescue has the last three, and each of those has nobody at one end.
pub type Kind =
  | review(Cost)
  // The reviewer gives one fewer than they owe, which costs nothing.
  | excuse
  // A helper gives one fewer than they offered. This is their help in all if they give no fewer.
  | spared_help(Int)
  // The author goes without one review, on top of this many that nobody could give them.
  | shortfall(Int)

// A link leads from its reviewer to its author while it can be chosen, and the other way while it
// can be dropped. A large round has millions, so the members' numbers share one word.
pub data Link {
  reviewer: u32,
  author: u32,
  kind: Kind,
  // How many times it's chosen, and how many it may be, which for a review is once.
  times: u32,
  most: u32,
}

pub data Tariffs { help: Tariff, shortfall: Tariff }

pub fn Tariffs.new() -> Tariffs {
  Tariffs { help: Tariff.flat_at_first(), shortfall: Tariff.exact_at_first() }
}

pub fn Link.new(pair: Pair, kind: Kind, most: Int = 1) -> Link {
  Link { reviewer: u32(pair.reviewer), author: u32(pair.author), kind, times: 0, most: u32(most) }
}

pub fn Link.pair(self) -> Pair { Pair { reviewer: @reviewer, author: @author } }

// What it costs to choose the link when it's chosen this many times already.
pub fn Link.cost_after(self, times: Int, tariffs: Tariffs) -> Cost {
  match @kind {
    :review(cost) => cost
    :excuse => free
    :spared_help(in_all) => Cost { help: -i32(tariffs.help.cost(in_all - times)) }
    :shortfall(unavoidable) => Cost { lost: unavoidable + tariffs.shortfall.cost(times + 1) }
  }
}
