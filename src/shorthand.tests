// A short way to write examples, in which each member's name is one letter.

import ./progress { Progress }
import ./round { Review }

// "abc" is the members a, b and c.
pub fn names(letters: Str) -> List<Text> { letters.char_list().map(letter => "{letter}") }

// "ab bc" says that a reviews b, and b reviews c.
pub fn reviews(pairs: Str) -> List<Review> {
  pairs.words().map(pair => Review { reviewer: pair[..1], author: pair[1..] })
}

// The progress once these reviews are assigned and finished, and these members have dropped out.
pub fn after(assigned: Str, finished: Str, dropouts: Str) -> Progress {
  Progress { assigned: reviews(assigned), finished: reviews(finished), dropouts: names(dropouts) }
}
