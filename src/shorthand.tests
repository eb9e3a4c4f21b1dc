// A short way to write examples, in which each member's name is one letter.

import ./round { Review }

// "abc" is the members a, b and c.
pub fn names(letters: Str) -> List<Text> { letters.char_list().map(letter => "{letter}") }

// "ab bc" says that a reviews b, and b reviews c.
pub fn reviews(pairs: Str) -> List<Review> {
  pairs.words().map(pair => Review { reviewer: pair[..1], author: pair[1..] })
}
