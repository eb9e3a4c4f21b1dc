// Makes a round's random numbers from its seed and from all that it says.
//
// A caller may keep one seed for a whole course. If the numbers came from the seed alone, every
// round would have the same circle, which the first would give away. The hash is one-way, since a
// generator's state can be worked out from its numbers, and mustn't lead back to the seed.

import random { Rng }
import sha256 { Hmac }
import ./roster { Pair }
import ./round { Round }

// The two have unrelated numbers, so that a rescue doesn't follow the circle that it's mending.
pub type Purpose = assignment | rescue

// `earlier` is the round's earlier reviews, by number. Any stand-ins come after the members.
pub fn generator(round: Round, earlier: [Pair], purpose: Purpose) -> Rng {
  var hash = Hmac.new("{round.seed}")
  add_number(edit hash, round.reviews_each)
  add_names(edit hash, round.members)
  add_number(edit hash, round.teams.size)
  for team in round.teams { add_names(edit hash, team) }
  add_number(edit hash, round.forbidden.size)
  for (one, other) in round.forbidden {
    add_name(edit hash, one)
    add_name(edit hash, other)
  }

  // A review that has since become a conflict still tells one round from another.
  for pair in earlier {
    if pair.author < round.members.size {
      add_number(edit hash, pair.reviewer * round.members.size + pair.author)
    }
  }

  random.stream(hash.digest().to_send().load_le64(0), Int(purpose))
}

fn add_names(edit hash: Hmac, names: [Text]) {
  add_number(edit hash, names.size)
  for name in names { add_name(edit hash, name) }
}

// No text has this byte, so it shows where the name ends.
fn add_name(edit hash: Hmac, name: Str) {
  hash.add(name)
  hash.add([0xff])
}

fn add_number(edit hash: Hmac, number: Int) { hash.add(u64(number).le_bytes()) }
