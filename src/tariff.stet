// What the search charges for a count whose every unit costs more than the one before, on its way
// to the exact costs in cost.stet. A rescue has one tariff for the reviews of help that each helper
// gives, and another for the reviews that each author goes without.
//
// With exact costs, prices would have to go up once for each unit of the highest count. So the
// units cost the same at first, and then go up in steps, which are halved until they're exact.
// Refining a tariff never lowers a cost.

// One person's count, which is at least `fixed`, and to which the search may add up to `most`.
type Account { fixed: Int, most: Int }

pub type Tariff {
  accounts: List<Account> = [],
  // How many units in a row cost the same. It's a power of two.
  step: Int = 1,
  // Rising guesses at how high each count will go. The two units after each have their exact costs
  // whatever the step, so if a guess is right, halving the step moves no review.
  levels: List<Int> = [],
}

pub fn Tariff.flat_at_first() -> Tariff { Tariff {} }

// The first four units have their exact costs, so if no count goes beyond those, refining moves no
// review.
pub fn Tariff.exact_at_first() -> Tariff { Tariff { levels: [0, 2] } }

pub fn Tariff.add_account(edit self, fixed: Int, most: Int) {
  @accounts.push(Account { fixed, most })
  while @step < fixed + most { @step *= 2 }
}

// What the nth unit of a count costs, counting from 1.
pub fn Tariff.cost(self, nth: Int) -> Int {
  coarse = nth - (nth - 1) % @step
  level = @levels.last_where(level => level < nth) else return coarse
  max(coarse, min(nth, level + 2))
}

pub fn Tariff.is_exact(self) -> Bool { @step == 1 }

// `added` is how much the search has added to each account. A guess is too low if conflicts keep
// some counts from reaching it, so the next one leaves those out. Once that makes no difference,
// the step is halved.
pub fn Tariff.refine(edit self, added: [Int]) {
  require not @is_exact()

  last = @levels.last() else 0
  var accounts = List<Account>(), needed = 0
  for at, account in @accounts {
    if account.fixed + added[at] >= last {
      accounts.push(account)
      needed += added[at]
    }
  }

  level = highest_level_below(accounts, needed)
  if @levels.is_empty() or level > last + 1 { @levels.push(level) } else { @step /= 2 }
}

// The highest level to which all the counts could be raised, within their limits, with fewer units
// than are needed.
fn highest_level_below(accounts: [Account], needed: Int) -> Int {
  highest = accounts.map(account => account.fixed + account.most).max() else 0
  List.filled_by(highest, at => at + 1).partition_point(level => {
    accounts.sum(account => (level - account.fixed).clamp(0, account.most)) < needed
  })
}
