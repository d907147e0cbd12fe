// Weighs how well a set of cases picks out one group's mismatches.

// What a case is to the group that's being searched.
pub type Role =
  | target  // it has one of the group's mismatches, which is still unexplained
  | other   // it has a mismatch in the same field, but in another group
  | clean   // it has no mismatch in that field

pub data Tally { targets: Int = 0, others: Int = 0, clean: Int = 0 }

pub fn Tally.add(edit self, role: Role) {
  match role {
    :target => @targets += 1
    :other => @others += 1
    :clean => @clean += 1
  }
}

pub fn Tally.plus(self, more: Tally) -> Tally {
  Tally {
    targets: @targets + more.targets,
    others: @others + more.others,
    clean: @clean + more.clean,
  }
}

pub fn Tally.minus(self, part: Tally) -> Tally {
  Tally {
    targets: @targets - part.targets,
    others: @others - part.others,
    clean: @clean - part.clean,
  }
}

pub fn Tally.cases(self) -> Int { @targets + @others + @clean }

// Another group's mismatch isn't held against a condition, since one fault can cause errors of
// several sizes, and two faults can meet in one case.
pub fn Tally.mismatches_reach(self, percent: Int) -> Bool {
  (@targets + @others) * 100 >= @cases() * percent
}

// Nearly all of the cases have a mismatch.
pub fn Tally.is_sharp(self) -> Bool { @mismatches_reach(95) }

pub fn Tally.is_denser_than(self, other: Tally) -> Bool {
  @targets * other.cases() > other.targets * @cases()
}

// Returns how much likelier the targets' places are if `part` has a higher rate of them than the
// rest of `whole`, as a log-likelihood ratio. It's 0 if the rate isn't higher.
pub fn gain(part: Tally, whole: Tally) -> F64 {
  if not part.is_denser_than(whole) { return 0.0 }
  log_likelihood(part) + log_likelihood(whole.minus(part)) - log_likelihood(whole)
}

fn log_likelihood(tally: Tally) -> F64 {
  n_log_n(tally.targets) + n_log_n(tally.cases() - tally.targets) - n_log_n(tally.cases())
}

fn n_log_n(n: Int) -> F64 {
  if n == 0 { 0.0 } else { F64(n) * F64(n).ln() }
}

// Returns the gain that chance alone could give the best of so many choices. A term has to gain
// more than this to be worth stating.
pub fn price(choices: Int) -> F64 { F64(choices).ln() }

// The same, for the best way to choose `chosen` of `among` values.
pub fn subset_price(chosen: Int, among: Int) -> F64 {
  -log_likelihood(Tally { targets: chosen, clean: among - chosen })
}

pub const full_margin = price(100)

// Returns the gain that `part` needs beyond its price. Chance often makes a sliver of the targets,
// or a part that mixes them with other cases, so those need evidence that's 100 times stronger.
pub fn margin(part: Tally, whole: Tally) -> F64 {
  is_clear_cut = part.targets == part.cases() and part.targets * 2 >= whole.targets
  if is_clear_cut { 0.0 } else { full_margin }
}

test "a perfect split of a fair coin gains one bit for each case" {
  found = gain(Tally { targets: 4 }, Tally { targets: 4, clean: 4 })
  expect (found - 8.0 * F64(2).ln()).abs() < 1e-9
}

test "a part that has no more than its share of the targets gains nothing" {
  whole = Tally { targets: 10, clean: 90 }
  expect gain(each(whole, Tally {}, Tally { targets: 1, clean: 9 }, Tally { clean: 90 }), whole)
    == 0.0
}

test "another group's mismatches count toward the share, but not the gain" {
  expect Tally { targets: 1, others: 1, clean: 2 }.mismatches_reach(50)
  expect not Tally { targets: 1, others: 1, clean: 2 }.mismatches_reach(51)
  expect gain(Tally { others: 5 }, Tally { targets: 5, others: 5, clean: 5 }) == 0.0
}
