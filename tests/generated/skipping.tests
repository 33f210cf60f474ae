// Checks of generated machines that skip the set-ups which reach nothing new.

import reentry { Options }
import ./by_hand { SetupCalls, SetupLength, check_plainly, check_skipping, expect_as_by_hand }
import ./machine { Design, Flaw, Machine }

test "a check that skips is the checks begun by hand from each new state" (
  design: Design,
  flaw: Flaw?,
  setup: SetupLength,
  listed: SetupCalls?,
  small_budget: u8?,
) {
  expect_as_by_hand(Machine { design, flaw }, setup, listed, small_budget, skips: true)
}

fn spent(report: reentry.Report<Machine>) -> Int { report.tried() + (report.setups?.made else 0) }

test "skipping never spends more, loses a failure, or changes a verdict that wasn't undecided" (
  design: Design,
  flaw: Flaw?,
  setup: SetupLength,
  listed: SetupCalls?,
  small_budget: u8?,
) {
  machine = Machine { design, flaw }
  options = Options { setup, budget: small_budget.map(small => Int(small)) else 1_000_000 }
  (plain, skipping) =
    (check_plainly(machine, options, listed), check_skipping(machine, options, listed))
  expect spent(skipping) <= spent(plain)
  for at, pair in plain.pairs() {
    other = skipping.pairs()[at]
    expect pair.verdict() == :undecided
      or (other.verdict() == pair.verdict() and other.failure == pair.failure)
  }
}

test "raising setup never hides or changes a failure when skipping" (
  design: Design,
  flaw: Flaw?,
  setup: SetupLength,
  listed: SetupCalls?,
  budget: u8,
) {
  machine = Machine { design, flaw }
  lower = check_skipping(machine, Options { setup, budget }, listed)
  higher = check_skipping(machine, Options { setup: setup + 1, budget }, listed)
  for at, pair in lower.pairs() {
    expect pair.failure is none or pair.failure == higher.pairs()[at].failure
  }
}
