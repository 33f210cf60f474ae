// Works out what a check with set-ups should report, from checks that are begun by hand from each
// state.

import reentry { LeftOver, Options, Verdict }
import ./machine { Machine, Op, ops, treatment }

pub type SetupLength = Int where 0 <= it <= 3
pub type SetupCalls = List<Op> where it.size <= 3

// Lists the empty set-up and all the others, in the order that they're due.
pub fn all_setups(listed: SetupCalls?, max_length: SetupLength) -> List<List<Op>> {
  calls = Set.of(listed else ops).keys()
  var all: List<List<Op>> = [[]], longest: List<List<Op>> = [[]]
  for _ in 0..max_length {
    longest = longest.flat_map(shorter => calls.map(call => shorter + [call]))
    all.extend(longest)
  }

  all
}

pub fn check_plainly(
  machine: Machine,
  options: Options,
  listed: SetupCalls? = none,
) -> reentry.Report<Machine> {
  reentry.check(machine, ops, ops, treatment(_, _, _, machine.design), options, listed)
}

// Between calls, only the value affects what a machine does next. Its clock and log never repeat.
fn value_of(machine: Machine) -> Int { machine.value }

pub fn check_skipping(
  machine: Machine,
  options: Options,
  listed: SetupCalls?,
) -> reentry.Report<Machine> {
  reentry.check_skipping_by(
    machine,
    ops,
    ops,
    treatment(_, _, _, machine.design),
    value_of,
    options,
    listed,
  )
}

// Lists the set-ups that a check should make, with whether each is checked.
fn due_setups(
  machine: Machine,
  listed: SetupCalls?,
  max_length: SetupLength,
  skips: Bool,
) -> List<(List<Op>, Bool)> {
  var due = List<(List<Op>, Bool)>()
  for calls in all_setups(listed, max_length) {
    if due.any(
      ((earlier, is_checked)) => not is_checked and calls.first_items(earlier.size) == earlier
    ) {
      continue
    }

    is_new = due.all(((earlier, _)) => machine.after(earlier).value != machine.after(calls).value)
    due.push((calls, is_new or not skips))
  }

  due
}

pub fn expect_as_by_hand(
  machine: Machine,
  setup: SetupLength,
  listed: SetupCalls?,
  small_budget: u8?,
  skips: Bool,
) {
  all = due_setups(machine, listed, setup, skips)
  budget = small_budget.map(small => Int(small)) else 1_000_000
  var by_hand = List<reentry.Report<Machine>>(), checked = List<List<Op>>()
  var made = 0, unspent = budget
  for (calls, is_checked) in all {
    if not calls.is_empty() {
      if unspent == 0 { break }
      unspent -= 1
      made += 1
    }

    if not is_checked { continue }
    one = check_plainly(machine.after(calls), Options { budget: unspent })
    unspent -= one.tried()
    by_hand.push(one)
    checked.push(calls)
  }

  left_over = all[made + 1..].count(
    ((calls, _)) => checked.any(shorter => shorter == calls[..calls.size - 1])
  )

  options = Options { setup, budget }
  report = if skips {
    check_skipping(machine, options, listed)
  } else {
    check_plainly(machine, options, listed)
  }

  expect report.setups == if setup == 0 { none } else { reentry.SetupCounts { made, left_over } }
  expect report.skipped_setups
    == if skips and setup > 0 {
      all[..made + 1].count(((_, is_checked)) => not is_checked)
    } else {
      none
    }

  expect report.left_over == LeftOver {
    over_depth: by_hand.sum(one => one.left_over.over_depth),
    over_calls: by_hand.sum(one => one.left_over.over_calls),
    over_budget: by_hand.sum(one => one.left_over.over_budget),
  }

  for at, pair in report.pairs() {
    pairs = by_hand.map(one => one.pairs()[at])
    verdicts = pairs.map(one => one.verdict())
    expect pair.tried == pairs.sum(one => one.tried)
    if verdicts.find(:unsafe) is some(first) {
      expect pair.failure
        == pairs[first].failure.map(found => reentry.Failure { ..found, setup: checked[first] })
    } else if left_over > 0 or verdicts.has(:undecided) {
      expect pair.verdict() == :undecided
    } else {
      expect pair.verdict() == if verdicts.has(:safe) { Verdict.safe } else { :unreachable }
    }
  }
}
