// Checks of generated machines with set-ups.

import reentry { Options, Orderings }
import ./by_hand { SetupCalls, SetupLength, all_setups, check_plainly, expect_as_by_hand }
import ./machine { Design, Flaw, Machine, Op, ops }
import ./model { Model }

test "with set-ups, the counts are the model's totals, and a failure is from its first state" (
  design: Design,
  setup: SetupLength,
  listed: SetupCalls?,
  orderings: Orderings,
) {
  machine = Machine { design }
  var model = Model { design, depth: 2, calls: 2, orderings }
  var first_failures = Map<(Op, Op), (List<Op>, Int)>()
  for calls in all_setups(listed, setup) {
    model.start = machine.after(calls).value
    for outer in ops { model.visit(outer, [], true) }
    for key, fewest in model.fewest_failing_calls {
      if not first_failures.has(key) { first_failures[key] = (calls, fewest) }
    }
  }

  report = check_plainly(machine, Options { setup, orderings, budget: 1_000_000 }, listed)
  expect report.left_over == model.left_over
  for pair in report.pairs() {
    key = (pair.outer, pair.attempt)
    expect pair.tried == (model.tried.get(key) else 0)
    expect pair.failure.map(failure => (failure.setup, Int(failure.calls.size)))
      == first_failures.get(key)
  }
}

test "a check with set-ups is the checks begun by hand from each, for as long as its budget lasts" (
  design: Design,
  flaw: Flaw?,
  setup: SetupLength,
  listed: SetupCalls?,
  small_budget: u8?,
) {
  expect_as_by_hand(Machine { design, flaw }, setup, listed, small_budget, skips: false)
}

test "raising setup never hides or changes a failure, whatever the budget" (
  design: Design,
  flaw: Flaw?,
  setup: SetupLength,
  listed: SetupCalls?,
  budget: u8,
) {
  machine = Machine { design, flaw }
  lower = check_plainly(machine, Options { setup, budget }, listed)
  higher = check_plainly(machine, Options { setup: setup + 1, budget }, listed)
  for at, pair in lower.pairs() {
    expect pair.failure is none or pair.failure == higher.pairs()[at].failure
  }
}
