// Explores from the starting state, and then from the state after each set-up, on one budget.

import ./component { Component }
import ./contain { Canceled }
import ./explore { FailsAlone, cut_short, explore, has_no_repeats }
import ./judge { Judge }
import ./report { Failure, Pair, Report, SetupCounts }
import ./search { Bounds }
import ./setups { FailsAfterSetup, Setups, after_setup }

pub fn survey<C: Component>(
  judge: Judge<C>,
  outers: List<C.Operation>,
  attempts: List<C.Operation>,
  bounds: Bounds,
  take setups: Setups<C>,
) -> Report<C> fails FailsAlone | FailsAfterSetup | Canceled {
  proved require has_no_repeats(outers) and has_no_repeats(attempts)

  var report = explore(judge, outers, attempts, bounds).report()
  while not setups.is_finished() and report.tried() + setups.made < bounds.budget {
    start = setups.make_next(judge.limits)
    rest = Bounds { ..bounds, budget: bounds.budget - report.tried() - setups.made }
    found = explore(Judge { ..judge, start }, outers, attempts, rest) catch FailsAlone(alone) {
      fail after_setup(setups.calls_of(setups.made), alone)
    }

    add_state(edit report, found.report(), setups)
  }

  // A set-up that isn't made could have led on to any injection.
  if not setups.is_finished() {
    for edit row in report.rows { cut_short(edit row) }
  }

  if setups.max_length > 0 {
    report.setups = SetupCounts { made: setups.made, left_over: setups.left_over() }
  }

  report
}

// Adds what was found after the latest set-up. A pair keeps the first failure that it gets.
fn add_state<C: Component>(edit report: Report<C>, found: Report<C>, setups: Setups<C>) {
  for outer, row in found.rows {
    for attempt, later in row {
      edit pair = report.rows[outer][attempt]
      pair.tried += later.tried
      if later.is_cut_short { pair.is_cut_short = true }
      if pair.failure is none and later.failure is some(failure) {
        pair.failure = Failure { ..failure, setup: setups.calls_of(setups.made) }
      }
    }
  }

  report.left_over = report.left_over.plus(found.left_over)
}
