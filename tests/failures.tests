// What a printed failure shows.

import reentry { LeftOver, Report, Treatment }
import sim
import ./components { NestedBump, Tally }
import ./helpers { treat_all }

fn check_bump(nested_bump: NestedBump, treatment: Treatment) -> Report<Tally> {
  reentry.check(Tally { nested_bump }, [:work], [:bump], treat_all(_, _, _, treatment))
}

test "a wrong treatment's heading names the one that was due" {
  (nested_bump, treatment, fault) = each(
    (NestedBump.is_let_in, Treatment.refuse, "a call that should have been refused wasn't"),
    (:is_let_in, :defer, "a call that should have been deferred wasn't"),
    (:is_refused, :allow, "a call that should have run was refused or deferred"),
  )

  report = check_bump(nested_bump, treatment)
  expect "{report}".contains("\nbump during work: {fault}\n")
  expect "{report}".contains("Expected:") == (treatment != :allow)
  expect report.tried() == 2 and report.left_over == LeftOver { over_calls: 1 }
}

test "a deferred call that's forgotten is printed beside what was expected" {
  expect "{check_bump(:is_forgotten, :defer)}".ends_with("""

    bump during work: a deferred call didn't take effect exactly once and in turn, after the outer operation
      work
        yields working, state 0
          bump  <- this call
            is deferred, state 0
        returns 0, state 0
    Expected:
      work
        yields working, state 0
          bump
            is deferred, state 0
        returns 0, state 1
    """)
}

test "a run that panics is printed as far as the nested call" {
  sim.allow_panics(1)
  report = check_bump(:panics, :allow)
  expect report.tried() == 1 and report.left_over == LeftOver {}
  expect "{report}".ends_with("""

    bump during work: it panicked
      work
        yields working, state 0
          bump  <- this call
      (stopped at some point after this)
    """)
}
