// Turns what a script's last call was blamed for into the failure that a report shows.

import ./component { Component, Event }
import ./judge { Examined, Fault, Finding }
import ./report { Failure, nested_calls }
import ./script { Script }

// The run got to its last call, so the failure has the finding's traces.
pub fn made_call_failure<C: Component>(
  script: Script<C>,
  run: Examined<C>,
  finding: Finding<C>,
) -> Failure<C> {
  at = script.last_call_at()
  Failure {
    fault: finding.fault,
    calls: nested_calls(run.outcome.trace()[..at + 1]),
    trace: if finding.fault is :stopped(_) { run.outcome.shown_through(at) } else { finding.trace },
    expected: finding.expected,
  }
}

// The run was stopped early or went another way, so the call that it missed is shown at the last
// opportunity before it was due. Returns none if there was no such opportunity.
pub fn missed_call_failure<C: Component>(
  script: Script<C>,
  run: Examined<C>,
  fault: Fault,
) -> Failure<C>? {
  due_at = script.last_call_at()
  nearest = try run.opportunities.last_where(opportunity => opportunity.at <= due_at)
  trace = run.outcome.trace()[..nearest.at] + [Event<C>.called(script.last_call().operation)]
  Failure { fault, calls: nested_calls(trace), trace, expected: [] }
}

// Says why a run missed its last call. Unless it was stopped, it didn't go as the run that it
// extends.
pub fn missed_call_fault(found: Fault) -> Fault {
  if found is :stopped(_) { found } else { :not_repeatable }
}
