// Has each injection that the search finds judged, and gathers the results by pair.

import ./component { Component }
import ./contain { Canceled }
import ./judge { Fault, Finding, Judge }
import ./play { Injected, Script }
import ./report { Failure, Pair, Report, nested_calls }
import ./search { Bounds, Search }

// An outer operation fails with no call injected, so there's nothing to compare an injection with.
pub data FailsAlone { operation: Text, fault: Fault }

FailsAlone is Shown {
  fn text(self) -> Text { "{@operation} fails with no nested call: {@fault}" }
}

pub fn explore<C: Component>(
  judge: Judge<C>,
  outers: [C.Operation],
  attempts: [C.Operation],
  bounds: Bounds,
) -> Report<C> fails FailsAlone | Canceled {
  var search = Search(bounds, outers.size, attempts.size), has_failed = List<Bool>()
  var rows = outers.map(outer => attempts.map(attempt => Pair<C> { outer, attempt }))
  while search.current() is some(plan) {
    injected =
      plan.steps.map(step => Injected<C> { at: step.at, operation: attempts[step.attempt] })
    script = Script<C> { outer: outers[plan.outer], injected }
    run = judge.examine(script)
    has_failed.push(run.finding is not none)

    if plan.parent is some(parent) {
      edit pair = rows[plan.outer][plan.steps[plan.steps.size - 1].attempt]
      pair.tried += 1

      if pair.failure is none and judge.blame(script, run, has_failed[parent]) is some(found) {
        pair.failure = failure_of(script, found)
      }
    } else if run.finding is some(found) {
      fail FailsAlone { operation: "{script.outer}", fault: found.fault }
    }

    over_budget = search.left_over.over_budget
    search.advance(plan, run.openings)

    // An injection that isn't tried could have led on to any attempt.
    if search.left_over.over_budget > over_budget {
      for edit pair in rows[plan.outer] { pair.is_cut_short = true }
    }
  }

  Report { rows, left_over: search.left_over }
}

fn failure_of<C: Component>(script: Script<C>, finding: Finding<C>) -> Failure<C> {
  lead_up = finding.trace.first_items(script.injected[script.injected.size - 1].at + 1)

  // A run that kept yielding would fill the report with what came after the call.
  trace = if finding.fault is :stopped(_) { lead_up } else { finding.trace[..] }
  Failure { fault: finding.fault, calls: nested_calls(lead_up), trace, expected: finding.expected }
}
