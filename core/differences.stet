// Names the fault that a difference between two runs shows.

part of judge

// The difference is in the injection's own run, so the first place where they part names the fault.
fn finding_in_run<C: Component>(take difference: Difference<C>) -> Finding<C> {
  Difference { actual, expected, at, may_be_nans } = take difference

  // The call that's under way there may yield before it replies.
  ending = actual[at..].first_where(event => event is :returned(_, _))
  fault: Fault = match (expected.get(at), ending) {
    _ if may_be_nans => :not_repeatable
    (some(:returned(:refused, _)), some(:returned(:refused, _))) => :bad_refusal
    (some(:returned(:refused, _)), _) => :not_refused
    (some(:returned(:deferred, _)), some(:returned(:deferred, _))) => :bad_deferral
    (some(:returned(:deferred, _)), _) => :not_deferred
    else => delayed_fault(actual[..at])
  }

  Finding { fault, trace: actual, expected }
}

// The two runs matched, and the difference is in calls that were made after them.
fn finding_after_run<C: Component>(
  actual: Run<C>,
  expected: Run<C>,
  later: Difference<C>,
) -> Finding<C> {
  Finding {
    fault: if later.may_be_nans { :not_repeatable } else { delayed_fault(actual.trace) },
    trace: actual.trace + later.actual,
    expected: expected.trace + later.expected,
  }
}

// The two runs differ only in the calls that were held back, so the latest of those gets the blame.
fn delayed_fault<C: Component>(shared_events: [Event<C>]) -> Fault {
  for event in reverse shared_events {
    if event is :returned(:refused, _) { return :bad_refusal }
    if event is :returned(:deferred, _) { return :bad_deferral }
  }

  :not_repeatable
}
