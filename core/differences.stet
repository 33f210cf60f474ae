// Finds where two runs part, and names the fault that shows there.

part of judge

// A NaN isn't equal to itself. Where NaNs `agree`, two values that hold one are compared by how
// they print.
type Nans = differ | agree

// The traces of two runs that should have been alike, and how they were compared.
type Difference<C: Component> { actual: List<Event<C>>, expected: List<Event<C>>, nans: Nans }

fn difference_of<C: Component>(
  actual: Outcome<C>,
  expected: Outcome<C>,
  nans: Nans,
) -> Difference<C> {
  at = first_difference(actual.trace(), expected.trace(), nans)
  Difference { actual: worth_showing(actual, at), expected: worth_showing(expected, at), nans }
}

// A run that kept yielding would fill the report, so a stopped one ends with event number `at`.
fn worth_showing<C: Component>(outcome: Outcome<C>, at: Size) -> [Event<C>] {
  if outcome is :finished(_) { outcome.trace() } else { outcome.trace().first_items(at + 1) }
}

// Whether two runs went the same way. Two that ran out of time needn't get equally far, as long as
// both have the first `needed` events.
fn are_alike<C: Component>(
  actual: Outcome<C>,
  expected: Outcome<C>,
  needed: Int = 0,
  nans: Nans = :differ,
) -> Bool {
  (:stopped(:out_of_time, trace), :stopped(:out_of_time, due)) =
    (actual, expected) else return traces_agree(actual.trace(), expected.trace(), nans)
  reached = max(min(trace.size, due.size), needed)
  traces_agree(trace.first_items(reached), due.first_items(reached), nans)
}

fn traces_agree<C: Component>(trace: [Event<C>], expected: [Event<C>], nans: Nans) -> Bool {
  trace == expected
    or (nans == :agree and trace.size == expected.size == first_difference(trace, expected, nans))
}

fn first_difference<C: Component>(trace: [Event<C>], expected: [Event<C>], nans: Nans) -> Size {
  var at = 0
  while at < trace.size and at < expected.size {
    if trace[at] != expected[at]
        and (nans == :differ or not events_agree(trace[at], expected[at])) {
      break
    }

    at += 1
  }

  at
}

// Each part is compared by itself, so that a NaN in one doesn't make a Set's order count in
// another.
fn events_agree<C: Component>(event: Event<C>, due: Event<C>) -> Bool {
  match (event, due) {
    (:called(operation), :called(due_operation)) => values_agree(operation, due_operation)
    (:yielded(callback, view), :yielded(due_callback, due_view)) =>
      values_agree(callback, due_callback) and values_agree(view, due_view)
    (:returned(:done(answer), view), :returned(:done(due_answer), due_view)) =>
      values_agree(answer, due_answer) and values_agree(view, due_view)
    (:returned(reply, view), :returned(due_reply, due_view)) =>
      reply == due_reply and values_agree(view, due_view)
    else => false
  }
}

fn values_agree<T: Equal + Shown>(one: T, other: T) -> Bool {
  one == other or differ_only_by_nans(one, other)
}

// Names the fault by the first place where two different traces part.
fn mismatch<C: Component>(trace: [Event<C>], expected: [Event<C>], nans: Nans) -> Finding<C> {
  at = first_difference(trace, expected, nans)

  // The call that's under way there may yield before it replies.
  ending = trace[at..].first_where(event => event is :returned(_, _))
  fault: Fault = match (expected.get(at), ending) {
    _ if part_at_nans(trace, expected, nans) => :not_repeatable
    (some(:returned(:refused, _)), some(:returned(:refused, _))) => :bad_refusal
    (some(:returned(:refused, _)), _) => :not_refused
    (some(:returned(:deferred, _)), some(:returned(:deferred, _))) => :bad_deferral
    (some(:returned(:deferred, _)), _) => :not_deferred
    else => delayed_fault(trace[..at])
  }

  Finding { fault, trace, expected }
}

// Whether two traces part where both hold a NaN, so that they may really be the same.
fn part_at_nans<C: Component>(trace: [Event<C>], expected: [Event<C>], nans: Nans) -> Bool {
  at = first_difference(trace, expected, nans)
  nans == :differ and holds_nan(trace.get(at)) and holds_nan(expected.get(at))
}

// The two runs differ only in the calls that were held back, so the latest of those gets the blame.
fn delayed_fault<C: Component>(shared_events: [Event<C>]) -> Fault {
  for event in reverse shared_events {
    if event is :returned(:refused, _) { return :bad_refusal }
    if event is :returned(:deferred, _) { return :bad_deferral }
  }

  :not_repeatable
}
