// The result of a check: a verdict on each pair of an outer operation and an attempted call.

part report_text

import unicode
import ./component { Component, Event, print_alike }
import ./judge { Fault }
import ./search { LeftOver }

// A call that `callback` made while `depth` operations were in progress.
pub data NestedCall<C: Component> { depth: Size, callback: C.Callback, operation: C.Operation }

// An injection that fails, with as few calls as its pair allows in the first state where it's
// unsafe. `setup` has the ordinary calls that led to that state. The last of `calls` is the one
// that fails: either the run passes without it, or it was itself treated wrongly. `expected` is
// empty if there's no single trace that was due.
pub data Failure<C: Component> {
  fault: Fault,
  calls: List<NestedCall<C>>,
  trace: List<Event<C>>,
  expected: List<Event<C>>,
  setup: List<C.Operation> = [],
}

pub type Verdict =
  | safe
  | unsafe
  // Nothing failed, but the budget ran out before the set-ups or the operation's injections did.
  | undecided
  // Nothing can be injected: the outer operation never yields, or the options allow no call.
  | unreachable

// `tried` counts the injections into `outer` whose last call was `attempt`.
pub data Pair<C: Component> {
  outer: C.Operation,
  attempt: C.Operation,
  tried: Size = 0,
  is_cut_short: Bool = false,
  failure: Failure<C>? = none,
}

pub fn Pair.verdict(self) -> Verdict {
  claim (result == :unsafe) == (@failure is not none)
  claim if result == :safe { @tried > 0 and not @is_cut_short }

  if @failure is not none { return :unsafe }
  if @is_cut_short { return :undecided }
  if @tried == 0 { :unreachable } else { :safe }
}

// A set-up is left over if it wasn't made, is within the option `setup`, and is one call longer
// than the empty one, or than one that was made and not skipped.
pub data SetupCounts { made: Size, left_over: Size }

// There's a row for each outer operation, with a pair for each attempt. `setups` is none if the
// option `setup` was 0. `skipped_setups` counts those that were made and reached nothing new. It's
// none then too, or if the check didn't ask to skip.
pub data Report<C: Component> {
  rows: List<List<Pair<C>>>,
  left_over: LeftOver,
  setups: SetupCounts? = none,
  skipped_setups: Size? = none,
}

// Returns none unless `outer` was listed as an operation, and `attempt` as an attempt. Of several
// equal calls, it prefers the one that prints the same, and then the first.
pub fn Report.pair(self, outer: C.Operation, attempt: C.Operation) -> Pair<C>? {
  claim (result is none)
    == @rows.all(row => row.all(pair => pair.outer != outer or pair.attempt != attempt))
  claim if result is some(found) {
    found.outer == outer
      and found.attempt == attempt
      and @rows.any(row => row.any(pair => identical(pair, found)))
  }

  // If a pair's calls also print as was asked, so do those of the one that's found.
  claim if @rows.any(row => row.any(pair => pair.is_exactly(outer, attempt))) {
    result is some(found) and found.is_exactly(outer, attempt)
  }

  @pairs()
    .filter(pair => pair.outer == outer and pair.attempt == attempt)
    .max_by(pair => pair.likeness(outer, attempt))
}

spec fn Pair.is_exactly(self, outer: C.Operation, attempt: C.Operation) -> Bool {
  @outer == outer
    and @attempt == attempt
    and "{@outer}" == "{outer}"
    and "{@attempt}" == "{attempt}"
}

// Counts how many of a pair's two calls print as these do.
fn Pair.likeness(self, outer: C.Operation, attempt: C.Operation) -> Int {
  Int(print_alike(@outer, outer)) + Int(print_alike(@attempt, attempt))
}

pub fn Report.pairs(self) -> List<Pair<C>> { @rows.flat_map(row => row) }

pub fn Report.tried(self) -> Int {
  claim result == tried_in(@rows)

  count_tried(@rows)
}

internal fn count_tried<C: Component>(rows: [List<Pair<C>>]) -> Int {
  claim result == tried_in(rows)

  rows.sum(row => row.sum(pair => pair.tried))
}

pub spec fn tried_in<C: Component>(rows: [List<Pair<C>>]) -> Int {
  rows.sum(row => row.sum(pair => pair.tried))
}

// Whether every injection within the options' `depth`, `calls` and `setup` was tried and passed.
// It's false if there were none, so that a component which forgets to yield doesn't pass.
pub fn Report.is_safe(self) -> Bool {
  spec is_clean = @rows.all(row => row.all(pair => pair.failure is none and not pair.is_cut_short))

  claim result == (is_clean and @rows.any(row => row.any(pair => pair.tried > 0)))

  @has(:safe) and not @has(:unsafe) and not @has(:undecided)
}

fn Report.has(self, verdict: Verdict) -> Bool {
  @rows.any(row => row.any(pair => pair.verdict() == verdict))
}

// Lists the nested calls in the trace of one outer operation, which needn't be complete.
internal fn nested_calls<C: Component>(trace: [Event<C>]) -> List<NestedCall<C>> {
  // For each operation in progress, this has its latest callback, if it has made one.
  var stack = List<C.Callback?>(), calls = List<NestedCall<C>>()
  for event in trace {
    match event {
      :called(operation) => {
        if stack.last() is some(some(callback)) {
          calls.push(NestedCall { depth: stack.size, callback, operation })
        }

        stack.push(none)
      }
      :yielded(callback, _) => stack[stack.size - 1] = some(callback)
      :returned(_, _) => _ = stack.pop()
    }
  }

  calls
}
