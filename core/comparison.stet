// Compares two runs that should have gone alike, and finds where they part.

import ./component { Component, Event, print_alike }
import ./contain { Outcome }

// A NaN isn't equal to itself, so there are two ways to compare. Runs that have to match for an
// injection to pass are compared strictly, which makes any NaN in them a fault. NaNs are tolerated
// in just two places, where one may be another call's doing:
// - In deciding whether the last call is to blame for a run that fails without it too.
// - In a repeat that has been moved to another yield, or into another operation.
pub type Comparison =
  // Values match if they're equal.
  | strict
  // Two values that each hold a NaN also match if they print the same.
  | nan_tolerant

pub const strict = Comparison.strict
pub const nan_tolerant = Comparison.nan_tolerant

// Two traces that part at event number `at`. If `may_be_nans`, both have a NaN there that the
// comparison didn't tolerate, so the runs may really be the same.
pub data Difference<C: Component> {
  actual: List<Event<C>>,
  expected: List<Event<C>>,
  at: Size,
  may_be_nans: Bool,
}

// Returns none if the traces match.
pub fn Comparison.compare_traces<C: Component>(
  self,
  actual: [Event<C>],
  expected: [Event<C>],
) -> Difference<C>? {
  if @traces_match(actual, expected) { return none }
  @difference_at(@first_difference(actual, expected), actual, expected)
}

// Returns none if two runs went the same way. Two that ran out of time needn't get equally far, as
// long as both have the first `needed` events.
pub fn Comparison.compare_outcomes<C: Component>(
  self,
  actual: Outcome<C>,
  expected: Outcome<C>,
  needed: Int = 0,
) -> Difference<C>? {
  if @outcomes_match(actual, expected, needed) { return none }
  at = @first_difference(actual.trace(), expected.trace())
  @difference_at(at, actual.shown_through(at), expected.shown_through(at))
}

fn Comparison.difference_at<C: Component>(
  self,
  at: Size,
  actual: [Event<C>],
  expected: [Event<C>],
) -> Difference<C> {
  may_be_nans = self == :strict and holds_nan(actual.get(at)) and holds_nan(expected.get(at))
  Difference { actual, expected, at, may_be_nans }
}

fn Comparison.outcomes_match<C: Component>(
  self,
  actual: Outcome<C>,
  expected: Outcome<C>,
  needed: Int,
) -> Bool {
  if (actual, expected) is (:stopped(:out_of_time, trace), :stopped(:out_of_time, due)) {
    reached = max(min(trace.size, due.size), needed)
    return @traces_match(trace.first_items(reached), due.first_items(reached))
  }

  @traces_match(actual.trace(), expected.trace())
}

pub fn Comparison.traces_match<C: Component>(self, trace: [Event<C>], due: [Event<C>]) -> Bool {
  trace == due
    or (self == :nan_tolerant and trace.size == due.size == @first_difference(trace, due))
}

// Returns the number of the first event that doesn't match, or that only one of the traces has.
pub fn Comparison.first_difference<C: Component>(self, trace: [Event<C>], due: [Event<C>]) -> Size {
  var at = 0
  while at < trace.size and at < due.size and @events_match(trace[at], due[at]) { at += 1 }
  at
}

fn Comparison.events_match<C: Component>(self, event: Event<C>, due: Event<C>) -> Bool {
  if event == due { return true }

  // Each part is compared by itself, so that a NaN in one doesn't make a Set's order count in
  // another.
  match (event, due) {
    (:called(operation), :called(due_operation)) => @values_match(operation, due_operation)
    (:yielded(callback, view), :yielded(due_callback, due_view)) =>
      @values_match(callback, due_callback) and @values_match(view, due_view)
    (:returned(:done(answer), view), :returned(:done(due_answer), due_view)) =>
      @values_match(answer, due_answer) and @values_match(view, due_view)
    (:returned(reply, view), :returned(due_reply, due_view)) =>
      reply == due_reply and @values_match(view, due_view)
    else => false
  }
}

pub fn Comparison.values_match<T: Equal + Shown>(self, one: T, other: T) -> Bool {
  one == other
    or (self == :nan_tolerant and holds_nan(one) and holds_nan(other) and print_alike(one, other))
}

fn holds_nan<T: Equal>(value: T) -> Bool { value != value }
