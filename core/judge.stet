// Decides whether one injection is safe, in two comparisons:
// - What the component does has to match what happens when the player applies the policy for it.
//   That covers the calls that are refused or deferred.
// - That in turn has to match an ordering of ordinary calls, which covers those that are allowed.
//
// Each also compares one more ordinary call of every operation, because damage such as a busy flag
// that's left set, or a deferred call that stays in its queue, only shows in the next call. The
// first repeats the injection too, since such a queue may not be read until another call joins it.

part blame, differences, repeats

import ./comparison { Comparison, Difference, nan_tolerant, strict, worth_showing }
import ./component {
  Component, Event, Reply, acts_though_held_back, holds_back_cleanly, is_same_call,
}
import ./contain { Canceled, Outcome, RunLimits, Stop, contain }
import ./orderings { Orderings, find_ordering }
import ./play { Opportunity, Policy, Run, Script }
import ./policy { Ruling }

pub type Fault =
  | not_allowed
  | not_deferred
  | not_refused
  | no_ordering
  | bad_deferral
  | bad_refusal
  | stopped(Stop)
  | stopped_under_policy(Stop)
  | not_repeatable

pub Fault is Shown {
  fn text(self) -> Text {
    match self {
      :not_allowed => "a call that should have run was refused or deferred"
      :not_deferred => "a call that should have been deferred wasn't"
      :not_refused => "a call that should have been refused wasn't"
      :no_ordering => "no permitted ordering of ordinary calls gives these results"
      :bad_deferral =>
        "a deferred call didn't take effect exactly once and in turn, after the outer operation"
      :bad_refusal => "a refused call had an effect"
      :stopped(stop) => "{stop}"
      :stopped_under_policy(stop) => "when the policy was applied for the component, {stop}"
      :not_repeatable => "the same calls gave results that aren't equal, or that hold a NaN"
    }
  }
}

// `expected` is the trace that was due, or is empty if there's no single one to show.
pub data Finding<C: Component> {
  fault: Fault,
  trace: List<Event<C>>,
  expected: List<Event<C>> = [],
}

pub data Judge<C: Component> {
  start: C,
  policy: Policy<C>,
  orderings: Orderings,
  follow_ups: List<C.Operation>,
  limits: RunLimits,
}

// How a script's run ended, the opportunities that it reached, and what's wrong with it, if
// anything. Other modules can't build one, so having one shows that the run was made.
pub type Examined<C: Component> {
  pub readonly script: ProofOnly<Script<C>>,
  pub readonly outcome: Outcome<C>,
  pub readonly opportunities: List<Opportunity>,
  pub readonly finding: Finding<C>?,
}
  // No run passes, or fails only by its ordering, if it's stopped or if a call that's refused or
  // deferred does something that shows.
  claim if @finding is none or @finding?.fault == :no_ordering {
    @outcome is :finished(run) and holds_back_cleanly(run.trace)
  }

pub fn Judge.examine(self, script: Script<C>) -> Examined<C> fails Canceled {
  claim if succeeds { identical(result.script, script) }
  claim if succeeds and result.outcome is :finished(run) { run.is_of(@start, script) }

  (outcome, opportunities) = contain(@start, script, none, @limits)
  finding = match outcome {
    :finished(actual) => @compare_with_policy(script.pinned_to(opportunities), actual)
    :stopped(stop, trace) => Finding<C> { fault: :stopped(stop), trace }
  }

  Examined { script: proof_only(script), outcome, opportunities, finding }
}

fn Judge.compare_with_policy(self, script: Script<C>, actual: Run<C>) -> Finding<C>? {
  (outcome, _) = contain(@start, script, @policy, @limits)
  ideal = match take outcome {
    :finished(run) => run
    :stopped(stop, _) => return Finding { fault: :stopped_under_policy(stop), trace: actual.trace }
  }

  if ideal.turned_away { return Finding { fault: :not_allowed, trace: actual.trace } }

  // Nothing can be nested in a call that never yields, so there's no damage for later calls to
  // show.
  if actual.yields() == 0 and actual.trace == ideal.trace { return none }

  @compare_runs(script, actual, ideal, strict) else @compare_with_orderings(ideal)
}

fn Judge.compare_runs(
  self,
  script: Script<C>,
  actual: Run<C>,
  expected: Run<C>,
  comparison: Comparison,
) -> Finding<C>? {
  if comparison.compare_traces(actual.trace, expected.trace) is some(difference) {
    return finding_in_run(difference)
  }

  later = try @later_difference(actual.end_state, expected.end_state, comparison, hosts => {
    if actual.turned_away { repeats_of(script, actual, hosts, comparison) } else { [] }
  })

  finding_after_run(actual, expected, later)
}

fn Judge.compare_with_orderings(self, run: Run<C>) -> Finding<C>? {
  view = run.end_state.observe()
  var near_miss: Difference<C>? = none
  ordering = find_ordering(@start, run.calls, @orderings, @limits, end_state => {
    if end_state.observe() != view { return false }
    near_miss = @later_difference(run.end_state, end_state, strict, _ => [])
    near_miss is none
  })

  if ordering is not none { return none }
  later = near_miss else return Finding { fault: :no_ordering, trace: run.trace }
  Finding {
    fault: :no_ordering,
    trace: run.trace + later.actual,
    expected: run.trace + later.expected,
  }
}

// Makes each listed call from both states, and then plays what `repeats` gives.
fn Judge.later_difference(
  self,
  actual_state: C,
  expected_state: C,
  comparison: Comparison,
  repeats: fn([Host<C>]) -> List<Repeat<C>>,
) -> Difference<C>? {
  var hosts = List<Host<C>>()
  for operation in @follow_ups {
    (actual, expected) =
      @play_from_both(Script<C> { outer: operation }, actual_state, expected_state)
    if comparison.compare_outcomes(actual, expected) is some(difference) { return difference }

    // One that's stopped never gets to the calls that it defers.
    if actual is :finished(run) and run.yields() > 0 {
      hosts.push(Host { operation, yields: run.yields() })
    }
  }

  for repeat in repeats(hosts) {
    (actual, expected) = @play_from_both(repeat.script, actual_state, expected_state)
    if repeat.comparison.compare_outcomes(actual, expected) is some(difference) {
      return difference
    }
  }

  none
}

fn Judge.play_from_both(
  self,
  script: Script<C>,
  actual_state: C,
  expected_state: C,
) -> (Outcome<C>, Outcome<C>) {
  (actual, _) = contain(actual_state, script, none, @limits)
  (expected, _) = contain(expected_state, script, none, @limits)
  (actual, expected)
}
