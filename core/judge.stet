// Decides whether one injection is safe, in two comparisons:
// - What the component does has to match what happens when the player applies the policy for it.
//   That covers the calls that are refused or deferred.
// - That in turn has to match an ordering of ordinary calls, which covers those that are allowed.
//
// Each comparison goes on to later calls, since some damage only shows in those.

part blame, differences, later_calls

import ./comparison { Comparison, Difference, nan_tolerant, strict }
import ./component { Component, Event, Reply, acts_though_held_back, holds_back_cleanly }
import ./contain { Canceled, Outcome, RunLimits, Stop, contain }
import ./orderings { Orderings, find_ordering }
import ./play { Policy, Run }
import ./policy { Ruling }
import ./script { Opportunity, Script }

pub type Fault =
  | not_allowed
  | not_deferred
  | not_refused
  | no_ordering
  | bad_deferral
  | bad_refusal
  | stopped(Stop)
  | stopped_under_policy(Stop)
  | not_repeatable

pub Fault is Shown {
  fn text(self) -> Text {
    match self {
      :not_allowed => "a call that should have run was refused or deferred"
      :not_deferred => "a call that should have been deferred wasn't"
      :not_refused => "a call that should have been refused wasn't"
      :no_ordering => "no permitted ordering of ordinary calls gives these results"
      :bad_deferral =>
        "a deferred call didn't take effect exactly once and in turn, after the outer operation"
      :bad_refusal => "a refused call had an effect"
      :stopped(stop) => "{stop}"
      :stopped_under_policy(stop) => "when the policy was applied for the component, {stop}"
      :not_repeatable => "the same calls gave results that aren't equal, or that hold a NaN"
    }
  }
}

// `expected` is the trace that was due, or is empty if there's no single one to show.
pub data Finding<C: Component> {
  fault: Fault,
  trace: List<Event<C>>,
  expected: List<Event<C>> = [],
}

pub data Judge<C: Component> {
  start: C,
  policy: Policy<C>,
  orderings: Orderings,
  follow_ups: List<C.Operation>,
  limits: RunLimits,
}

// How a script's run ended, the opportunities that it reached, and what's wrong with it, if
// anything. Other modules can't build one, so having one shows that the run was made.
pub type Examined<C: Component> {
  pub readonly script: ProofOnly<Script<C>>,
  pub readonly outcome: Outcome<C>,
  pub readonly opportunities: List<Opportunity>,
  pub readonly finding: Finding<C>?,
}
  // No run passes, or fails only by its ordering, if it's stopped or if a call that's refused or
  // deferred does something that shows.
  claim if @finding is none or @finding?.fault == :no_ordering {
    @outcome is :finished(run) and holds_back_cleanly(run.trace)
  }

pub fn Judge.examine(self, script: Script<C>) -> Examined<C> fails Canceled {
  claim if succeeds { identical(result.script, script) }
  claim if succeeds and result.outcome is :finished(run) { run.is_of(@start, script) }

  (outcome, opportunities) = contain(@start, script, none, @limits)
  finding = match outcome {
    :finished(actual) => @judge_finished_run(script.pinned_to(opportunities), actual)
    :stopped(stop, trace) => Finding<C> { fault: :stopped(stop), trace }
  }

  Examined { script: proof_only(script), outcome, opportunities, finding }
}

fn Judge.judge_finished_run(self, script: Script<C>, actual: Run<C>) -> Finding<C>? {
  ideal = @play_under_policy(script) catch Fault(fault) {
    return Finding { fault, trace: actual.trace }
  }

  compare_runs(actual, ideal, strict) else @find_hidden_fault(script, actual, ideal)
}

// Returns the run that the component should have had. If it has none, that's a fault too.
fn Judge.play_under_policy(self, script: Script<C>) -> Run<C> fails Fault | Canceled {
  (outcome, _) = contain(@start, script, @policy, @limits)
  match take outcome {
    :finished(run) => if run.turned_away { fail Fault.not_allowed } else { run }
    :stopped(stop, _) => fail Fault.stopped_under_policy(stop)
  }
}

fn compare_runs<C: Component>(
  actual: Run<C>,
  expected: Run<C>,
  comparison: Comparison,
) -> Finding<C>? {
  finding_in_run(try comparison.compare_traces(actual.trace, expected.trace))
}

// Looks for what may still be wrong with a run whose trace is the ideal one's.
fn Judge.find_hidden_fault(self, script: Script<C>, actual: Run<C>, ideal: Run<C>) -> Finding<C>? {
  // Nothing can be nested in a call that never yields, so there's no damage to find.
  if actual.yields() == 0 { return none }

  @compare_later_calls(script, actual, ideal, strict) else @compare_with_orderings(ideal)
}

fn Judge.compare_with_orderings(self, run: Run<C>) -> Finding<C>? {
  view = run.end_state.observe()
  var near_miss: Difference<C>? = none
  ordering = find_ordering(@start, run.calls, @orderings, @limits, end_state => {
    if end_state.observe() != view { return false }
    :parted(difference) = @follow_up(run.end_state, end_state, strict) else return true
    near_miss = difference
    false
  })

  if ordering is not none { return none }
  later = near_miss else return Finding { fault: :no_ordering, trace: run.trace }
  Finding {
    fault: :no_ordering,
    trace: run.trace + later.actual,
    expected: run.trace + later.expected,
  }
}
