// Makes a component's callbacks call back into it at every opportunity, and checks each outcome
// against a policy that allows, defers or refuses such calls.

pub module

import ./core/component
import ./core/contain { RunLimits }
import ./core/explore { has_no_repeats }
import ./core/judge { Judge }
import ./core/orderings
import ./core/play
import ./core/policy as policies
import ./core/report
import ./core/search { Bounds }
import ./core/setups { Setups }
import ./core/survey { survey }

pub trait Component = component.Component
pub type Reply<Answer> = component.Reply<Answer>
pub type Policy<C: Component> = play.Policy<C>
pub type Treatment = policies.Treatment
pub type Orderings = orderings.Orderings

pub type Report<C: Component> = report.Report<C>
pub type Pair<C: Component> = report.Pair<C>
pub type Verdict = report.Verdict
pub type Failure<C: Component> = report.Failure<C>
pub type NestedCall<C: Component> = report.NestedCall<C>
pub type Event<C: Component> = component.Event<C>
pub type Fault = judge.Fault
pub type Stop = contain.Stop
pub type LeftOver = search.LeftOver
pub type SetupCounts = report.SetupCounts
pub type FailsAlone = explore.FailsAlone
pub type FailsAfterSetup = setups.FailsAfterSetup
pub type Canceled = contain.Canceled

pub data Options {
  // How deep calls may nest. At 1, nothing is injected into a nested call.
  depth: Size = 2,
  // How many calls one injection may have, whether nested or in turn. It defaults to the larger of
  // `depth` and 2.
  calls: Size? = none,
  // How many ordinary calls a set-up may make before the outer operation.
  setup: Size = 0,
  // How many injections to try and set-ups to make, in all.
  budget: Size = 10_000,
  orderings: Orderings = :linearizable,
  // A run counts as endless once it has yielded more than this many times for each of its calls,
  // or has used this much CPU time, or is still waiting this long after it began.
  max_yields: Size = 1000,
  max_time: Duration = 1s,
}

// Runs each of `operations` on a copy of `start`, and injects each of `attempts` wherever a
// callback could make it. `policy(running, callback, attempt)` says how the component should treat
// an attempt that's made while a running operation is paused at that callback.
//
// It then does the same after each set-up, which is a sequence of up to `options.setup` of
// `setup_calls`. Those default to the operations, followed by the attempts.
pub fn check<C: Component>(
  start: C,
  operations: [C.Operation],
  attempts: [C.Operation],
  take policy: Policy<C>,
  options: Options = Options {},
  setup_calls: [C.Operation]? = none,
) -> Report<C> fails FailsAlone | FailsAfterSetup | Canceled uses tasks {
  // Every listed operation has a pair with every listed attempt.
  claim if succeeds {
    every outer in operations {
      every attempt in attempts {
        result.rows.any(
          row => row.any(pair => is_same(pair.outer, outer) and is_same(pair.attempt, attempt))
        )
      }
    }
  }

  // There are no other pairs.
  claim if succeeds {
    result.rows.all(
      row => row.all(
        pair => is_listed(pair.outer, operations) and is_listed(pair.attempt, attempts)
      )
    )
  }

  // The budget is kept, and is all spent before anything is left over for it.
  claim if succeeds { result.tried() + setups_made(result) <= options.budget }
  claim if succeeds and result.left_over.over_budget > 0 {
    result.tried() + setups_made(result) == options.budget and not result.is_safe()
  }

  // A set-up is only left over for the budget, and then every pair that isn't unsafe is undecided.
  claim if succeeds and result.setups is some(counts) and counts.left_over > 0 {
    result.tried() + counts.made == options.budget
      and result.rows.all(row => row.all(pair => pair.verdict() is :unsafe | :undecided))
  }

  claim if succeeds { (result.setups is none) == (options.setup == 0) }

  listed = distinct(operations + attempts)
  survey(
    Judge<C> {
      start,
      policy,
      orderings: options.orderings,
      follow_ups: listed,
      limits: RunLimits { yields_per_call: options.max_yields, time: options.max_time },
    },
    distinct(operations),
    distinct(attempts),
    options.bounds(),
    Setups<C>.new(start, distinct(setup_calls else listed), options.setup),
  ).report()
}

fn Options.bounds(self) -> Bounds {
  // What's given is used as it is.
  claim result.depth == @depth and result.budget == @budget
  claim if @calls is some(given) { result.calls == given }

  // Otherwise there are enough calls to make two in turn, and to reach the depth.
  claim if @calls is none { result.calls >= 2 and result.calls >= @depth }

  Bounds { depth: @depth, calls: @calls else max(@depth, 2), budget: @budget }
}

fn distinct<T: Copy + Owned + Equal>(items: [T]) -> List<T> {
  claim has_no_repeats(result) and result.all(kept => is_listed(kept, items))
  claim every item in items { result.any(kept => is_same(kept, item)) }

  var kept = List<T>()
  for item in items { kept.push_unique(item) }
  kept
}

spec fn setups_made<C: Component>(found: Report<C>) -> Int { found.setups?.made else 0 }

// An operation that holds a NaN isn't equal to itself.
spec fn is_same<T: Equal>(a: T, b: T) -> Bool { a == b or identical(a, b) }

spec fn is_listed<T: Equal>(item: T, items: [T]) -> Bool {
  items.any(other => identical(other, item))
}
