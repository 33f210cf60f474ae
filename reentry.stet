// Makes a component's callbacks call back into it at every opportunity, and checks each outcome
// against a policy that allows, defers or refuses such calls.
//
// A check is made of these, from the outside in. Each has a file in core/.
// - A *survey* is the whole check. It makes the *set-ups*, explores from the starting state and
//   from each of theirs, and adds up the *totals*, which become the *report*.
// - An *exploration* is the check from one state. It asks its *search* which injection is next,
//   has that judged, and tells the search of the opportunities that the run reached.
// - The *search* only chooses and counts injections, and never sees the component.
// - The *judge* *plays* an injection's *script* several ways, and compares those runs. Each is
//   *contained*, so that a panic or a hang only ends that run.

pub module

import ./core/component { is_same_call }
import ./core/contain { RunLimits }
import ./core/explore { has_no_repeats }
import ./core/judge { Judge }
import ./core/orderings
import ./core/play
import ./core/policy as policies
import ./core/report { tried_in }
import ./core/search { Bounds }
import ./core/setups { Setups }
import ./core/survey { survey }

pub trait Component = component.Component
pub type Reply<Answer> = component.Reply<Answer>
pub type Policy<C: Component> = play.Policy<C>
pub type Treatment = policies.Treatment
pub type Orderings = orderings.Orderings

pub type Report<C: Component> = report.Report<C>
pub type Pair<C: Component> = report.Pair<C>
pub type Verdict = report.Verdict
pub type Failure<C: Component> = report.Failure<C>
pub type NestedCall<C: Component> = report.NestedCall<C>
pub type Event<C: Component> = component.Event<C>
pub type Fault = judge.Fault
pub type Stop = contain.Stop
pub type LeftOver = search.LeftOver
pub type SetupCounts = report.SetupCounts
pub type FailsAlone = explore.FailsAlone
pub type FailsAfterSetup = setups.FailsAfterSetup
pub type Canceled = contain.Canceled

pub data Options {
  // How deep calls may nest. At 1, nothing is injected into a nested call.
  depth: Size = 2,
  // How many calls one injection may have, whether nested or in turn. It defaults to the larger of
  // `depth` and 2.
  calls: Size? = none,
  // How many ordinary calls a set-up may make before the outer operation.
  setup: Size = 0,
  // How many injections to try and set-ups to make, in all.
  budget: Size = 10_000,
  orderings: Orderings = :linearizable,
  // A run counts as endless once it has yielded more than this many times for each of its calls,
  // or has used this much CPU time, or is still waiting this long after it began.
  max_yields: Size = 1000,
  max_time: Duration = 1s,
}

// Runs each of `operations` on a copy of `start`, and injects each of `attempts` wherever a
// callback could make it. `policy(running, callback, attempt)` says how the component should treat
// an attempt that's made while a running operation is paused at that callback.
//
// It then does the same after each set-up, which is a sequence of up to `options.setup` of
// `setup_calls`. Those default to the operations, followed by the attempts.
pub fn check<C: Component>(
  start: C,
  operations: [C.Operation],
  attempts: [C.Operation],
  take policy: Policy<C>,
  options: Options = Options {},
  setup_calls: [C.Operation]? = none,
) -> Report<C> fails FailsAlone | FailsAfterSetup | Canceled uses tasks {
  claim if succeeds { has_listed_pairs(result, operations, attempts) }
  claim if succeeds { keeps_budget(result, options) }
  claim if succeeds { result.skipped_setups is none }

  check_keyed<C, Bool>(start, operations, attempts, policy, none, options, setup_calls)
}

// The same as `check`, but it skips each set-up that leaves the component as it started, or as an
// earlier set-up left it. That one is still made, but isn't checked or extended. Every field is
// compared, whether or not it's observed.
pub fn check_skipping<C: Component + Key>(
  start: C,
  operations: [C.Operation],
  attempts: [C.Operation],
  take policy: Policy<C>,
  options: Options = Options {},
  setup_calls: [C.Operation]? = none,
) -> Report<C> fails FailsAlone | FailsAfterSetup | Canceled uses tasks {
  check_skipping_by(start, operations, attempts, policy, whole_state<C>, options, setup_calls)
}

// The same as `check_skipping`, for a component that isn't a Key, as when it holds a Map, a Set, a
// Deque or a float. Two states count as the same if `key_of` gives them equal keys, so a key has to
// hold all that can affect a later call, and not just what's observed.
pub fn check_skipping_by<C: Component, K: Key + Owned>(
  start: C,
  operations: [C.Operation],
  attempts: [C.Operation],
  take policy: Policy<C>,
  take key_of: fn(C) -> K,
  options: Options = Options {},
  setup_calls: [C.Operation]? = none,
) -> Report<C> fails FailsAlone | FailsAfterSetup | Canceled uses tasks {
  claim if succeeds { has_listed_pairs(result, operations, attempts) }
  claim if succeeds { keeps_budget(result, options) }
  claim if succeeds { counts_skipped(result, options) }

  check_keyed<C, K>(start, operations, attempts, policy, key_of, options, setup_calls)
}

fn whole_state<C: Component>(state: C) -> C {
  claim identical(result, state)

  state
}

// Skips no set-up unless there's a `key_of`.
fn check_keyed<C: Component, K: Key + Owned>(
  start: C,
  operations: [C.Operation],
  attempts: [C.Operation],
  take policy: Policy<C>,
  take key_of: (fn(C) -> K)?,
  options: Options,
  setup_calls: [C.Operation]?,
) -> Report<C> fails FailsAlone | FailsAfterSetup | Canceled {
  claim if succeeds { has_listed_pairs(result, operations, attempts) }
  claim if succeeds { keeps_budget(result, options) }
  claim if succeeds {
    if key_of is none { result.skipped_setups is none } else { counts_skipped(result, options) }
  }

  listed = distinct(operations + attempts)
  survey(
    Judge<C> {
      start,
      policy,
      orderings: options.orderings,
      follow_ups: listed,
      limits: RunLimits { yields_per_call: options.max_yields, time: options.max_time },
    },
    distinct(operations),
    distinct(attempts),
    options.bounds(),
    Setups<C, K>.new(start, distinct(setup_calls else listed), options.setup, key_of),
  ).report()
}

fn Options.bounds(self) -> Bounds {
  // What's given is used as it is.
  claim result.depth == @depth and result.budget == @budget
  claim if @calls is some(given) { result.calls == given }

  // Otherwise there are enough calls to make two in turn, and to reach the depth.
  claim if @calls is none { result.calls >= 2 and result.calls >= @depth }

  Bounds { depth: @depth, calls: @calls else max(@depth, 2), budget: @budget }
}

fn distinct<T: Copy + Owned + Equal + Shown>(items: [T]) -> List<T> {
  claim has_no_repeats(result) and result.all(kept => is_listed(kept, items))
  claim every item in items { result.any(kept => is_same(kept, item)) }

  var kept = List<T>()
  for item in items {
    if not kept.any(earlier => is_same_call(earlier, item)) { kept.push(item) }
  }

  kept
}

// Every listed operation has a pair with every listed attempt, and there are no other pairs.
spec fn has_listed_pairs<C: Component>(
  found: Report<C>,
  operations: [C.Operation],
  attempts: [C.Operation],
) -> Bool {
  has_all = every outer in operations {
    every attempt in attempts {
      found.rows.any(
        row => row.any(pair => is_same(pair.outer, outer) and is_same(pair.attempt, attempt))
      )
    }
  }

  has_all
    and found.rows.all(
      row => row.all(
        pair => is_listed(pair.outer, operations) and is_listed(pair.attempt, attempts)
      )
    )
}

// The budget is kept, and is all spent before anything is left over for it. If a set-up is, every
// pair that isn't unsafe is undecided.
spec fn keeps_budget<C: Component>(found: Report<C>, options: Options) -> Bool {
  spent = tried_in(found.rows) + (found.setups?.made else 0)
  spent <= options.budget
    and (found.setups is none) == (options.setup == 0)
    and (found.left_over.over_budget == 0 or (spent == options.budget and not found.is_safe()))
    and if found.setups is some(counts) and counts.left_over > 0 {
      spent == options.budget
        and found.rows.all(row => row.all(pair => pair.verdict() is :unsafe | :undecided))
    }
}

spec fn counts_skipped<C: Component>(found: Report<C>, options: Options) -> Bool {
  (found.skipped_setups is none) == (options.setup == 0)
    and (found.skipped_setups else 0) <= (found.setups?.made else 0)
}

// An operation that holds a NaN isn't equal to itself.
spec fn is_same<T: Equal + Shown>(a: T, b: T) -> Bool {
  (a == b and "{a}" == "{b}") or identical(a, b)
}

spec fn is_listed<T: Equal>(item: T, items: [T]) -> Bool {
  items.any(other => identical(other, item))
}
