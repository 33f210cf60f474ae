// An exploration is the part of a survey that begins from one state. It has each injection that its
// search finds judged, and gathers the results by pair.

part explore_laws

import ./component { Component, acts_though_held_back, is_same_call }
import ./contain { Canceled }
import ./failures { made_call_failure, missed_call_failure, missed_call_fault }
import ./judge { Examined, Fault, Finding, Judge }
import ./report { Failure, Pair }
import ./script { Injected, Opportunity, Script }
import ./search { Bounds, Plan, Reach, Route, Search, stays_queued }

// An outer operation fails with no call injected, so there's nothing to compare an injection with.
pub data FailsAlone { operation: Text, fault: Fault }

FailsAlone is Shown {
  fn text(self) -> Text { "{@operation} fails with no nested call: {@fault}" }
}

// A run that was made, and the route that it followed.
pub spec data Made<C: Component> { route: Route, run: Examined<C> }

// An exploration that's under way. `rows` has a row for each outer operation, and a pair for each
// attempt.
pub type Exploration<C: Component> {
  pub readonly outers: List<C.Operation>,
  pub readonly attempts: List<C.Operation>,
  pub readonly search: Search,
  pub readonly rows: List<List<Pair<C>>>,
  has_failed: List<Bool> = [],
  pub readonly runs: ProofOnly<List<Made<C>>> = proof_only([]),
}
  claim @search.outer_count == @outers.size == @rows.size
    and @search.attempt_count == @attempts.size
  claim every row in @rows { row.size == @attempts.size }
  claim every outer, row in @rows {
    every attempt, pair in row {
      identical(pair.outer, @outers[outer]) and identical(pair.attempt, @attempts[attempt])
    }
  }
  claim has_no_repeats(@outers) and has_no_repeats(@attempts)
  // The runs that were made are those that were queued, in order.
  claim @runs.size == @has_failed.size == @search.current_run
  claim every number, made in @runs {
    made.route == @search.routes[number]
      and follows(made.run.script, made.route, @outers, @attempts)
      and @has_failed[number] == (made.run.finding is not none)
  }
  // Each injection that a run leads on to within the bounds is queued, or else all the pairs of its
  // outer operation are cut short.
  claim every made in @runs {
    @search.has_queued(made.route, made.run.opportunities)
      or @rows[made.route.outer].all(pair => pair.is_cut_short)
  }
  // Nothing else is queued, and no pair is cut short until the budget has turned an injection away.
  claim every number in @outers.size..@search.routes.size {
    any made in @runs {
      @search.can_follow(made.route, made.run.opportunities, @search.routes[number])
    }
  }
  claim @search.left_over.over_budget > 0
    or @rows.all(row => row.all(pair => not pair.is_cut_short))
  claim @search.left_over.over_budget == 0 or @rows.any(row => row.any(pair => pair.is_cut_short))
  // Each injection that a run leads on to is queued or counted as left over, once.
  claim every reach: Reach {
    @search.found(reach)
      == @runs.sum(made => made.route.count(made.run.opportunities, @search.bounds, reach))
        * @attempts.size
  }
  // Each pair counts its own injections.
  claim every outer, row in @rows {
    every attempt, pair in row {
      pair.tried == @runs.count(made => is_of(made.route, outer, attempt))
    }
  }
  claim @rows.sum(row => row.sum(pair => pair.tried)) == max(@runs.size - @outers.size, 0)
  // Each outer operation passed with nothing injected.
  claim every made in @runs { made.run.finding is none or not made.route.steps.is_empty() }
  // A pair has a failure if its attempt made a passing run fail.
  claim every made in @runs {
    if made.run.finding is not none and made.route.steps.last() is some(last) {
      @rows[made.route.outer][last.attempt].failure is not none or any parent in @runs {
        parent.run.finding is not none and made.route == parent.route.then(last.at, last.attempt)
      }
    }
  }
  // It also has one if its attempt was refused or deferred, but did something that shows.
  claim every made in @runs {
    if made.route.steps.last() is some(last)
        and acts_though_held_back(made.run.outcome.trace(), last.at) {
      @rows[made.route.outer][last.attempt].failure is not none
    }
  }
  // No run fails unless its outer operation has a pair with a failure.
  claim every made in @runs {
    made.run.finding is none or @rows[made.route.outer].any(pair => pair.failure is not none)
  }
  // No pair has a failure unless one of its own injections failed.
  claim every outer, row in @rows {
    every attempt, pair in row {
      pair.failure is none or any made in @runs {
        is_of(made.route, outer, attempt) and made.run.finding is not none
      }
    }
  }

pub fn explore<C: Component>(
  judge: Judge<C>,
  take outers: List<C.Operation>,
  take attempts: List<C.Operation>,
  bounds: Bounds,
) -> Exploration<C> fails FailsAlone | Canceled {
  proved require has_no_repeats(outers) and has_no_repeats(attempts)

  claim if succeeds {
    identical(result.outers, outers)
      and identical(result.attempts, attempts)
      and result.search.bounds == bounds
  }

  // Every run that's queued is made.
  claim if succeeds { result.is_finished() }

  var exploration = Exploration<C> {
    search: Search(bounds, outers.size, attempts.size),
    rows: outers.map(outer => attempts.map(attempt => Pair<C> { outer, attempt })),
    outers,
    attempts,
  }

  while exploration.search.current() is some(plan) { exploration.try_next(judge, plan) }
  exploration
}

fn Exploration.try_next(edit self, judge: Judge<C>, plan: Plan) fails FailsAlone | Canceled {
  proved require @search.current() == plan

  spec start = self
  injected = plan.steps.map(step => Injected<C> {
    place: :event(step.at),
    operation: @attempts[step.attempt],
  })

  script = Script<C> { outer: @outers[plan.outer], injected }
  run = judge.examine(script)
  if plan.parent is some(parent) {
    edit pair = @rows[plan.outer][plan.steps[plan.steps.size - 1].attempt]
    if pair.failure is none and judge.blame(script, run, @has_failed[parent]) is some(found) {
      pair.failure = failure_or_fail_check(script, run, found)
    }

    pair.tried += 1
  } else if run.finding is some(found) {
    fail FailsAlone { operation: "{script.outer}", fault: found.fault }
  }

  @has_failed.push(run.finding is not none)
  @runs = proof_only(@runs + [Made { route: plan.route(), run }])
  over_budget = @search.left_over.over_budget
  @search.advance(plan, run.opportunities)

  // An injection that isn't tried could have led on to any attempt.
  if @search.left_over.over_budget > over_budget { cut_short(edit @rows[plan.outer]) }

  // What was queued stays queued, and what was cut short stays so.
  proof {
    prove every made in start.runs {
      if start.search.has_queued(made.route, made.run.opportunities) {
        @search.has_queued(made.route, made.run.opportunities)
      }
    } by {
      stays_queued(start.search, @search, made.route, made.run.opportunities)
    }

    prove every outer in 0..@rows.size {
      if start.rows[outer].all(pair => pair.is_cut_short) {
        @rows[outer].all(pair => pair.is_cut_short)
      }
    }

    prove @search.has_queued(plan.route(), run.opportunities)
      or @rows[plan.outer].all(pair => pair.is_cut_short)
  }
}

pub fn cut_short<C: Component>(edit row: List<Pair<C>>) {
  claim identical(row, (old row).map(pair => Pair { ..pair, is_cut_short: true }))

  for edit pair in row { pair.is_cut_short = true }
}

// If a run had no opportunity for its last call, nothing was nested. So it's the outer operation
// that went wrong, which fails the whole check.
fn failure_or_fail_check<C: Component>(
  script: Script<C>,
  run: Examined<C>,
  finding: Finding<C>,
) -> Failure<C> fails FailsAlone {
  if script.made_last_call(run.outcome.trace()) { return made_call_failure(script, run, finding) }
  fault = missed_call_fault(finding.fault)
  missed_call_failure(script, run, fault)
    else fail FailsAlone { operation: "{script.outer}", fault }
}

// Whether a run is one of the injections of the pair with these indexes.
pub spec fn is_of(route: Route, outer: Int, attempt: Int) -> Bool {
  route.outer == outer and route.steps.last() is some(last) and last.attempt == attempt
}

// Whether a script has a route's calls, and leaves them all to the component.
pub spec fn follows<C: Component>(
  script: Script<C>,
  route: Route,
  outers: [C.Operation],
  attempts: [C.Operation],
) -> Bool {
  0 <= route.outer < outers.size
    and identical(script.outer, outers[route.outer])
    and script.injected.size == route.steps.size
    and every i, step in route.steps {
      step.attempt < attempts.size
        and script.injected[i].place == :event(step.at)
        and identical(script.injected[i].operation, attempts[step.attempt])
        and script.injected[i].ruling is none
    }
}

pub spec fn Exploration.is_finished(self) -> Bool { @runs.size == @search.routes.size }

// Whether this is a finished exploration of these calls, to the same depth and number of calls.
pub spec fn Exploration.is_whole(
  self,
  outers: [C.Operation],
  attempts: [C.Operation],
  bounds: Bounds,
) -> Bool {
  @is_finished()
    and identical(@outers, outers)
    and identical(@attempts, attempts)
    and @search.bounds.depth == bounds.depth
    and @search.bounds.calls == bounds.calls
}

pub spec fn has_no_repeats<T: Equal + Shown>(items: [T]) -> Bool {
  every j in 0..items.size {
    every i in 0..j { not is_same_call(items[i], items[j]) }
  }
}
