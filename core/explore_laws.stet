// What follows from an exploration's claims, in terms of the scripts that were run.

part of explore

// No injection is tried twice.
pub proof fn tries_nothing_twice<C: Component>(
  exploration: Exploration<C>,
  first: Int,
  second: Int,
) {
  require 0 <= first < second < exploration.runs.size

  spec a = exploration.runs[first].run.script
  spec b = exploration.runs[second].run.script

  claim not have_same_calls(a, b)

  // Nothing is listed twice, so the same calls would have the same route, and no two runs do.
  (one, other) = (exploration.runs[first].route, exploration.runs[second].route)
  if have_same_calls(a, b) {
    prove one.outer == other.outer and one.steps.size == other.steps.size
    prove every i in 0..one.steps.size { one.steps[i] == other.steps[i] }
    prove one == other
  }
}

// Take any run, one of its opportunities that's within the bounds, and any attempt. That injection
// was tried too, unless the budget ran out and all of the outer operation's pairs are cut short.
pub proof fn misses_nothing<C: Component>(
  exploration: Exploration<C>,
  number: Int,
  opportunity: Opportunity,
  attempt: Size,
) {
  require exploration.is_finished()
  require 0 <= number < exploration.runs.size and attempt < exploration.attempts.size

  spec made = exploration.runs[number]
  spec script = made.run.script
  spec bounds = exploration.search.bounds

  require made.run.opportunities.has(opportunity)
    and script.injected.all(call => call.place is :event(at) and at < opportunity.at)
  require opportunity.depth <= bounds.depth and script.injected.size < bounds.calls
  require exploration.search.left_over.over_budget == 0
    or exploration.rows[made.route.outer].any(pair => not pair.is_cut_short)

  claim any next in exploration.runs {
    adds_call(next.run.script, script, opportunity.at, exploration.attempts[attempt])
  }

  // The opportunity is within the bounds, so its route was queued, and the run of it adds that
  // call.
  route = made.route.then(opportunity.at, attempt)
  prove exploration.search.has_queued(made.route, made.run.opportunities)
  prove made.route.reach(opportunity, bounds) == :within_bounds
  prove exploration.search.routes.has(route)
  if exploration.search.routes.find(route) is some(later) {
    next = exploration.runs[later].run.script
    prove follows(next, route, exploration.outers, exploration.attempts)
    prove adds_call(next, script, opportunity.at, exploration.attempts[attempt])
  }
}

// Even if other pairs are unsafe, no run fails whose calls are all of pairs that aren't.
pub proof fn safe_calls_pass_together<C: Component>(exploration: Exploration<C>, number: Int) {
  require 0 <= number < exploration.runs.size

  spec made = exploration.runs[number]

  require made.route.steps.all(
    step => exploration.rows[made.route.outer][step.attempt].verdict() != :unsafe
  )

  claim made.run.finding is none

  decreases made.route.steps.size

  if made.route.steps.last() is some(last)
      and exploration.runs.find_where(
        parent => parent.run.finding is not none
          and made.route == parent.route.then(last.at, last.attempt)
      ) is some(earlier) {
    safe_calls_pass_together(exploration, earlier)
  }
}

// If every run passed, no pair is called unsafe.
pub proof fn passing_runs_are_not_blamed<C: Component>(exploration: Exploration<C>) {
  require every made in exploration.runs { made.run.finding is none }

  claim exploration.rows.all(row => row.all(pair => pair.verdict() != :unsafe))
}

spec fn have_same_calls<C: Component>(a: Script<C>, b: Script<C>) -> Bool {
  is_same_call(a.outer, b.outer)
    and a.injected.size == b.injected.size
    and every i, call in a.injected {
      call.place == b.injected[i].place and is_same_call(call.operation, b.injected[i].operation)
    }
}

spec fn adds_call<C: Component>(
  longer: Script<C>,
  script: Script<C>,
  at: Size,
  operation: C.Operation,
) -> Bool {
  identical(longer.outer, script.outer)
    and identical(longer.injected, script.injected + [Injected<C> { place: :event(at), operation }])
}
