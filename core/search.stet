// A search chooses the injections for one exploration to try, and counts those that are left over.
//
// An injection is an earlier run plus one call that begins after all of that run's calls. So
// there's only one way to arrive at each. Runs are numbered in the order that they're made: each
// outer operation alone, then the injections of one call, then those of two, and so on.

import ./script { Opportunity }

pub data Bounds { depth: Size, calls: Size, budget: Size }

// A call of the attempt with this index, as event number `at` of the trace.
pub data Step { at: Size, attempt: Size }

// A run to make. `parent` is the number of the run that has all of its steps but the last.
pub data Plan { outer: Size, steps: List<Step>, parent: Size? }

// The injections that were found and not tried, by the option that ruled them out. Longer ones may
// lie behind each, which can't be known without trying it.
pub data LeftOver { over_depth: Size = 0, over_calls: Size = 0, over_budget: Size = 0 }

pub fn LeftOver.total(self) -> Int { @over_depth + @over_calls + @over_budget }

pub fn LeftOver.plus(self, other: LeftOver) -> LeftOver {
  LeftOver {
    over_depth: @over_depth + other.over_depth,
    over_calls: @over_calls + other.over_calls,
    over_budget: @over_budget + other.over_budget,
  }
}

type Injection { parent: Size, at: Size, attempt: Size }

// A run in full, which the code keeps only as a link to its parent.
pub spec data Route { outer: Int, steps: List<Step> }

pub spec fn Route.then(self, at: Size, attempt: Size) -> Route {
  Route { outer: @outer, steps: @steps + [Step { at, attempt }] }
}

pub spec type Reach = within_bounds | past_depth | past_calls

// Whether `depth` and `calls` let a run be extended at one of its opportunities. It's none if the
// run already has a call there or later.
pub spec fn Route.reach(self, opportunity: Opportunity, bounds: Bounds) -> Reach? {
  if @steps.any(step => step.at >= opportunity.at) { return none }
  if opportunity.depth > bounds.depth { return :past_depth }
  if @steps.size >= bounds.calls { :past_calls } else { :within_bounds }
}

pub spec fn Route.count(self, opportunities: [Opportunity], bounds: Bounds, reach: Reach) -> Int {
  opportunities.count(opportunity => @reach(opportunity, bounds) == reach)
}

pub spec fn Plan.route(self) -> Route { Route { outer: @outer, steps: @steps } }

pub type Search {
  pub readonly bounds: Bounds,
  pub readonly outer_count: Size,
  pub readonly attempt_count: Size,
  accepted: List<Injection> = [],
  pub readonly current_run: Size = 0,
  pub readonly left_over: LeftOver = LeftOver {},
  // The runs that have been made or queued, by number.
  pub readonly routes: ProofOnly<List<Route>>,
}
  // The budget is never exceeded, and nothing is turned away for it until it's used up.
  claim @accepted.size <= @bounds.budget
  claim @left_over.over_budget == 0 or @accepted.size == @bounds.budget
  // No run is queued twice.
  claim are_distinct(@routes)
  claim are_distinct(@accepted)
  // The links agree with the routes.
  claim @current_run <= @routes.size == @outer_count + @accepted.size
  claim every run in 0..@outer_count { @routes[run].outer == run and @routes[run].steps.is_empty() }
  claim every i, injection in @accepted {
    injection.parent < @current_run
      and injection.parent < @outer_count + i
      and @routes[@outer_count + i]
        == @routes[injection.parent].then(injection.at, injection.attempt)
  }
  claim every route in @routes {
    0 <= route.outer < @outer_count and route.steps.all(step => step.attempt < @attempt_count)
  }

pub fn Search.new(bounds: Bounds, outer_count: Size, attempt_count: Size) -> Search {
  routes: ProofOnly<List<Route>> =
    proof_only(range_list(0, outer_count).map(outer => Route { outer, steps: [] }))
  Search { bounds, outer_count, attempt_count, routes }
}

// Returns the run to make now, or none once they've all been made.
pub fn Search.current(self) -> Plan? {
  claim (result is none) == (@current_run == @routes.size)
  claim if result is some(plan) {
    plan.route() == @routes[@current_run] and (plan.parent is none) == plan.steps.is_empty()
  }

  claim if result?.parent is some(parent) {
    spec last = @routes[@current_run].steps[@routes[@current_run].steps.size - 1]
    parent < @current_run and @routes[@current_run] == @routes[parent].then(last.at, last.attempt)
  }

  if @current_run >= @outer_count + @accepted.size { return none }
  var steps = List<Step>(), run = @current_run
  while @injection_of(run) is some(injection) {
    invariant run <= @current_run and @routes[run].outer == @routes[@current_run].outer
    invariant @routes[run].steps + steps.reversed() == @routes[@current_run].steps

    steps.push(Step { at: injection.at, attempt: injection.attempt })
    run = injection.parent
  }

  Plan { outer: run, steps: steps.reversed(), parent: @injection_of(@current_run)?.parent }
}

// Returns none for a run of an outer operation alone.
fn Search.injection_of(self, run: Size) -> Injection? { @accepted.get(run - @outer_count) }

// Moves on from the current run, which followed `plan` and reached `opportunities`.
pub fn Search.advance(edit self, plan: Plan, opportunities: [Opportunity]) {
  require every i in 1..opportunities.size { opportunities[i - 1].at < opportunities[i].at }
  proved require @current_run < @routes.size and plan.route() == @routes[@current_run]

  spec route = plan.route()

  // Nothing that was queued is lost.
  claim @current_run == old @current_run + 1 and (old @routes).is_prefix_of(@routes)

  // Unless the budget turns one away, each attempt is queued at each opportunity within the bounds.
  claim @left_over.over_budget > old @left_over.over_budget or @has_queued(route, opportunities)

  // Nothing else is queued.
  claim every run in old @routes.size..@routes.size {
    @can_follow(route, opportunities, @routes[run])
  }

  // Each that isn't queued is counted, once.
  claim @left_over.over_budget >= old @left_over.over_budget
  claim every reach: Reach {
    @found(reach)
      == (old self).found(reach) + route.count(opportunities, @bounds, reach) * @attempt_count
  }

  spec start = self
  parent = @current_run
  @current_run += 1
  for done, opportunity in opportunities {
    invariant start.routes.is_prefix_of(@routes)
    invariant every injection in @accepted {
      injection.parent < parent or (done > 0 and injection.at <= opportunities[done - 1].at)
    }

    invariant @left_over.over_budget >= start.left_over.over_budget
    invariant @left_over.over_budget > start.left_over.over_budget
      or @has_queued(route, opportunities[..done])
    invariant every run in start.routes.size..@routes.size {
      @can_follow(route, opportunities, @routes[run])
    }

    invariant every reach: Reach {
      @found(reach)
        == start.found(reach) + route.count(opportunities[..done], @bounds, reach) * @attempt_count
    }

    if plan.steps.any(step => step.at >= opportunity.at) { continue }
    if opportunity.depth > @bounds.depth {
      @left_over.over_depth += @attempt_count
    } else if plan.steps.size >= @bounds.calls {
      @left_over.over_calls += @attempt_count
    } else {
      @offer(parent, opportunity.at)
    }
  }
}

// Queues each attempt as event number `at` of the parent run, or counts it as over the budget.
fn Search.offer(edit self, parent: Size, at: Size) {
  proved require parent < @current_run
  proved require every injection in @accepted { (injection.parent, injection.at) < (parent, at) }

  claim (old @routes).is_prefix_of(@routes) and (old @accepted).is_prefix_of(@accepted)
  claim @routes.size - old @routes.size <= @attempt_count
  claim @left_over.over_budget
    == old @left_over.over_budget + @attempt_count - (@routes.size - old @routes.size)
  claim @left_over.over_depth == old @left_over.over_depth
  claim @left_over.over_calls == old @left_over.over_calls
  claim every attempt in 0..@routes.size - old @routes.size {
    @accepted[old @accepted.size + attempt] == Injection { parent, at, attempt }
  }

  room = min(@attempt_count, @bounds.budget - @accepted.size)
  for attempt in 0..room {
    @accepted.push(Injection { parent, at, attempt })
    @routes = proof_only(@routes + [@routes[parent].then(at, attempt)])
  }

  @left_over.over_budget += @attempt_count - room
}

// Whether each injection that the bounds let a run lead on to has been queued.
pub spec fn Search.has_queued(self, route: Route, opportunities: [Opportunity]) -> Bool {
  every opportunity in opportunities {
    if route.reach(opportunity, @bounds) == :within_bounds {
      every attempt in 0..@attempt_count { @routes.has(route.then(opportunity.at, attempt)) }
    }
  }
}

pub proof fn stays_queued(
  earlier: Search,
  later: Search,
  route: Route,
  opportunities: [Opportunity],
) {
  claim if earlier.routes.is_prefix_of(later.routes)
      and earlier.bounds == later.bounds
      and earlier.attempt_count == later.attempt_count
      and earlier.has_queued(route, opportunities) {
    later.has_queued(route, opportunities)
  }
}

// Whether `next` is an injection that the bounds let a run lead on to.
pub spec fn Search.can_follow(
  self,
  route: Route,
  opportunities: [Opportunity],
  next: Route,
) -> Bool {
  any opportunity in opportunities {
    route.reach(opportunity, @bounds) == :within_bounds
      and any attempt in 0..@attempt_count { next == route.then(opportunity.at, attempt) }
  }
}

// Counts the injections with this reach that have been found, whether queued or left over.
pub spec fn Search.found(self, reach: Reach) -> Int {
  match reach {
    :past_depth => @left_over.over_depth
    :past_calls => @left_over.over_calls
    :within_bounds => @left_over.over_budget + @routes.size - @outer_count
  }
}

spec fn are_distinct<T: Exact>(items: [T]) -> Bool {
  every j in 0..items.size {
    every i in 0..j { not identical(items[i], items[j]) }
  }
}
