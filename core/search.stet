// Chooses the injections to try, and counts those that are left over.
//
// An injection is an earlier run plus one call that begins after all of that run's calls. So
// there's only one way to arrive at each. Runs are numbered in the order that they're made: each
// outer operation alone, then the injections of one call, then those of two, and so on.

import ./play { Opening }

pub data Bounds { depth: Size, calls: Size, budget: Size }

// A call of the attempt with this index, as event number `at` of the trace.
pub data Step { at: Size, attempt: Size }

// A run to make. `parent` is the number of the run that has all of its steps but the last.
pub data Plan { outer: Size, steps: List<Step>, parent: Size? }

// The injections that were found and not tried, by the option that ruled them out. Longer ones may
// lie behind each, which can't be known without trying it.
pub data LeftOver { over_depth: Size = 0, over_calls: Size = 0, over_budget: Size = 0 }

pub fn LeftOver.total(self) -> Int { @over_depth + @over_calls + @over_budget }

type Injection { parent: Size, at: Size, attempt: Size }

pub type Search {
  bounds: Bounds,
  outer_count: Size,
  attempt_count: Size,
  accepted: List<Injection> = [],
  current_run: Size = 0,
  pub readonly left_over: LeftOver = LeftOver {},
}
  // The budget is never exceeded, and nothing is turned away for it until it's used up.
  claim @accepted.size <= @bounds.budget
  claim @left_over.over_budget == 0 or @accepted.size == @bounds.budget
  // No injection is accepted twice.
  claim are_distinct(@accepted)
  claim every injection in @accepted { injection.parent < @current_run }

pub fn Search.new(bounds: Bounds, outer_count: Size, attempt_count: Size) -> Search {
  Search { bounds, outer_count, attempt_count }
}

// Returns the run to make now, or none once they've all been made.
pub fn Search.current(self) -> Plan? {
  if @current_run >= @outer_count + @accepted.size { return none }
  var steps = List<Step>(), run = @current_run
  while @injection_of(run) is some(injection) {
    steps.push(Step { at: injection.at, attempt: injection.attempt })
    run = injection.parent
  }

  Plan { outer: run, steps: steps.reversed(), parent: @injection_of(@current_run)?.parent }
}

// Returns none for a run of an outer operation alone.
fn Search.injection_of(self, run: Size) -> Injection? { @accepted.get(run - @outer_count) }

// Moves on from the current run, which followed `plan` and reached `openings`.
pub fn Search.advance(edit self, plan: Plan, openings: [Opening]) {
  later = openings.filter(opening => plan.steps.all(step => step.at < opening.at))
  @extend(later, plan.steps.size + 1)
}

// Accepts or counts the injection of each attempt at each opening of the current run. Each would
// have `calls` calls in all.
fn Search.extend(edit self, openings: [Opening], calls: Int) {
  require every i in 1..openings.size { openings[i - 1].at < openings[i].at }

  // Each is either accepted or counted.
  claim @found() == (old self).found() + openings.size * @attempt_count

  // While there's budget, each that's within the bounds is accepted.
  claim if @left_over.over_budget == 0 and calls <= @bounds.calls {
    @accepted.size == old @accepted.size + within_depth(openings, @bounds) * @attempt_count
  }

  parent = @current_run
  @current_run += 1
  for opening in openings {
    spec before = self
    for attempt in 0..@attempt_count {
      invariant every injection in @accepted {
        (injection.parent, injection.at, injection.attempt) < (parent, opening.at, attempt)
      }

      invariant @found() == before.found() + attempt
      invariant if @left_over.over_budget == 0 and calls <= @bounds.calls {
        @accepted.size
          == before.accepted.size + if opening.depth <= @bounds.depth { attempt } else { 0 }
      }

      if opening.depth > @bounds.depth {
        @left_over.over_depth += 1
      } else if calls > @bounds.calls {
        @left_over.over_calls += 1
      } else if @accepted.size == @bounds.budget {
        @left_over.over_budget += 1
      } else {
        @accepted.push(Injection { parent, at: opening.at, attempt })
      }
    }
  }
}

spec fn Search.found(self) -> Int {
  @accepted.size + @left_over.over_depth + @left_over.over_calls + @left_over.over_budget
}

spec fn within_depth(openings: [Opening], bounds: Bounds) -> Int {
  openings.count(opening => opening.depth <= bounds.depth)
}

spec fn are_distinct(injections: [Injection]) -> Bool {
  every j in 0..injections.size {
    every i in 0..j { injections[i] != injections[j] }
  }
}
