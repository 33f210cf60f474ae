// Components that fail in ways that an event bus doesn't.

import reentry { Component, FailsAlone, Fault, Options, Reply, Treatment }
import sim
import ./helpers { allow_all, treat_all }

type Op = work | poke

// What a poke does to the work that it interrupts.
type Flaw =
  | panics
  | spins
  | keeps_yielding
  | spoils_the_next
  | breaks_at_depth_three
  | is_dropped
  | is_nan

type Worker { flaw: Flaw, depth: Int = 0, is_poked: Bool = false }

Worker is Component {
  fn run(edit self, operation: Op, yield: fn(edit Worker, Text)) -> Reply<Bool> {
    if operation == :poke { return @poke() }
    was_poked = @is_poked
    @depth += 1
    yield(edit self, "progress")
    while @is_poked and @flaw == :spins { @depth = (@depth + 1) % 7 }
    while @is_poked and @flaw == :keeps_yielding { yield(edit self, "retry") }
    @depth -= 1
    :done(was_poked)
  }

  fn observe(self) -> F64 {
    if @flaw == :is_nan { 0.0 / 0.0 } else { 0.0 }
  }
}

fn Worker.poke(edit self) -> Reply<Bool> {
  if @flaw == :panics and @depth > 0 { panic("the work was interrupted") }
  if @flaw == :is_dropped {
    if @depth == 0 { panic("this poke was never meant to run") }
    return :deferred
  }

  if @depth >= if @flaw == :breaks_at_depth_three { 3 } else { 1 } { @is_poked = true }
  :done(false)
}

fn fault(flaw: Flaw, treatment: Treatment = :allow) -> Fault? {
  options = Options { depth: 1, calls: 1, max_yields: 5 }
  report = reentry.check(Worker { flaw }, [:work], [:poke], treat_all(_, _, _, treatment), options)
  report.pairs()[0].failure?.fault
}

test "a call that makes the component loop forever is unsafe" {
  sim.allow_panics(2)
  expect fault(:spins) == :stopped(:out_of_time)
  expect fault(:keeps_yielding) == :stopped(:too_many_yields)
}

test "an allowed call whose damage only shows in the next call is unsafe" {
  expect fault(:spoils_the_next) == :no_ordering
}

test "a deferred call that's dropped is unsafe, even if making it would panic" {
  sim.allow_panics(9)
  expect fault(:is_dropped, :defer) == :stopped_under_policy(:panicked)
}

test "a call that panics at once is the end of its failure's trace" {
  sim.allow_panics(1)
  report =
    reentry.check(Worker { flaw: :panics }, [:work], [:poke], allow_all, Options { depth: 1 })
  failure = report.pairs()[0].failure else panic("the pair isn't unsafe")
  expect failure.trace == [:called(:work), :yielded("progress", 0.0), :called(:poke)]
  expect failure.calls.map(call => call.operation) == [:poke]
}

test "a view that never equals itself fails the check" {
  expect fault(:is_nan) fails FailsAlone { operation: "work", fault: :not_repeatable }
}

test "a fault three calls deep is found at depth 3, and counted as left over at depth 2" {
  worker = Worker { flaw: :breaks_at_depth_three }
  shallow =
    reentry.check(worker, [:work], [:work, :poke], allow_all, Options { depth: 2, calls: 3 })
  expect shallow.is_safe() and shallow.left_over.over_depth > 0

  deep = reentry.check(worker, [:work], [:work, :poke], allow_all, Options { depth: 3 })
  failure = deep.pair(:work, :poke)?.failure else panic("the pair isn't unsafe")
  expect failure.calls.map(call => (Int(call.depth), call.operation))
    == [(1, :work), (2, :work), (3, :poke)]
}

// Breaks the rule that `run` does the same every time, though only once a call has been nested.
type Dice { depth: Int = 0 }

Dice is Component {
  fn run(edit self, _operation: Op, yield: fn(edit Dice, Text)) -> Reply<Bool> {
    @depth += 1
    for _ in 0..if @depth == 1 { 1 } else { Random.below(3) } { yield(edit self, "rolling") }
    @depth -= 1
    if @depth > 0 and Random.below(2) == 0 { :deferred } else { :done(false) }
  }

  fn observe(self) -> Int { 0 }
}

test "a component that isn't repeatable is unsafe, and doesn't crash the check" {
  policy = treat_all<Op, Text>(_, _, _, each(Treatment.all))
  for _ in 0..200 {
    expect not reentry.check(Dice {}, [:work], [:work, :poke], policy, Options { depth: 3 })
      .is_safe()
  }
}
