// Checks that what's passed to `check` reaches the runs that it makes.

import reentry { Component, Fault, Options, Reply }
import sim
import ./helpers { allow_all }

type Op = work | poke | inspect

// A poke that interrupts work marks the mill, and gives that work more to do.
type Mill {
  steps_if_poked: Size = 0,
  yields_before: Size = 1,
  yields_if_poked: Size = 0,
  is_working: Bool = false,
  is_marked: Bool = false,
}

Mill is Component {
  fn run(edit self, operation: Op, yield: fn(edit Mill, Int)) -> Reply<Bool> {
    match operation {
      :work => @work(yield)
      :poke => if @is_working { @is_marked = true }
      :inspect => return :done(@is_marked)
    }

    :done(false)
  }

  fn observe(self) -> Int { 0 }
}

fn Mill.work(edit self, yield: fn(edit Mill, Int)) {
  was_marked = @is_marked
  @is_working = true
  for _ in 0..@yields_before { yield(edit self, 0) }
  @is_working = false
  if was_marked or not @is_marked { return }
  for _ in 0..@yields_if_poked { yield(edit self, 0) }
  for _ in 0..@steps_if_poked { @is_working = not @is_working }
  @is_working = false
}

fn poke_fault(mill: Mill, operations: [Op], attempts: [Op], options: Options) -> Fault? {
  reentry.check(mill, operations, attempts, allow_all, options).pair(:work, :poke)?.failure?.fault
}

test "damage is found by a later call, whether that's listed as an operation or an attempt" {
  options = Options { depth: 1 }
  expect poke_fault(Mill {}, [:work], [:poke], options) is none
  expect poke_fault(Mill {}, [:work, :inspect], [:poke], options) == :no_ordering
  expect poke_fault(Mill {}, [:work], [:poke, :inspect], options) == :no_ordering
}

test "max_time decides whether a slow run is stopped" {
  sim.allow_panics(1)
  slow = Mill { steps_if_poked: 10_000_000 }
  expect poke_fault(slow, [:work], [:poke], Options { depth: 1, calls: 1, max_time: 1h }) is none
  expect poke_fault(slow, [:work], [:poke], Options { depth: 1, calls: 1, max_time: 1ms })
    == :stopped(:out_of_time)
}

test "max_yields counts the yields on both sides of a nested call" {
  sim.allow_panics(3)
  options = Options { depth: 1, max_yields: 3 }
  expect poke_fault(Mill { yields_before: 3, yields_if_poked: 3 }, [:work], [:poke], options)
    == :no_ordering
  expect poke_fault(Mill { yields_before: 3, yields_if_poked: 4 }, [:work], [:poke], options)
    == :stopped(:too_many_yields)
}

test "the defaults are those in the README" {
  expect Options {} == Options {
    depth: 2,
    calls: none,
    setup: 0,
    budget: 10_000,
    orderings: :linearizable,
    max_yields: 1000,
    max_time: 1s,
  }
}

// `work` yields once, and anything else yields `long` times. It has no state, so nothing can go
// wrong.
type Chime { long: Size }

Chime is Component {
  fn run(edit self, operation: Op, yield: fn(edit Chime, Int)) -> Reply<Bool> {
    for _ in 0..if operation == :work { 1 } else { @long } { yield(edit self, 0) }
    :done(false)
  }

  fn observe(self) -> Int { 0 }
}

test "a run that's within max_yields has an ordering, though one call took most of its yields" {
  sim.allow_panics(9)  // A later poke, made alone, is stopped.
  options = Options { depth: 1, calls: 1 }
  expect reentry.check(Chime { long: 1500 }, [:work], [:poke], allow_all, options).is_safe()
}

test "a depth beyond the model's is kept too" {
  // With one attempt that yields once, the Catalan numbers count the injections of each size.
  report = reentry.check(Chime { long: 1 }, [:work], [:poke], allow_all, Options { depth: 8 })
  expect report.is_safe() and report.tried() == 1 + 2 + 5 + 14 + 42 + 132 + 429 + 1430
  expect report.left_over.over_depth == 1
}
