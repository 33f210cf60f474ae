// How much work a check does, counted in calls into the component so that no machine's speed
// matters.

import reentry { Component, FailsAlone, Fault, Options, Reply }
import sim
import tasks
import ./components { Cache, CacheOp }
import ./helpers { allow_all }

port Work {
  add()
  total() -> Int
}

shared type WorkCounter { count: Int = 0 }

WorkCounter is Work {
  fn add(edit self) { @count += 1 }
  fn total(self) -> Int { @count }
}

with Work = WorkCounter {}

// Counts each call into a cache that has room for eight keys.
type MeteredCache { cache: Cache = Cache { room: 8 } }

MeteredCache is Component {
  fn run(edit self, operation: CacheOp, _yield: fn(edit MeteredCache, Int)) -> Reply<Int> {
    Work.add()
    @cache.run(operation, (edit _, _) => panic("no check here gets as far as an eviction"))
  }

  fn observe(self) -> List<Int> { @cache.observe() }
}

fn puts(count: Size) -> List<CacheOp> { List.filled_by(count, key => CacheOp.put(key)) }

fn work_for(operations: Size, options: Options) -> Int {
  before = Work.total()
  report = reentry.check_skipping(MeteredCache {}, puts(operations), [:size], allow_all, options)
  expect report.tried() == 0
  Work.total() - before
}

test "with nothing to inject, four times the operations take about four times the work" {
  options = Options { setup: 8, budget: 100 }
  expect work_for(40, options) <= 6 * work_for(10, options)
}

test "40 operations are checked from each of 9,312 states" {
  set_time_limit(120s)
  report =
    reentry.check_skipping(MeteredCache {}, puts(40), [:size], allow_all, Options { setup: 8 })
  expect report.pairs().all(pair => pair.verdict() == :undecided) and report.tried() == 0
  expect report.setups == reentry.SetupCounts { made: 10_000, left_over: 371_792 }
  expect report.skipped_setups == 689 and Work.total() == 10_000 + 2 * 9312 * 40
}

type Few = Int where 0 <= it <= 12
type Length = Int where 0 <= it <= 8

test "an operation that never yields is run twice from each state, and leads to no other work" (
  operations: Few,
  attempts: Few,
  setup: Length,
  budget: u8,
  skips: Bool,
) {
  options = Options { setup, budget }
  report = if skips {
    reentry.check_skipping(MeteredCache {}, puts(operations), puts(attempts), allow_all, options)
  } else {
    reentry.check(MeteredCache {}, puts(operations), puts(attempts), allow_all, options)
  }

  // Only a cache that had eight different keys could yield, and this budget can't get there.
  made = report.setups?.made else 0
  states = 1 + made - (report.skipped_setups else 0)
  expect Work.total() <= made + 2 * states * operations
}

type ProbeOp = arm | peek

type Mishap = panics | waits | is_refused | is_deferred | answers_nan | shows_nan | spoils_a_peek

type Probe { mishap: Mishap, yields: Bool = false, is_armed: Bool = false }

Probe is Component {
  fn run(edit self, operation: ProbeOp, yield: fn(edit Probe, Text)) -> Reply<F64> {
    if operation == :peek {
      return :done(if @is_armed { 0.0 / 0.0 } else { 0.0 })
    }

    if @yields { yield(edit self, "arming") }
    @is_armed = true
    match @mishap {
      :panics => panic("the probe broke")
      :waits => :done(if tasks.sleep(1h) is :woke { 0.0 } else { 1.0 })
      :is_refused => :refused
      :is_deferred => :deferred
      :answers_nan => :done(0.0 / 0.0)
      :shows_nan | :spoils_a_peek => :done(0.0)
    }
  }

  fn observe(self) -> F64 {
    if @is_armed and @mishap == :shows_nan { 0.0 / 0.0 } else { 0.0 }
  }
}

fn fault_alone(probe: Probe) -> Fault? {
  _ = reentry.check(probe, [:arm], [:peek], allow_all) catch FailsAlone(alone) {
    return alone.fault
  }

  none
}

test "it still fails the check if it goes wrong itself, but not for a NaN in a later call" {
  (mishap, yields) = (each(Mishap.all), each(false, true))
  if mishap == :panics { sim.allow_panics(1) }
  fault: Fault? = match mishap {
    :panics => :stopped(:panicked)
    :waits => :stopped(:out_of_time)
    :is_refused | :is_deferred => :not_allowed
    :answers_nan | :shows_nan => :not_repeatable
    :spoils_a_peek => if yields { :not_repeatable } else { none }
  }

  expect fault_alone(Probe { mishap, yields }) == fault
}
