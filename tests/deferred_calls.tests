// How deferred calls are carried out. What one answers then doesn't count, since its caller only
// got `:deferred`. A call that it defers joins the end of the same queue, and none may be early.

import reentry { Component, LeftOver, Options, Reply, Treatment }
import ./helpers { defer_all, verdicts }

type MeterOp = add(Int) | reset | flush

type Meter { total: Int = 5, is_flushing: Bool = false, pending: List<Int> = [] }

Meter is Component {
  fn run(edit self, operation: MeterOp, yield: fn(edit Meter, Text)) -> Reply<Int> {
    match operation {
      :add(amount) if @is_flushing => {
        @pending.push(amount)
        return :deferred
      }
      :add(amount) => return :done(@add(amount, yield))
      :reset => @total = 0
      :flush => {
        @is_flushing = true
        yield(edit self, "flushing")
        @is_flushing = false
        for amount in replace(edit @pending, []) { _ = @add(amount, yield) }
      }
    }

    :done(0)
  }

  fn observe(self) -> Int { @total }
}

fn Meter.add(edit self, amount: Int, yield: fn(edit Meter, Text)) -> Int {
  @total += amount
  yield(edit self, "added")
  @total
}

fn meter_policy(running: MeterOp, _callback: Text, attempt: MeterOp) -> Treatment {
  if running == :flush and attempt is :add(_) { :defer } else { :allow }
}

test "a deferred call may answer what no ordinary call would" {
  report = reentry.check(Meter {}, [:flush], [:add(1), :reset], meter_policy)
  expect verdicts(report) == [:safe, :safe]
  expect report.tried() == 8 and report.left_over == LeftOver { over_calls: 22 }
}

test "the same answer counts when a caller gets it" {
  report = reentry.check(Meter {}, [:add(1)], [:reset], meter_policy)
  found = report.pairs()[0].failure else panic("the pair isn't unsafe")
  expect found.fault == :no_ordering and found.trace.last() == :returned(:done(0), 0)
}

type RunnerOp = a | b | c

// With `has_own_queues`, each call carries out the ones that it deferred before it returns.
type Runner {
  has_own_queues: Bool,
  ran: List<RunnerOp> = [],
  is_busy: Bool = false,
  queue: List<RunnerOp> = [],
}

Runner is Component {
  fn run(edit self, operation: RunnerOp, yield: fn(edit Runner, Int)) -> Reply<Int> {
    @queue.push(operation)
    if @is_busy { return :deferred }
    while not @queue.is_empty() {
      next = @queue.remove(0)
      waiting = replace(edit @queue, [])
      @ran.push(next)
      @is_busy = true
      yield(edit self, 0)
      @is_busy = false
      @queue = if @has_own_queues { @queue + waiting } else { waiting + @queue }
    }

    :done(0)
  }

  fn observe(self) -> List<RunnerOp> { @ran }
}

test "a call that a deferred call defers goes after those that were already waiting" {
  has_own_queues = each(false, true)
  report = reentry.check(Runner { has_own_queues }, [:a], [:b, :c], defer_all, Options { calls: 3 })
  expect report.is_safe() == not has_own_queues
  if report.pair(:a, :c)?.failure is some(found) {
    expect found.calls.size == 3
    expect found.trace.last() == :returned(:done(0), [:a, :b, :c, :b])
    expect found.expected.last() == :returned(:done(0), [:a, :b, :b, :c])
  }
}

type RegisterOp = work | set(Int) | get

// A `set` during `work` takes effect at once, in a field that isn't observed.
type Register { hidden: Int = 0, is_working: Bool = false }

Register is Component {
  fn run(edit self, operation: RegisterOp, yield: fn(edit Register, Int)) -> Reply<Int> {
    match operation {
      :work => {
        @is_working = true
        yield(edit self, 0)
        @is_working = false
      }
      :set(value) => {
        @hidden = value
        if @is_working { return :deferred }
      }
      :get => return :done(@hidden)
    }

    :done(0)
  }

  fn observe(self) -> Int { 0 }
}

fn register_policy(_running: RegisterOp, _callback: Int, attempt: RegisterOp) -> Treatment {
  if attempt is :set(_) { :defer } else { :allow }
}

test "if a deferred call is early but out of sight, the call that reveals it is the unsafe one" {
  report = reentry.check(Register {}, [:work], [:set(1), :get], register_policy)
  expect verdicts(report) == [:safe, :unsafe] and not report.is_safe()
  expect report.tried() == 6 and report.left_over == LeftOver { over_calls: 8 }

  found = report.pair(:work, :get)?.failure else panic("the pair isn't unsafe")
  expect found.fault == :bad_deferral
  expect found.calls.map(call => call.operation) == [:set(1), :get]
  expect found.trace[4..6] == [:called(:get), :returned(:done(1), 0)]
  expect found.expected[4..6] == [:called(:get), :returned(:done(0), 0)]
}
