// An injection with a refused or deferred call is made a second time, however many calls it has.

import reentry { Component, Failure, Options, Reply, Treatment }
import sim

type Op = notify | peek | add(Int) | clear

table policy(running: Op, listener: Int, attempt: Op) -> Treatment {
  _ | _ | :peek   => :allow
  _ | _ | :add(_) => :defer
  _ | _ | _       => :refuse
}

// It keeps its first pending call in a slot, and later ones in a list that it never empties.
type Counter {
  total: Int = 0,
  is_notifying: Bool = false,
  slot: Int? = none,
  overflow: List<Int> = [],
}

Counter is Component {
  fn run(edit self, operation: Op, yield: fn(edit Counter, Int)) -> Reply<Int> {
    if operation is :add(amount) { return @add(amount) }
    size_before = @overflow.size
    @is_notifying = true
    yield(edit self, 0)
    @is_notifying = false
    @total += @slot.take() else 0
    if @overflow.size > size_before { @total += @overflow.sum() }
    :done(0)
  }

  fn observe(self) -> Int { @total }
}

fn Counter.add(edit self, amount: Int) -> Reply<Int> {
  if not @is_notifying {
    @total += amount
    return :done(0)
  }

  if @slot is none { @slot = amount } else { @overflow.push(amount) }
  :deferred
}

test "a second deferred call that takes effect again in the repeat is reported" {
  report = reentry.check(Counter {}, [:notify], [:add(1)], policy)
  found = report.pairs()[0].failure else panic("the pair isn't unsafe")
  expect found.fault == :bad_deferral and found.calls.size == 2
  expect found.trace[6] == :returned(:done(0), 2)
  expect found.trace.last() == :returned(:done(0), 5)
  expect found.expected.last() == :returned(:done(0), 4)
}

// It keeps the policy, unless two notifies in a row get the same calls, and those are one of its
// `triggers`. Then it adds 1 too many, or panics in the last call if that `is_fatal`. So only a
// faithful repeat of that injection shows the fault.
type Trap {
  triggers: List<List<Op>>,
  is_fatal: Bool = false,
  // How often a peek yields until the first notify has ended, and how often after that.
  peek_yields: (Int, Int) = (0, 0),
  has_notified: Bool = false,
  total: Int = 0,
  is_notifying: Bool = false,
  heard: List<Op> = [],
  heard_before: List<Op> = [],
}

Trap is Component {
  fn run(edit self, operation: Op, yield: fn(edit Trap, Int)) -> Reply<Int> {
    if @is_notifying { @heard.push(operation) }
    if @is_fatal and @is_sprung() { panic("the trap is sprung") }
    match operation {
      :peek => @peek(yield)
      :add(_) if @is_notifying => return :deferred
      _ if @is_notifying => return :refused
      :add(amount) => @total += amount
      :clear => @total = 0
      :notify => @notify(yield)
    }

    :done(0)
  }

  fn observe(self) -> Int { @total }
}

fn Trap.peek(edit self, yield: fn(edit Trap, Int)) {
  for _ in 0..if @has_notified { @peek_yields.1 } else { @peek_yields.0 } { yield(edit self, 1) }
}

fn Trap.notify(edit self, yield: fn(edit Trap, Int)) {
  @heard_before = replace(edit @heard, [])
  @is_notifying = true
  yield(edit self, 0)
  (@is_notifying, @has_notified) = (false, true)
  @total += @heard.sum(call => if call is :add(amount) { amount } else { 0 })
  if @is_sprung() { @total += 1 }
}

fn Trap.is_sprung(self) -> Bool { @heard == @heard_before and @triggers.has(@heard) }

// Returns the failure of the pair whose attempt is the last of `calls`.
fn failure(trap: Trap, calls: [Op]) -> Failure<Trap>? {
  report = reentry.check(trap, [:notify], calls, policy, Options { depth: 1, calls: calls.size })
  report.pair(:notify, calls[calls.size - 1])?.failure
}

fn expect_reported(trap: Trap, calls: [Op]) {
  found = failure(trap, calls) else panic("the pair isn't unsafe")
  expect found.calls.map(call => call.operation) == calls

  is_refusal = calls.last_where(call => call != :peek) == :clear
  expect found.fault == if is_refusal { :bad_refusal } else { :bad_deferral }
}

fn each_attempt() -> Op { each(Op.peek, :add(1), :clear) }

test "an injection is repeated just when one of its calls is refused or deferred, whichever it is" {
  calls = List.filled_by(each(1..=4), _ => each_attempt())
  trap = Trap { triggers: [calls], peek_yields: (each(0..=2), each(0..=2)) }
  if calls.all(call => call == :peek) {
    expect failure(trap, calls) is none
  } else {
    expect_reported(trap, calls)
  }
}

test "a long injection is repeated too" {
  calls = List.filled(each(5, 9, 17, 100), each(Op.add(1), :clear))
  expect_reported(Trap { triggers: [calls] }, calls)
}

test "an injection is repeated even if it fails without its last call" {
  calls = each<List<Op>>([:add(1), :clear], [:clear, :add(1)])
  expect_reported(Trap { triggers: [[calls[0]], calls] }, calls)
}

test "a deferred call is repeated, though the call before it only yields the first time" {
  calls: List<Op> = [:peek, :add(1)]
  expect_reported(Trap { triggers: [calls], peek_yields: (1, 0) }, calls)
}

test "a repeated call stays at depth 1, though the call before it only yields the second time" {
  calls: List<Op> = [:peek, :add(1)]
  found = failure(Trap { triggers: [calls], peek_yields: (0, 1) }, calls)
    else panic("the pair isn't unsafe")
  expect found.trace[9..13]
    == [:called(:peek), :yielded(1, 1), :returned(:done(0), 1), :called(:add(1))]
}

test "a call whose callback doesn't come in the repeat is made after the call that it was inside" {
  trap = Trap { triggers: [[:peek, :add(1)]], peek_yields: (1, 0) }
  report = reentry.check(trap, [:notify], [:peek, :add(1)], policy)
  found = report.pair(:notify, :add(1))?.failure else panic("the pair isn't unsafe")
  expect found.calls.map(call => (Int(call.depth), call.operation)) == [(1, :peek), (2, :add(1))]
  expect found.trace[10..13] == [:called(:peek), :returned(:done(0), 1), :called(:add(1))]
}

test "a repeat that's stopped shows the call that it was in, though that came at another event" {
  sim.allow_panics(1)
  calls: List<Op> = [:peek, :add(1)]
  trap = Trap { triggers: [calls], is_fatal: true, peek_yields: each((0, 1), (1, 0)) }
  expect failure(trap, calls)?.trace.last() == :called(:add(1))
}
