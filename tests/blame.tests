// A call that's refused or deferred has to be treated properly even in a run that already fails.

import reentry { Component, Fault, Options, Reply, Treatment }
import sim

type Op = open | peek | lock

// What's wrong with a peek inside open.
type PeekFlaw = sees_too_much | is_let_in | panics | spins | keeps_yielding

// What's wrong with a lock once a peek has begun. Before that, it's treated properly.
type LockFlaw =
  | sound
  | adds_at_once
  | adds_later
  | runs
  | is_refused
  | is_deferred
  | hangs
  | is_lost
  | is_early
  | repeats
  | jams

// `open` adds 1 on each side of a yield, `peek` yields and answers whether the count is odd, and
// `lock` adds 10.
type Door {
  peek_flaw: PeekFlaw,
  lock_flaw: LockFlaw,
  treatment: Treatment,
  count: Int = 0,
  is_opening: Bool = false,
  locks_due: Int = 0,
  has_peeked: Bool = false,
  is_jammed: Bool = false,
}

Door is Component {
  fn run(edit self, operation: Op, yield: fn(edit Door, Text)) -> Reply<Bool> {
    match operation {
      :open => {
        @count += 1
        @is_opening = true
        yield(edit self, "opening")
        @is_opening = false
        @count += 1
        @drain()
        :done(false)
      }
      :peek => :done(@peek(yield))
      :lock => @lock()
    }
  }

  fn observe(self) -> Int { @count }
}

fn Door.peek(edit self, yield: fn(edit Door, Text)) -> Bool {
  @has_peeked = true
  yield(edit self, "peeking")
  if @lock_flaw == :is_early { @drain() }
  if @is_opening and @peek_flaw == :panics { panic("the door is half open") }
  while @is_opening and @peek_flaw == :spins { @is_jammed = not @is_jammed }
  while @is_opening and @peek_flaw == :keeps_yielding { yield(edit self, "waiting") }
  @count % 2 == 1
}

fn Door.lock(edit self) -> Reply<Bool> {
  flaw: LockFlaw = if @is_opening and @has_peeked { @lock_flaw } else { :sound }
  if flaw == :is_refused or (@is_jammed and not @is_opening) { return :refused }
  if flaw == :is_deferred { return :deferred }
  while flaw == :hangs { @is_jammed = not @is_jammed }
  if not @is_opening or @treatment == :allow or flaw == :runs {
    @count += 10
    return :done(false)
  }

  if flaw == :jams { @is_jammed = true }
  if flaw == :adds_at_once { @count += 100 }
  if flaw is :adds_later | :repeats { @locks_due += 1 }
  if @treatment == :refuse { return :refused }
  if flaw != :is_lost { @locks_due += 1 }
  :deferred
}

fn Door.drain(edit self) { @count += 10 * replace(edit @locks_due, 0) }

fn policy(running: Op, _callback: Text, attempt: Op, door: Door) -> Treatment {
  if running != :open { return :allow }
  if attempt == :lock { return door.treatment }
  if door.peek_flaw == :is_let_in { :refuse } else { :allow }
}

// Returns the fault that lock is blamed for.
fn lock_fault(peek_flaw: PeekFlaw, treatment: Treatment, lock_flaw: LockFlaw) -> Fault? {
  sim.allow_panics(1000)
  door = Door { peek_flaw, lock_flaw, treatment }
  options = Options { max_yields: 2, max_time: 20ms }
  report = reentry.check(door, [:open], [:peek, :lock], policy(_, _, _, door), options)
  expect report.pair(:open, :peek)?.verdict() == :unsafe

  failure = try report.pair(:open, :lock)?.failure
  expect failure.calls.map(call => (Int(call.depth), call.operation)) == [(1, :peek), (2, :lock)]

  // Each of these faults shows within a few events, however long the run goes on.
  if peek_flaw == :keeps_yielding {
    expect failure.trace.size <= 7 and failure.expected.size <= 7
  }

  failure.fault
}

test "a call that's treated properly isn't blamed for the failing call that it's inside" {
  expect lock_fault(each(PeekFlaw.all), each(Treatment.all), :sound) is none
}

test "a refused call that changes the state is reported, however the run already fails" {
  expect lock_fault(each(PeekFlaw.all), :refuse, :adds_at_once) == :bad_refusal
}

test "a deferred call that changes the state at once is reported, however the run already fails" {
  expect lock_fault(each(PeekFlaw.all), :defer, :adds_at_once) == :bad_deferral
}

test "an effect that's late, hidden, lost or repeated is reported in a failing run that finishes" {
  peek_flaw = each(PeekFlaw.sees_too_much, :is_let_in)
  expect lock_fault(peek_flaw, :refuse, :adds_later) == :bad_refusal
  expect lock_fault(peek_flaw, :refuse, :jams) == :bad_refusal
  expect lock_fault(peek_flaw, :defer, :is_lost) == :bad_deferral
  expect lock_fault(peek_flaw, :defer, :repeats) == :bad_deferral
}

test "a deferred call that doesn't wait for the outer operation is reported in a failing run" {
  peek_flaw = each(PeekFlaw.sees_too_much, :is_let_in, :keeps_yielding)
  expect lock_fault(peek_flaw, :defer, :is_early) == :bad_deferral
}

test "the wrong treatment is reported in a failing run that has kept the policy so far" {
  peek_flaw = each(PeekFlaw.sees_too_much, :panics, :spins, :keeps_yielding)
  expect lock_fault(peek_flaw, :refuse, :runs) == :not_refused
  expect lock_fault(peek_flaw, :defer, :runs) == :not_deferred
  expect lock_fault(peek_flaw, :defer, :is_refused) == :not_deferred
  expect lock_fault(peek_flaw, :refuse, :hangs) == :not_refused
  expect lock_fault(peek_flaw, :allow, :is_refused) == :not_allowed
  expect lock_fault(peek_flaw, :allow, :is_deferred) == :not_allowed
}

test "inside a call that should have been refused, a call is only held to its own reply" {
  expect lock_fault(:is_let_in, :refuse, :runs) is none
  expect lock_fault(:is_let_in, :defer, :is_refused) is none
}
