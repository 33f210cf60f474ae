// Which call is blamed in a run that already fails. One that's refused or deferred still has to be
// treated properly there, but a NaN or running out of time is no reason to blame it.

import reentry { Component, FailsAlone, Fault, Options, Reply, Report, Treatment }
import sim
import tasks
import ./helpers { verdicts }

type DoorOp = open | peek | lock

// What's wrong with a peek inside open.
type PeekFlaw = sees_too_much | is_let_in | panics | spins | keeps_yielding

// What's wrong with a lock once a peek has begun. Before that, it's treated properly.
type LockFlaw =
  | sound
  | adds_at_once
  | adds_later
  | runs
  | is_refused
  | is_deferred
  | hangs
  | is_lost
  | is_early
  | repeats
  | jams

// `open` adds 1 on each side of a yield, `peek` yields and answers whether the count is odd, and
// `lock` adds 10.
type Door {
  peek_flaw: PeekFlaw,
  lock_flaw: LockFlaw,
  treatment: Treatment,
  count: Int = 0,
  is_opening: Bool = false,
  locks_due: Int = 0,
  has_peeked: Bool = false,
  is_jammed: Bool = false,
}

Door is Component {
  fn run(edit self, operation: DoorOp, yield: fn(edit Door, Text)) -> Reply<Bool> {
    match operation {
      :open => {
        @count += 1
        @is_opening = true
        yield(edit self, "opening")
        @is_opening = false
        @count += 1
        @drain()
        :done(false)
      }
      :peek => :done(@peek(yield))
      :lock => @lock()
    }
  }

  fn observe(self) -> Int { @count }
}

fn Door.peek(edit self, yield: fn(edit Door, Text)) -> Bool {
  @has_peeked = true
  yield(edit self, "peeking")
  if @lock_flaw == :is_early { @drain() }
  if @is_opening and @peek_flaw == :panics { panic("the door is half open") }
  while @is_opening and @peek_flaw == :spins { @is_jammed = not @is_jammed }
  while @is_opening and @peek_flaw == :keeps_yielding { yield(edit self, "waiting") }
  @count % 2 == 1
}

fn Door.lock(edit self) -> Reply<Bool> {
  flaw: LockFlaw = if @is_opening and @has_peeked { @lock_flaw } else { :sound }
  if flaw == :is_refused or (@is_jammed and not @is_opening) { return :refused }
  if flaw == :is_deferred { return :deferred }
  while flaw == :hangs { @is_jammed = not @is_jammed }
  if not @is_opening or @treatment == :allow or flaw == :runs {
    @count += 10
    return :done(false)
  }

  if flaw == :jams { @is_jammed = true }
  if flaw == :adds_at_once { @count += 100 }
  if flaw is :adds_later | :repeats { @locks_due += 1 }
  if @treatment == :refuse { return :refused }
  if flaw != :is_lost { @locks_due += 1 }
  :deferred
}

fn Door.drain(edit self) { @count += 10 * replace(edit @locks_due, 0) }

fn door_policy(running: DoorOp, _callback: Text, attempt: DoorOp, door: Door) -> Treatment {
  if running != :open { return :allow }
  if attempt == :lock { return door.treatment }
  if door.peek_flaw == :is_let_in { :refuse } else { :allow }
}

// Returns the fault that lock is blamed for.
fn lock_fault(peek_flaw: PeekFlaw, treatment: Treatment, lock_flaw: LockFlaw) -> Fault? {
  sim.allow_panics(1000)
  door = Door { peek_flaw, lock_flaw, treatment }
  options = Options { max_yields: 2, max_time: 20ms }
  report = reentry.check(door, [:open], [:peek, :lock], door_policy(_, _, _, door), options)
  expect report.pair(:open, :peek)?.verdict() == :unsafe

  failure = try report.pair(:open, :lock)?.failure
  expect failure.calls.map(call => (Int(call.depth), call.operation)) == [(1, :peek), (2, :lock)]

  // Each of these faults shows within a few events, however long the run goes on.
  if peek_flaw == :keeps_yielding {
    expect failure.trace.size <= 7 and failure.expected.size <= 7
  }

  failure.fault
}

test "a call that's treated properly isn't blamed for the failing call that it's inside" {
  expect lock_fault(each(PeekFlaw.all), each(Treatment.all), :sound) is none
}

test "a refused call that changes the state is reported, however the run already fails" {
  expect lock_fault(each(PeekFlaw.all), :refuse, :adds_at_once) == :bad_refusal
}

test "a deferred call that changes the state at once is reported, however the run already fails" {
  expect lock_fault(each(PeekFlaw.all), :defer, :adds_at_once) == :bad_deferral
}

test "an effect that's late, hidden, lost or repeated is reported in a failing run that finishes" {
  peek_flaw = each(PeekFlaw.sees_too_much, :is_let_in)
  expect lock_fault(peek_flaw, :refuse, :adds_later) == :bad_refusal
  expect lock_fault(peek_flaw, :refuse, :jams) == :bad_refusal
  expect lock_fault(peek_flaw, :defer, :is_lost) == :bad_deferral
  expect lock_fault(peek_flaw, :defer, :repeats) == :bad_deferral
}

test "a deferred call that doesn't wait for the outer operation is reported in a failing run" {
  peek_flaw = each(PeekFlaw.sees_too_much, :is_let_in, :keeps_yielding)
  expect lock_fault(peek_flaw, :defer, :is_early) == :bad_deferral
}

test "the wrong treatment is reported in a failing run that has kept the policy so far" {
  peek_flaw = each(PeekFlaw.sees_too_much, :panics, :spins, :keeps_yielding)
  expect lock_fault(peek_flaw, :refuse, :runs) == :not_refused
  expect lock_fault(peek_flaw, :defer, :runs) == :not_deferred
  expect lock_fault(peek_flaw, :defer, :is_refused) == :not_deferred
  expect lock_fault(peek_flaw, :refuse, :hangs) == :not_refused
  expect lock_fault(peek_flaw, :allow, :is_refused) == :not_allowed
  expect lock_fault(peek_flaw, :allow, :is_deferred) == :not_allowed
}

test "inside a call that should have been refused, a call is only held to its own reply" {
  expect lock_fault(:is_let_in, :refuse, :runs) is none
  expect lock_fault(:is_let_in, :defer, :is_refused) is none
}

type LinkOp = send | close | configure

type Link { is_open: Bool = false, is_sending: Bool = false, noise: u64 = 1 }

Link is Component {
  fn run(edit self, operation: LinkOp, yield: fn(edit Link, Text)) -> Reply<Int> {
    match operation {
      :send => {
        (@is_open, @is_sending) = (true, true)
        yield(edit self, "sending")
        while not @is_open {
          // This takes a few milliseconds.
          for _ in 0..1_000_000 { @noise = @noise *% 31 +% 7 }
          yield(edit self, "retrying")
        }

        @is_sending = false
      }
      :close => @is_open = false
      :configure => if @is_sending { return :refused }
    }

    :done(0)
  }

  fn observe(self) -> Bool { @is_open }
}

fn link_policy(_running: LinkOp, _callback: Text, attempt: LinkOp) -> Treatment {
  if attempt == :configure { :refuse } else { :allow }
}

test "a refused call isn't blamed when another makes the operation run out of time" {
  sim.allow_panics(1000)
  set_time_limit(120s)
  options = Options { max_time: 100ms }
  report = reentry.check(Link {}, [:send], [:close, :configure], link_policy, options)
  expect verdicts(report) == [:unsafe, :safe]
  expect_attempts_are_marked(report)
}

type FeedOp = publish | drain | close

type Feed { items: List<Int> = [1], is_publishing: Bool = false }

Feed is Component {
  fn run(edit self, operation: FeedOp, yield: fn(edit Feed, Text)) -> Reply<F64> {
    match operation {
      :publish => {
        @is_publishing = true
        yield(edit self, "publishing")
        _ = @items.first() else panic("the feed is empty")
        @is_publishing = false
      }
      :drain => {
        @items.clear()
        if @is_publishing { return :done(0.0 / 0.0) }
      }
      :close => if @is_publishing { return :refused }
    }

    :done(0.0)
  }

  fn observe(self) -> Int { 0 }
}

fn feed_policy(_running: FeedOp, _callback: Text, attempt: FeedOp) -> Treatment {
  if attempt == :close { :refuse } else { :allow }
}

test "a refused call isn't blamed when another answers NaN and makes the operation panic" {
  sim.allow_panics(99)
  report = reentry.check(Feed {}, [:publish], [:drain, :close], feed_policy)
  expect report.pair(:publish, :drain)?.failure?.fault == :stopped(:panicked)
  expect report.pair(:publish, :close)?.verdict() == :safe
  expect_attempts_are_marked(report)
}

// Every failure's last nested call is its pair's attempt, and is the call that its trace marks.
fn expect_attempts_are_marked<C: Component>(report: Report<C>) {
  failing = report.pairs().filter(pair => pair.failure is not none)
  for pair in failing { expect pair.failure?.calls.last()?.operation == pair.attempt }
  text = "{report}"
  expect text.lines()
      .filter_map(line => line.strip_suffix("  <- this call"))
      .map(line => copy line.trim())
    == failing.map(pair => "{pair.attempt}")
}

type MillOp = grind | spoil | tweak

// Where a NaN shows once the mill has been spoiled.
type NanPlace = spoils_answer | callback | view | grinds_answer | later_answer

// What a spoiled grind does after its first yield.
type Ending =
  | returns
  | panics
  // It takes nearly all of its time, and then panics.
  | dawdles
  // These retry until time is up. They differ in what they do then.
  | retries
  | retries_and_says_so
  | retries_and_panics
  | retries_quietly_and_says_so

// What's wrong with a tweak once the mill has been spoiled.
type TweakFlaw = shows_at_once | shows_later | is_let_in

// A spoil during a grind is allowed, and always makes the run fail. A tweak adds 10, and is held
// back during a grind, which takes it `delay`.
type Mill {
  treatment: Treatment,
  ending: Ending,
  nan_place: NanPlace?,
  delay: Duration = 0ms,
  flaw: TweakFlaw? = none,
  total: Int = 0,
  tries: Int = 0,
  due: Int = 0,
  hidden: Int = 0,
  is_grinding: Bool = false,
  is_spoiled: Bool = false,
}

Mill is Component {
  fn run(edit self, operation: MillOp, yield: fn(edit Mill, F64)) -> Reply<F64> {
    match operation {
      :grind => :done(@grind(yield))
      :spoil if @is_grinding => {
        @is_spoiled = true
        :done(1.0 + @nan_at(:spoils_answer))
      }
      :spoil => :done(@nan_at(:later_answer))
      :tweak => @tweak()
    }
  }

  fn observe(self) -> (F64, Int, Int) { (@nan_at(:view), @total, @tries) }
}

fn Mill.nan_at(self, place: NanPlace) -> F64 {
  if @is_spoiled and @nan_place == place { 0.0 / 0.0 } else { 0.0 }
}

fn Mill.grind(edit self, yield: fn(edit Mill, F64)) -> F64 {
  was_spoiled = @is_spoiled
  @is_grinding = true
  yield(edit self, 0.0)
  @total += replace(edit @hidden, 0)
  yield(edit self, @nan_at(:callback))
  if @is_spoiled and not was_spoiled { @go_wrong(yield) }
  @is_grinding = false
  @total += replace(edit @due, 0)
  @nan_at(:grinds_answer)
}

fn Mill.go_wrong(edit self, yield: fn(edit Mill, F64)) {
  if @ending == :returns { return }
  if @ending == :dawdles and tasks.sleep(90ms) is :woke { yield(edit self, 1.0) }
  if @ending is :panics | :dawdles { panic("the mill is spoiled") }
  while tasks.sleep(30ms) is :woke {
    @tries += 1
    if @ending != :retries_quietly_and_says_so { yield(edit self, 1.0) }
  }

  if @ending == :retries_and_panics { panic("the mill timed out") }
  if @ending != :retries { yield(edit self, 2.0) }
}

fn Mill.tweak(edit self) -> Reply<F64> {
  flaw = if @is_spoiled { @flaw } else { none }
  if not @is_grinding or flaw == :is_let_in {
    @total += 10
    return :done(0.0)
  }

  // allow(failure-dropped): the reply is the same however the wait ends.
  _ = tasks.sleep(@delay)
  if flaw == :shows_at_once { @total += 1 }
  if flaw == :shows_later { @hidden += 1 }
  if @treatment == :refuse { return :refused }
  @due += 10
  :deferred
}

fn mill_policy(_running: MillOp, _callback: F64, attempt: MillOp, held: Treatment) -> Treatment {
  if attempt == :tweak { held } else { :allow }
}

// Returns the fault that a tweak is blamed for.
fn tweak_fault(mill: Mill) -> Fault? {
  sim.allow_panics(1000)
  policy = mill_policy(_, _, _, mill.treatment)
  report = reentry.check(mill, [:grind], [:spoil, :tweak], policy, Options { max_time: 100ms })
  expect report.pair(:grind, :spoil)?.verdict() == :unsafe
  expect_attempts_are_marked(report)
  report.pair(:grind, :tweak)?.failure?.fault
}

fn each_mill() -> Mill {
  nan_place = each(NanPlace.all.map(place => some(place)) + [none])
  Mill { treatment: each(Treatment.refuse, :defer), ending: each(Ending.all), nan_place }
}

test "a sound call is safe wherever a NaN shows, however the run ends and however long it takes" {
  expect tweak_fault(Mill { ..each_mill(), delay: each(0ms, 15ms, 40ms) }) is none
}

test "a mistreated call is still reported, beside any NaN and however the run ends" {
  mill = Mill { ..each_mill(), flaw: each(TweakFlaw.all), delay: each(0ms, 15ms) }
  fault: Fault = match (mill.flaw, mill.treatment) {
    (some(:is_let_in), :refuse) => :not_refused
    (some(:is_let_in), _) => :not_deferred
    (_, :refuse) => :bad_refusal
    else => :bad_deferral
  }

  expect tweak_fault(mill) == fault
}

// It counts every call, in any run, which a real component can't. That stands for a busy machine.
port Turns {
  next() -> Int
}

shared type TurnCounter { count: Int = 0 }

TurnCounter is Turns {
  fn next(edit self) -> Int {
    @count += 1
    @count
  }
}

// How a run may differ from the one that it was meant to extend.
type Hiccup = runs_out_of_time | panics | skips_a_yield

// It's sound, but for a hiccup at one of its steps.
type Pump { hiccup: Hiccup, turn: Int, is_busy: Bool = false }

Pump is Component {
  fn run(edit self, operation: MillOp, yield: fn(edit Pump, F64)) -> Reply<Int> {
    if @is_busy {
      return if operation == :tweak { :refused } else { :done(0) }
    }

    if operation != :grind { return :done(0) }
    @is_busy = true
    for _ in 0..2 {
      if Turns.next() != @turn {
        yield(edit self, 0.0)
      } else if @hiccup == :panics {
        panic("the pump had a hiccup")
      } else if @hiccup == :runs_out_of_time and tasks.sleep(1h) is not :woke {
        break
      }
    }

    @is_busy = false
    :done(0)
  }

  fn observe(self) -> Int { 0 }
}

test "a failure shows its own attempt, even if its run never got that far"
    with Turns = TurnCounter {} {
  pump = Pump { hiccup: each(Hiccup.all), turn: each(1..200) }
  if pump.hiccup == :panics { sim.allow_panics(1) }
  report = reentry.check(
    pump,
    [:grind],
    [:spoil, :tweak],
    mill_policy(_, _, _, :refuse),
  ) catch FailsAlone(_) {
    return
  }

  expect_attempts_are_marked(report)
}
