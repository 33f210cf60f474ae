// Holding a call back may leave something behind that no ordinary call shows, and that does its
// harm the next time a call is held back.

import reentry { Component, Failure, Reply, Treatment }

type Op = notify | add

type Leftover =
  | nothing
  // The deferred calls stay in their queue, which is only read when another has joined it.
  | its_queue
  // The next nested call is let in, gets the other treatment, or adds 100.
  | an_open_guard
  | the_other_treatment
  | a_debt

// `notify` yields 0 and then 1, and holds a call back during just one of those.
type Tally {
  treatment: Treatment,
  leaves: Leftover,
  guarded_listener: Int = 0,
  total: Int = 0,
  is_guarded: Bool = false,
  is_dirty: Bool = false,
  queued: Int = 0,
  left: Leftover = :nothing,
}

Tally is Component {
  fn run(edit self, operation: Op, yield: fn(edit Tally, Int)) -> Reply<Int> {
    if operation == :add { return @add() }
    for listener in 0..2 {
      @is_guarded = listener == @guarded_listener
      yield(edit self, listener)
    }

    @is_guarded = false
    if replace(edit @is_dirty, false) {
      @total += @queued
      @left = @leaves
      if @left != :its_queue { @queued = 0 }
    }

    :done(0)
  }

  fn observe(self) -> Int { @total }
}

fn Tally.add(edit self) -> Reply<Int> {
  if not @is_guarded or @left == :an_open_guard {
    @total += 1
    return :done(0)
  }

  @is_dirty = true
  if @left == :a_debt { @total += 100 }
  if (@treatment == :refuse) != (@left == :the_other_treatment) { return :refused }
  @queued += 1
  :deferred
}

fn policy(_running: Op, listener: Int, _attempt: Op, tally: Tally) -> Treatment {
  if listener == tally.guarded_listener { tally.treatment } else { :allow }
}

fn failure(tally: Tally) -> Failure<Tally>? {
  reentry.check(tally, [:notify], [:add], policy(_, _, _, tally)).pairs()[0].failure
}

test "a deferred call that's made again along with the next one is reported" {
  found = failure(Tally { treatment: :defer, leaves: :its_queue }) else panic("the pair is safe")
  expect found.fault == :bad_deferral
  expect found.trace.last() == :returned(:done(0), 3)
  expect found.expected.last() == :returned(:done(0), 2)
}

test "a refusal or a deferral is safe only if it leaves nothing for the next nested call" {
  (treatment, leaves) = (each(Treatment.defer, :refuse), each(Leftover.all))
  found = failure(Tally { treatment, leaves, guarded_listener: each(0, 1) })
  if leaves == :nothing or (leaves == :its_queue and treatment == :refuse) {
    expect found is none
  } else {
    expect found?.fault == if treatment == :defer { :bad_deferral } else { :bad_refusal }
    expect found?.calls.size == 1
  }
}
