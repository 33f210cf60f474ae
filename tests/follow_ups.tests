// Components whose nested calls look right, and that only differ in the ordinary calls that they're
// compared with.

import reentry { Component, Failure, Options, Reply, Treatment }
import sim
import ./helpers { treat_all }

type Op = ring | press

type Flaw =
  // A press inside a ring does this to the next ring.
  | breaks_the_next
  | changes_the_next_tone
  // An ordinary press makes the next ring panic, and a nested one doesn't.
  | spares_the_next
  // A press panics until a ring has begun. That's no fault, since it can count as after the ring.
  | needs_a_ring_first
  // A press is deferred even when nothing is running, and never made.
  | defers_forever

type Bell { flaw: Flaw, has_rung: Bool = false, is_ringing: Bool = false, is_bent: Bool = false }

Bell is Component {
  fn run(edit self, operation: Op, yield: fn(edit Bell, Text)) -> Reply<Int> {
    if operation == :press { return @press() }
    if @is_bent and @flaw is :breaks_the_next | :spares_the_next { panic("the bell is bent") }
    (@has_rung, @is_ringing) = (true, true)
    yield(edit self, if @is_bent { "clank" } else { "ding" })
    @is_ringing = false
    :done(0)
  }

  fn observe(self) -> Int { 0 }
}

fn Bell.press(edit self) -> Reply<Int> {
  match @flaw {
    :breaks_the_next | :changes_the_next_tone => if @is_ringing { @is_bent = true }
    :spares_the_next => if not @is_ringing { @is_bent = true }
    :needs_a_ring_first => if not @has_rung { panic("the bell hasn't rung") }
    :defers_forever => return :deferred
  }

  :done(0)
}

fn failure(flaw: Flaw, treatment: Treatment = :allow) -> Failure<Bell>? {
  sim.allow_panics(9)
  policy = treat_all<Op, Text>(_, _, _, treatment)
  reentry.check(Bell { flaw }, [:ring], [:press], policy, Options { depth: 1 }).pairs()[0].failure
}

test "a later call that panics only after the injection is a fault" {
  found = failure(:breaks_the_next) else panic("the pair isn't unsafe")
  expect found.fault == :no_ordering
  expect found.trace[5..] == [:called(:ring)]
  expect found.expected[5..] == [:called(:ring), :yielded("ding", 0), :returned(:done(0), 0)]
}

test "a later call that panics only after the ordinary calls is a fault" {
  expect failure(:spares_the_next)?.fault == :no_ordering
}

test "a later call that differs only in a callback is a fault" {
  expect failure(:changes_the_next_tone)?.fault == :no_ordering
}

test "an ordering that panics doesn't rule out the others" {
  expect failure(:needs_a_ring_first) is none
}

test "a deferred call that would only be deferred again is a fault" {
  expect failure(:defers_forever, :defer)?.fault == :not_allowed
}
