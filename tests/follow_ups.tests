// A nested call may look right, and only differ in the ordinary calls that it's compared with. A
// later call can show the harm that it did, even if that later call never returns.

import reentry { Component, Failure, Options, Reply, Treatment }
import sim
import ./helpers { treat_all, verdicts }

type BellOp = ring | press

type BellFlaw =
  // A press inside a ring does this to the next ring.
  | breaks_the_next
  | changes_the_next_tone
  // An ordinary press makes the next ring panic, and a nested one doesn't.
  | spares_the_next
  // A press panics until a ring has begun. That's no fault, since it can count as after the ring.
  | needs_a_ring_first
  // A press is deferred even when nothing is running, and never made.
  | defers_forever

type Bell {
  flaw: BellFlaw,
  has_rung: Bool = false,
  is_ringing: Bool = false,
  is_bent: Bool = false,
}

Bell is Component {
  fn run(edit self, operation: BellOp, yield: fn(edit Bell, Text)) -> Reply<Int> {
    if operation == :press { return @press() }
    if @is_bent and @flaw is :breaks_the_next | :spares_the_next { panic("the bell is bent") }
    (@has_rung, @is_ringing) = (true, true)
    yield(edit self, if @is_bent { "clank" } else { "ding" })
    @is_ringing = false
    :done(0)
  }

  fn observe(self) -> Int { 0 }
}

fn Bell.press(edit self) -> Reply<Int> {
  match @flaw {
    :breaks_the_next | :changes_the_next_tone => if @is_ringing { @is_bent = true }
    :spares_the_next => if not @is_ringing { @is_bent = true }
    :needs_a_ring_first => if not @has_rung { panic("the bell hasn't rung") }
    :defers_forever => return :deferred
  }

  :done(0)
}

fn press_failure(flaw: BellFlaw, treatment: Treatment = :allow) -> Failure<Bell>? {
  sim.allow_panics(9)
  policy = treat_all<BellOp, Text>(_, _, _, treatment)
  reentry.check(Bell { flaw }, [:ring], [:press], policy, Options { depth: 1 }).pairs()[0].failure
}

test "a later call that panics only after the injection is a fault" {
  found = press_failure(:breaks_the_next) else panic("the pair isn't unsafe")
  expect found.fault == :no_ordering
  expect found.trace[5..] == [:called(:ring)]
  expect found.expected[5..] == [:called(:ring), :yielded("ding", 0), :returned(:done(0), 0)]
}

test "a later call that panics only after the ordinary calls is a fault" {
  expect press_failure(:spares_the_next)?.fault == :no_ordering
}

test "a later call that differs only in a callback is a fault" {
  expect press_failure(:changes_the_next_tone)?.fault == :no_ordering
}

test "an ordering that panics doesn't rule out the others" {
  expect press_failure(:needs_a_ring_first) is none
}

test "a deferred call that would only be deferred again is a fault" {
  expect press_failure(:defers_forever, :defer)?.fault == :not_allowed
}

type ShelfOp = work | poke | list
type Ending = returns | panics | keeps_yielding | spins

// What a call of `list` does: it yields each of these, and then comes to its ending.
type Listing { items: List<Int>, ending: Ending }

// A poke that arrives during work, however it's treated, swaps the usual listing for the other.
type Shelf {
  treatment: Treatment,
  usual: Listing,
  if_poked: Listing,
  is_working: Bool = false,
  is_poked: Bool = false,
}

Shelf is Component {
  fn run(edit self, operation: ShelfOp, yield: fn(edit Shelf, Int)) -> Reply<Int> {
    if @is_working {
      if operation == :poke { @is_poked = true }
      return match shelf_policy(:work, 0, operation, @treatment) {
        :allow => :done(0)
        :defer => :deferred
        :refuse => :refused
      }
    }

    match operation {
      :work => {
        @is_working = true
        yield(edit self, 0)
        @is_working = false
      }
      :poke => {}
      :list => @list(yield)
    }

    :done(0)
  }

  fn observe(self) -> Int { 0 }
}

fn Shelf.list(edit self, yield: fn(edit Shelf, Int)) {
  listing = if @is_poked { @if_poked } else { @usual }
  for item in listing.items { yield(edit self, item) }
  if listing.ending == :panics { panic("the listing broke off") }
  while listing.ending == :keeps_yielding { yield(edit self, -1) }
  while listing.ending == :spins { @is_working = not @is_working }
}

fn shelf_policy(
  _running: ShelfOp,
  _callback: Int,
  attempt: ShelfOp,
  treatment: Treatment,
) -> Treatment {
  if attempt == :poke { treatment } else { :refuse }
}

fn poke_failure(treatment: Treatment, usual: Listing, if_poked: Listing) -> Failure<Shelf>? {
  if usual.ending != :returns or if_poked.ending != :returns { sim.allow_panics(99) }
  shelf = Shelf { treatment, usual, if_poked }
  options = Options { depth: 1, max_yields: 9, max_time: 50ms }
  report = reentry.check(shelf, [:work], [:poke, :list], shelf_policy(_, _, _, treatment), options)
  report.pair(:work, :poke)?.failure
}

test "a refusal that changes a later call's callbacks is reported, though that call is stopped" {
  usual = Listing { items: [1, 2], ending: :keeps_yielding }
  found = poke_failure(:refuse, usual, Listing { ..usual, items: [1, 3] })
    else panic("the pair isn't unsafe")
  expect found.fault == :bad_refusal
  expect found.trace[5..] == [:called(:list), :yielded(1, 0), :yielded(3, 0)]
  expect found.expected[5..] == [:called(:list), :yielded(1, 0), :yielded(2, 0)]
}

test "a call is safe only if a later one has the same callbacks, however that one ends" {
  (treatment, ending) = (each(Treatment.all), each(Ending.all))
  usual = Listing { items: [1], ending }
  if_poked = Listing { items: each<List<Int>>([], [1], [2], [1, 2]), ending }

  // How far a call gets before its time is up varies, so only what both reached can count.
  is_alike = if ending == :spins { if_poked.items != [2] } else { if_poked.items == [1] }
  expect (poke_failure(treatment, usual, if_poked) is none) == is_alike
}

type RackOp = work | touch(Int) | oldest

// A touch moves its key to the end of the Map, even when it's then refused.
type Rack { entries: Map<Int, Int> = Map.of_pairs([(1, 0), (2, 0)]), is_working: Bool = false }

Rack is Component {
  fn run(edit self, operation: RackOp, yield: fn(edit Rack, Int)) -> Reply<Int> {
    match operation {
      :work => {
        @is_working = true
        yield(edit self, 0)
        @is_working = false
      }
      :touch(key) => {
        @entries.retain((other, _) => other != key)
        @entries[key] = 0
        if @is_working { return :refused }
      }
      :oldest => return :done(@entries.keys()[0])
    }

    :done(0)
  }

  fn observe(self) -> Map<Int, Int> { @entries }
}

fn rack_policy(_running: RackOp, _callback: Int, attempt: RackOp) -> Treatment {
  if attempt is :touch(_) { :refuse } else { :allow }
}

test "a refused call that only reorders a Map is safe, unless a later call shows the order" {
  expect verdicts(reentry.check(Rack {}, [:work], [:touch(1)], rack_policy)) == [:safe]

  report = reentry.check(Rack {}, [:work], [:touch(1), :oldest], rack_policy)
  expect verdicts(report) == [:unsafe, :safe]
  found = report.pairs()[0].failure else panic("the pair isn't unsafe")
  expect found.fault == :bad_refusal
  expect found.trace[5..] is [:called(:oldest), :returned(:done(2), _)]
  expect found.expected[5..] is [:called(:oldest), :returned(:done(1), _)]
}
