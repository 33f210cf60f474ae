// A later call can show the harm that a nested call did, even if that later call never returns.

import reentry { Component, Failure, Options, Reply, Treatment }
import sim

type Op = work | poke | list
type Ending = returns | panics | keeps_yielding | spins

// What a call of `list` does: it yields each of these, and then comes to its ending.
type Listing { items: List<Int>, ending: Ending }

// A poke that arrives during work, however it's treated, swaps the usual listing for the other.
type Shelf {
  treatment: Treatment,
  usual: Listing,
  if_poked: Listing,
  is_working: Bool = false,
  is_poked: Bool = false,
}

Shelf is Component {
  fn run(edit self, operation: Op, yield: fn(edit Shelf, Int)) -> Reply<Int> {
    if @is_working {
      if operation == :poke { @is_poked = true }
      return match policy(:work, 0, operation, @treatment) {
        :allow => :done(0)
        :defer => :deferred
        :refuse => :refused
      }
    }

    match operation {
      :work => {
        @is_working = true
        yield(edit self, 0)
        @is_working = false
      }
      :poke => {}
      :list => @list(yield)
    }

    :done(0)
  }

  fn observe(self) -> Int { 0 }
}

fn Shelf.list(edit self, yield: fn(edit Shelf, Int)) {
  listing = if @is_poked { @if_poked } else { @usual }
  for item in listing.items { yield(edit self, item) }
  if listing.ending == :panics { panic("the listing broke off") }
  while listing.ending == :keeps_yielding { yield(edit self, -1) }
  while listing.ending == :spins { @is_working = not @is_working }
}

fn policy(_running: Op, _callback: Int, attempt: Op, treatment: Treatment) -> Treatment {
  if attempt == :poke { treatment } else { :refuse }
}

fn poke_failure(treatment: Treatment, usual: Listing, if_poked: Listing) -> Failure<Shelf>? {
  if usual.ending != :returns or if_poked.ending != :returns { sim.allow_panics(99) }
  shelf = Shelf { treatment, usual, if_poked }
  options = Options { depth: 1, max_yields: 9, max_time: 50ms }
  report = reentry.check(shelf, [:work], [:poke, :list], policy(_, _, _, treatment), options)
  report.pair(:work, :poke)?.failure
}

test "a refusal that changes a later call's callbacks is reported, though that call is stopped" {
  usual = Listing { items: [1, 2], ending: :keeps_yielding }
  found = poke_failure(:refuse, usual, Listing { ..usual, items: [1, 3] })
    else panic("the pair isn't unsafe")
  expect found.fault == :bad_refusal
  expect found.trace[5..] == [:called(:list), :yielded(1, 0), :yielded(3, 0)]
  expect found.expected[5..] == [:called(:list), :yielded(1, 0), :yielded(2, 0)]
}

test "a call is safe only if a later one has the same callbacks, however that one ends" {
  (treatment, ending) = (each(Treatment.all), each(Ending.all))
  usual = Listing { items: [1], ending }
  if_poked = Listing { items: each<List<Int>>([], [1], [2], [1, 2]), ending }

  // How far a call gets before its time is up varies, so only what both reached can count.
  is_alike = if ending == :spins { if_poked.items != [2] } else { if_poked.items == [1] }
  expect (poke_failure(treatment, usual, if_poked) is none) == is_alike
}
