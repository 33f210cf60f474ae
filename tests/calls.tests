// How many calls an injection may have, and the faults that take more than one to show.

import reentry { Component, LeftOver, Options, Reply, Report, Verdict }
import ./components { Counter, CounterOp }
import ./helpers { allow_all, defer_all }

fn check(counter: Counter, options: Options) -> Report<Counter> {
  reentry.check(counter, [:notify], [:add(1)], defer_all, options)
}

// The only pair's verdict, and how many injections were tried and left over.
fn summary<C: Component>(report: Report<C>) -> (Verdict, Int, LeftOver) {
  (report.pairs()[0].verdict(), report.tried(), report.left_over)
}

test "a second deferred call that's lost is reported at depth 1" {
  report = check(Counter { room: 1 }, Options { depth: 1 })
  expect summary(report) == (:unsafe, 2, LeftOver { over_calls: 1 })

  found = report.pairs()[0].failure else panic("the pair isn't unsafe")
  expect found.fault == :bad_deferral
  expect found.calls.map(call => (Int(call.depth), call.operation)) == [(1, :add(1)), (1, :add(1))]
  expect found.trace.last() == :returned(:done(0), 1)
  expect found.expected.last() == :returned(:done(0), 2)
}

test "a queue that's too short is reported just when the options allow a call more than it holds" {
  (room, depth) = (each(0..=4), each(1..=4))
  calls = each<Size?>(none, 1, 2, 3, 5)
  allowed = calls else if depth == 1 { 2 } else { depth }
  report = check(Counter { room }, Options { depth, calls })
  verdict: Verdict = if room < allowed { :unsafe } else { :safe }
  expect summary(report) == (verdict, allowed, LeftOver { over_calls: 1 })
  if report.pairs()[0].failure is some(found) {
    expect found.fault == :bad_deferral and found.calls.size == room + 1
  }
}

test "a number of calls that's given is used as it is, even 0 or 1" {
  expect summary(check(Counter { room: 1 }, Options { depth: 1, calls: 1 }))
    == (:safe, 1, LeftOver { over_calls: 1 })
  expect summary(check(Counter { room: 1 }, Options { depth: 1, calls: 0 }))
    == (:unreachable, 0, LeftOver { over_calls: 1 })
}

test "a sound queue is safe at any depth but 0" {
  expect summary(check(Counter {}, Options { depth: 1 })) == (:safe, 2, LeftOver { over_calls: 1 })
  expect summary(check(Counter {}, Options { depth: 3 })) == (:safe, 3, LeftOver { over_calls: 1 })
  expect summary(check(Counter {}, Options { depth: 0 }))
    == (:unreachable, 0, LeftOver { over_depth: 1 })
}

test "a budget that leaves out the second call leaves the pair undecided" {
  report = check(Counter {}, Options { depth: 1, budget: 1 })
  expect summary(report) == (:undecided, 1, LeftOver { over_budget: 1 })
  expect "{report}".contains("Tried 1 injection. Left over: 1 past the budget,")
}

// It has no state, and its one operation yields once.
type Echo {}

Echo is Component {
  fn run(edit self, _operation: CounterOp, yield: fn(edit Echo, Text)) -> Reply<Int> {
    yield(edit self, "listener")
    :done(0)
  }

  fn observe(self) -> Int { 0 }
}

test "at depth 1, the second call comes after the first and not inside it" {
  report = reentry.check(Echo {}, [:notify], [:notify], allow_all, Options { depth: 1 })
  expect summary(report) == (:safe, 2, LeftOver { over_depth: 2, over_calls: 1 })
}
