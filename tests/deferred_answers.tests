// A deferred call's caller only gets `:deferred`, so what the call answers later doesn't count.

import reentry { Component, LeftOver, Reply, Treatment }
import ./helpers { verdicts }

type Op = add(Int) | reset | flush

type Meter { total: Int = 5, is_flushing: Bool = false, pending: List<Int> = [] }

Meter is Component {
  fn run(edit self, operation: Op, yield: fn(edit Meter, Text)) -> Reply<Int> {
    match operation {
      :add(amount) if @is_flushing => {
        @pending.push(amount)
        return :deferred
      }
      :add(amount) => return :done(@add(amount, yield))
      :reset => @total = 0
      :flush => {
        @is_flushing = true
        yield(edit self, "flushing")
        @is_flushing = false
        for amount in replace(edit @pending, []) { _ = @add(amount, yield) }
      }
    }

    :done(0)
  }

  fn observe(self) -> Int { @total }
}

fn Meter.add(edit self, amount: Int, yield: fn(edit Meter, Text)) -> Int {
  @total += amount
  yield(edit self, "added")
  @total
}

fn policy(running: Op, _callback: Text, attempt: Op) -> Treatment {
  if running == :flush and attempt is :add(_) { :defer } else { :allow }
}

test "a deferred call may answer what no ordinary call would" {
  report = reentry.check(Meter {}, [:flush], [:add(1), :reset], policy)
  expect verdicts(report) == [:safe, :safe]
  expect report.tried() == 8 and report.left_over == LeftOver { over_calls: 22 }
}

test "the same answer counts when a caller gets it" {
  report = reentry.check(Meter {}, [:add(1)], [:reset], policy)
  found = report.pairs()[0].failure else panic("the pair isn't unsafe")
  expect found.fault == :no_ordering and found.trace.last() == :returned(:done(0), 0)
}
