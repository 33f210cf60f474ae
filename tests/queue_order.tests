// A call that a deferred call defers joins the end of the same queue.

import reentry { Component, Options, Reply }
import ./helpers { defer_all }

type Op = a | b | c

// With `has_own_queues`, each call carries out the ones that it deferred before it returns.
type Runner {
  has_own_queues: Bool,
  ran: List<Op> = [],
  is_busy: Bool = false,
  queue: List<Op> = [],
}

Runner is Component {
  fn run(edit self, operation: Op, yield: fn(edit Runner, Int)) -> Reply<Int> {
    @queue.push(operation)
    if @is_busy { return :deferred }
    while not @queue.is_empty() {
      next = @queue.remove(0)
      waiting = replace(edit @queue, [])
      @ran.push(next)
      @is_busy = true
      yield(edit self, 0)
      @is_busy = false
      @queue = if @has_own_queues { @queue + waiting } else { waiting + @queue }
    }

    :done(0)
  }

  fn observe(self) -> List<Op> { @ran }
}

test "a call that a deferred call defers goes after those that were already waiting" {
  has_own_queues = each(false, true)
  report = reentry.check(Runner { has_own_queues }, [:a], [:b, :c], defer_all, Options { calls: 3 })
  expect report.is_safe() == not has_own_queues
  if report.pair(:a, :c)?.failure is some(found) {
    expect found.calls.size == 3
    expect found.trace.last() == :returned(:done(0), [:a, :b, :c, :b])
    expect found.expected.last() == :returned(:done(0), [:a, :b, :b, :c])
  }
}
