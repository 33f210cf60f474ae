// Checks from the states that ordinary calls lead to.

import reentry {
  Component, FailsAfterSetup, FailsAlone, Failure, LeftOver, Options, Orderings, Reply, Report,
  SetupCounts, Verdict,
}
import sim
import ./components { Cache, CacheOp, Counter }
import ./helpers { allow_all, defer_all }

fn check_put(options: Options, cache: Cache = Cache {}) -> Report<Cache> {
  reentry.check(cache, [:put(3)], [:size], allow_all, options, [:put(1), :put(2)])
}

// The only pair's verdict, the set-ups that were made and left over, and the same for injections.
fn summary<C: Component>(report: Report<C>) -> (Verdict, (Int, Int), Int, LeftOver) {
  expect report.pairs().size == 1
  SetupCounts { made, left_over } = report.setups else panic("set-ups weren't asked for")
  (report.pairs()[0].verdict(), (made, left_over), report.tried(), report.left_over)
}

fn failure<C: Component>(report: Report<C>) -> Failure<C> {
  report.pairs()[0].failure else panic("the pair isn't unsafe")
}

test "a fault that takes two calls to set up is unreachable with one, and found with two" {
  orderings = each(Orderings.linearizable, :any_order)
  expect summary(check_put(Options { setup: 1, orderings }))
    == (:unreachable, (2, 0), 0, LeftOver {})

  report = check_put(Options { setup: 2, orderings })
  expect summary(report) == (:unsafe, (6, 0), 4, LeftOver { over_calls: 2 })
  found = failure(report)
  expect found.fault == :no_ordering and found.setup == [:put(1), :put(2)]
  expect found.calls.map(call => call.operation) == [:size]
  expect found.trace.first() == :called(:put(3))
}

test "with no list, set-ups use the operations and the attempts, and each pair has its own" {
  puts: List<CacheOp> = [:put(1), :put(2), :put(3)]
  report = reentry.check(Cache {}, puts, [:size], allow_all, Options { setup: 2 })
  expect report.pairs().filter_map(pair => pair.failure?.setup)
    == [[:put(2), :put(3)], [:put(1), :put(3)], [:put(1), :put(2)]]
  expect report.setups == SetupCounts { made: 20, left_over: 0 }
  expect report.tried() == 12 and report.left_over == LeftOver { over_calls: 6 }
}

test "a call that's listed twice counts once, and an empty list gives no set-ups" {
  options = Options { setup: 2 }
  twice =
    reentry.check(Cache {}, [:put(3)], [:size], allow_all, options, [:put(1), :put(2), :put(1)])
  expect twice == check_put(options)

  empty = reentry.check(Cache {}, [:put(3)], [:size], allow_all, options, [])
  expect summary(empty) == (:unreachable, (0, 0), 0, LeftOver {})
}

test "set-ups and injections share the budget" {
  expect summary(check_put(Options { setup: 2, budget: 0 })) == (:undecided, (0, 2), 0, LeftOver {})
  expect summary(check_put(Options { setup: 2, budget: 3 })) == (:undecided, (3, 3), 0, LeftOver {})
  expect summary(check_put(Options { setup: 2, budget: 4 }))
    == (:undecided, (4, 2), 0, LeftOver { over_budget: 1 })

  report = check_put(Options { setup: 2, budget: 5 })
  expect summary(report) == (:unsafe, (4, 2), 1, LeftOver { over_budget: 1 })
  expect failure(report) == failure(check_put(Options { setup: 2 }))
}

test "a pair isn't safe until the last set-up has been made" {
  mended = Cache { is_mended: true }
  enough = check_put(Options { setup: 2, budget: 10 }, mended)
  expect summary(enough) == (:safe, (6, 0), 4, LeftOver { over_calls: 2 }) and enough.is_safe()

  short = check_put(Options { setup: 2, budget: 9 }, mended)
  expect summary(short) == (:undecided, (5, 1), 4, LeftOver { over_calls: 2 })
  expect not short.is_safe()
}

test "the budget ends a check that has far too many set-ups" {
  options = Options { setup: 50 }
  report = reentry.check(Cache {}, [:size], [:size], allow_all, options, [:put(1), :put(2)])
  expect summary(report) == (:undecided, (10_000, 10_002), 0, LeftOver {})
}

test "a set-up may be as long as the budget" {
  options = Options { setup: 1_000_000 }
  report = reentry.check(Cache {}, [:size], [:size], allow_all, options)
  expect summary(report) == (:undecided, (10_000, 1), 0, LeftOver {})
}

test "the set-ups are counted below the injections, and a failure's is below its heading" {
  expect "{check_put(Options { setup: 2, budget: 5 })}" == """
    attempt  during put(3)
    size     UNSAFE

    Tried 1 injection. Left over: 1 past the budget, 0 past the depth and 0 past the number of calls.
    Made 4 set-ups. Left over: 2 past the budget.

    size during put(3): no permitted ordering of ordinary calls gives these results
    Set up by: put(1), put(2)
      put(3)
        yields 1, state [2]
          size  <- this call
            returns 1, state [2]
        returns 0, state [2, 3]
    """
}

test "a failure from the starting state prints no set-up, and setup: 0 prints no count" {
  full = Cache { keys: [1, 2] }
  plain = "{check_put(Options {}, full)}"
  expect plain.contains("UNSAFE") and not plain.contains("set-up") and not plain.contains("Set up")
  expect "{check_put(Options { setup: 1, budget: 2 }, full)}"
    == plain.replace("of calls.\n", "of calls.\nMade 0 set-ups. Left over: 2 past the budget.\n")
}

fn skip_put(options: Options, cache: Cache = Cache {}) -> Report<Cache> {
  reentry.check_skipping(cache, [:put(3)], [:size], allow_all, options, [:put(1), :put(2)])
}

test "skipping finds the same fault, and counts the set-ups that reached nothing new" {
  report = skip_put(Options { setup: 2 })
  expect summary(report) == (:unsafe, (6, 0), 4, LeftOver { over_calls: 2 })
  expect report.skipped_setups == 2 and failure(report).setup == [:put(1), :put(2)]

  plain = check_put(Options { setup: 2 })
  expect plain.skipped_setups is none
  expect "{report}".contains(
    "\nMade 6 set-ups, of which 2 reached nothing new. Left over: 0 past the budget.\n"
  )
  expect "{report}".replace(", of which 2 reached nothing new", "") == "{plain}"
}

test "with setup: 0, asking to skip changes nothing" {
  report = skip_put(Options {})
  expect report == check_put(Options {}) and report.pairs()[0].verdict() == :unreachable
  expect report.skipped_setups is none and not "{report}".contains("set-up")
}

test "once every state has been reached, raising setup costs nothing more" {
  mended = Cache { is_mended: true }
  report = skip_put(Options { setup: 50 }, mended)
  expect summary(report) == (:safe, (10, 0), 4, LeftOver { over_calls: 2 })
  expect report.skipped_setups == 6 and report == skip_put(Options { setup: 3 }, mended)
  expect check_put(Options { setup: 50 }, mended).pairs()[0].verdict() == :undecided
}

test "a set-up that reaches nothing new costs 1, and those that begin with it aren't left over" {
  mended = Cache { is_mended: true }
  expect skip_put(Options { setup: 50, budget: 14 }, mended)
    == skip_put(Options { setup: 50 }, mended)

  short = skip_put(Options { setup: 50, budget: 13 }, mended)
  expect summary(short) == (:undecided, (9, 1), 4, LeftOver { over_calls: 2 })
  expect short.skipped_setups == 5

  tiny = skip_put(Options { setup: 50, budget: 3 }, mended)
  expect summary(tiny) == (:undecided, (3, 3), 0, LeftOver {}) and tiny.skipped_setups == 1
}

test "a set-up that leaves the starting state reaches nothing new" {
  options = Options { setup: 50 }
  report = reentry.check_skipping(Cache {}, [:put(3)], [:size], allow_all, options, [:size])
  expect summary(report) == (:unreachable, (1, 0), 0, LeftOver {})
  expect "{report}".ends_with(
    "\nMade 1 set-up, of which 1 reached nothing new. Left over: 0 past the budget."
  )
}

test "a deferred call that's only lost after a set-up is reported" {
  counter = Counter { only_queues_at_zero: true }
  expect reentry.check(counter, [:notify], [:add(1)], defer_all, Options { calls: 1 }).is_safe()

  report = reentry.check(counter, [:notify], [:add(1)], defer_all, Options { calls: 1, setup: 1 })
  expect summary(report) == (:unsafe, (2, 0), 3, LeftOver { over_calls: 3 })
  found = failure(report)
  expect found.fault == :bad_deferral and found.calls.size == 1 and found.setup == [:add(1)]
  expect found.trace.last() == :returned(:done(0), 1)
  expect found.expected.last() == :returned(:done(0), 2)
}

type StackOp = pop | work | size

type Stack { items: Int = 1 }

Stack is Component {
  fn run(edit self, operation: StackOp, yield: fn(edit Stack, Int)) -> Reply<Int> {
    match operation {
      :pop => if @items == 0 { panic("the stack is empty") } else { @items -= 1 }
      :work => yield(edit self, 0)
      :size => return :done(@items)
    }

    :done(0)
  }

  fn observe(self) -> Int { @items }
}

fn check_stack(outer: StackOp, setup: Size, stack: Stack = Stack {}) -> Report<Stack> {
  reentry.check(stack, [outer], [:size], allow_all, Options { setup }, [:pop])
}

// A `pop` after any injection would panic, and fail this test.
test "a call that's only listed for set-ups isn't in the table, or tried after an injection" {
  report = check_stack(:work, 1)
  expect summary(report) == (:safe, (1, 0), 4, LeftOver { over_calls: 2 })
  expect "{report}".ends_with("\nMade 1 set-up. Left over: 0 past the budget.")
}

test "a call that fails by itself after others fails the check, in a set-up or as the operation" {
  (outer, setup) = each((StackOp.work, 2), (:pop, 1))
  sim.allow_panics(1)
  expect check_stack(outer, setup) fails FailsAfterSetup(error)
    and "{error}" == "pop fails with no nested call after pop: it panicked"
}

test "after a skipped set-up, the error still has the calls that came before" {
  (outer, setup) = each((StackOp.work, 2), (:pop, 1))
  sim.allow_panics(1)
  options = Options { setup }
  expect reentry.check_skipping(Stack {}, [outer], [:size], allow_all, options, [
    :size,
    :pop,
  ]) fails FailsAfterSetup(error)
    and "{error}" == "pop fails with no nested call after pop: it panicked"
}

test "the error has the calls that came before, and is the usual one if there were none" {
  sim.allow_panics(1)
  items = each(0, 2)
  if items == 0 {
    expect check_stack(:work, 3, Stack { items }) fails FailsAlone(error)
      and "{error}" == "pop fails with no nested call: it panicked"
  } else {
    expect check_stack(:work, 3, Stack { items }) fails FailsAfterSetup(error)
      and error.setup == ["pop", "pop"]
      and "{error}" == "pop fails with no nested call after pop, pop: it panicked"
  }
}
