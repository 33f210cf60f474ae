import sim
import ./core/buses { Bus, Op, Style, treat_changes }
import ./tests/helpers { verdicts }

const attempts: List<Op> = [:count, :subscribe(3), :unsubscribe(1), :emit]

fn check_emit(style: Style, treatment: Treatment, options: Options = Options {}) -> Report<Bus> {
  check(Bus { style }, [:emit], attempts, treat_changes(_, _, _, treatment), options)
}

fn failure(result: Report<Bus>, attempt: Op) -> Failure<Bus> {
  result.pair(:emit, attempt)?.failure else panic("the pair isn't unsafe")
}

fn path(found: Failure<Bus>) -> List<(Int, Int, Op)> {
  found.calls.map(call => (Int(call.depth), call.callback, call.operation))
}

test "a bus is safe only if it's sound, and only under its own policy" {
  sim.allow_panics(1000)
  (style, treatment) = (each(Style.all), each(Treatment.all))
  is_kept = (style, treatment) is (:snapshot, :allow) | (:deferring, :defer) | (:refusing, :refuse)
  expect check_emit(style, treatment).is_safe() == is_kept
}

test "a sound bus stays safe at a greater depth" {
  (style, treatment) =
    each((Style.snapshot, Treatment.allow), (:deferring, :defer), (:refusing, :refuse))
  expect check_emit(style, treatment, Options { depth: 4 }).is_safe()
}

test "a listener that unsubscribes itself from a live list is named" {
  result = check_emit(:live, :allow, Options { depth: 1 })
  expect verdicts(result) == [:safe, :safe, :unsafe, :safe]
  expect failure(result, :unsubscribe(1)).fault == :no_ordering
  expect path(failure(result, :unsubscribe(1))) == [(1, 1, :unsubscribe(1))]
}

test "a harmless call isn't blamed for the call before it" {
  expect check_emit(:draining_never, :defer).pair(:emit, :count)?.verdict() == :safe
}

test "a failure that takes two calls lists both" {
  found = failure(check_emit(:keeping_only_the_last, :defer), :unsubscribe(1))
  expect path(found) == [(1, 1, :subscribe(3)), (1, 1, :unsubscribe(1))]
}

test "of calls that only fail together, the last is blamed" {
  // The removal shifts the list, so emit skips the first new listener and notifies the second.
  found = failure(check_emit(:live, :allow, Options { depth: 3 }), :subscribe(3))
  expect path(found) == [(1, 2, :unsubscribe(1)), (1, 2, :subscribe(3)), (1, 2, :subscribe(3))]
}

test "a call that makes the component panic is named, with what led up to it" {
  sim.allow_panics(1)
  found = failure(check_emit(:stale_size, :allow, Options { depth: 1, calls: 1 }), :unsubscribe(1))
  expect found.fault == :stopped(:panicked)
  expect path(found) == [(1, 1, :unsubscribe(1))]
  expect found.trace == [:called(:emit), :yielded(1, [1, 2]), :called(:unsubscribe(1))]
}

test "stricter orderings refuse a listener that hears the event during which it was added" {
  result = check_emit(:live, :allow, Options { depth: 1, orderings: :outer_first })
  expect verdicts(result) == [:safe, :unsafe, :unsafe, :safe]
}

test "a budget that's one short leaves the pairs undecided" {
  enough = check_emit(:snapshot, :allow, Options { depth: 1, calls: 1, budget: 8 })
  expect enough.is_safe() and enough.tried() == 8 and enough.left_over.over_budget == 0

  short = check_emit(:snapshot, :allow, Options { depth: 1, calls: 1, budget: 7 })
  expect not short.is_safe() and short.tried() == 7 and short.left_over.over_budget == 1
  expect verdicts(short) == [:undecided, :undecided, :undecided, :undecided]
}

test "an operation that never yields is unreachable, whatever the budget" {
  allow = treat_changes(_, _, _, :allow)
  result = check(Bus { style: :snapshot }, [:emit, :count], [:count], allow, Options { budget: 0 })
  expect verdicts(result) == [:undecided, :unreachable]
  expect result.pair(:count, :count)?.verdict() == :unreachable
  expect result.pair(:subscribe(3), :count) is none
  expect check(Bus { style: :snapshot }, [:emit, :count], [:count], allow).is_safe()
}

test "a check that tries nothing isn't safe" {
  (bus, allow) = (Bus { style: :snapshot }, treat_changes(_, _, _, :allow))
  expect not check(bus, [], attempts, allow).is_safe()
  expect not check(bus, [:emit], [], allow).is_safe()
  expect not check(bus, [:count], attempts, allow).is_safe()
  expect not check(bus, [:emit], attempts, allow, Options { depth: 0 }).is_safe()
}

test "an operation that's listed twice is tried once" {
  allow = treat_changes(_, _, _, :allow)
  result =
    check(Bus { style: :snapshot }, [:emit, :emit], [:count, :count], allow, Options { depth: 1 })
  expect result.pairs().size == 1 and result.tried() == 2 + 3  // Of one call, and of two.
}

test "an operation that fails with nothing injected fails the check" {
  sim.allow_panics(1)
  expect check_emit(:snapshot, :allow, Options { max_yields: 1 }) fails FailsAlone {
    operation: "emit",
    fault: :stopped(:too_many_yields),
  }
}

test "a broken refusal is printed beside what was expected" {
  bus = Bus { style: :refusing_too_late, listeners: [1] }
  refuse = treat_changes(_, _, _, :refuse)
  result = check(bus, [:emit, :count], [:subscribe(3)], refuse, Options { depth: 1 })
  expect "{result}" == """
    attempt       during emit  during count
    subscribe(3)  UNSAFE       unreachable

    Tried 2 injections. Left over: 0 past the budget, 0 past the depth and 1 past the number of calls.

    subscribe(3) during emit: a refused call had an effect
      emit
        yields 1, state [1]
          subscribe(3)  <- this call
            is refused, state [1, 3]
        returns 0, state [1, 3]
    Expected:
      emit
        yields 1, state [1]
          subscribe(3)
            is refused, state [1]
        returns 0, state [1]
    """
}
