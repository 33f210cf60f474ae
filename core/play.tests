import ./buses { Bus, Op, emit_with, treat_changes }

test "an ordinary call's trace has its yields and its reply" {
  run = play(Bus { style: :live }, emit_with([]), none, (_, _) => {})
  expect run.trace
    == [:called(:emit), :yielded(1, [1, 2]), :yielded(2, [1, 2]), :returned(:done(0), [1, 2])]
}

test "an injected call changes the state that the outer operation goes on with" {
  run = play(Bus { style: :live }, emit_with([(2, :unsubscribe(1))]), none, (_, _) => {})
  expect run.end_state.listeners == [2]
  expect run.trace == [
    :called(:emit),
    :yielded(1, [1, 2]),
    :called(:unsubscribe(1)),
    :returned(:done(0), [2]),
    :returned(:done(0), [2]),
  ]
}

test "there's an opportunity at each yield, and after each nested call" {
  var opportunities = List<(Int, Int)>()
  script = emit_with([(2, :emit), (4, :count)])
  _ = play(
    Bus { style: :live },
    script,
    none,
    (opportunity, _) => opportunities.push((opportunity.at, opportunity.depth)),
  )
  expect opportunities == [(2, 1), (4, 2), (6, 2), (7, 2), (8, 1), (9, 1)]
}

test "a call that the policy refuses never reaches the component" {
  script = emit_with([(2, :unsubscribe(1))])
  run = play(Bus { style: :live }, script, treat_changes(_, _, _, :refuse), (_, _) => {})
  expect run.trace[3] == :returned(:refused, [1, 2])
  expect run.end_state.listeners == [1, 2]
}

test "calls that the policy defers are made once each, in order, after the outer operation" {
  script = emit_with([(2, :subscribe(3)), (5, :subscribe(4))])
  run = play(Bus { style: :live }, script, treat_changes(_, _, _, :defer), (_, _) => {})
  expect run.trace[6..] == [:returned(:deferred, [1, 2]), :returned(:done(0), [1, 2, 3, 4])]
}

fn defer_at_second(_running: Op, listener: Int, _attempt: Op) -> Treatment {
  if listener == 2 { :defer } else { :allow }
}

test "a call that only an inner operation defers waits for just that one" {
  script = emit_with([(2, :emit), (5, :subscribe(3))])
  run = play(Bus { style: :snapshot }, script, defer_at_second, (_, _) => {})
  expect run.trace[6..8] == [:returned(:deferred, [1, 2]), :returned(:done(0), [1, 2, 3])]
}
