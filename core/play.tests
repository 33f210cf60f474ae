import ./buses { Bus, emit_with }

test "an ordinary call's trace has its yields and its reply" {
  run = play(Bus { style: :live }, emit_with([]), _ => {})
  expect run.trace
    == [:called(:emit), :yielded(1, [1, 2]), :yielded(2, [1, 2]), :returned(:done(0), [1, 2])]
}

test "an injected call changes the state that the outer operation goes on with" {
  run = play(Bus { style: :live }, emit_with([(2, :unsubscribe(1))]), _ => {})
  expect run.end_state.listeners == [2]
  expect run.trace == [
    :called(:emit),
    :yielded(1, [1, 2]),
    :called(:unsubscribe(1)),
    :returned(:done(0), [2]),
    :returned(:done(0), [2]),
  ]
}

test "there's an opening at each yield, and after each nested call" {
  var openings = List<(Int, Int)>()
  script = emit_with([(2, :emit), (4, :count)])
  _ = play(Bus { style: :live }, script, opening => openings.push((opening.at, opening.depth)))
  expect openings == [(2, 1), (4, 2), (6, 2), (7, 2), (8, 1), (9, 1)]
}
