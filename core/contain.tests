import sim
import ./buses { Bus, emit_with }

const limits = RunLimits { yields_per_call: 2, time: 10s }

test "a panic stops only its run, and the trace and opportunities before it are kept" {
  sim.allow_panics(1)
  (outcome, opportunities) =
    contain(Bus { style: :stale_size }, emit_with([(2, :unsubscribe(1))]), none, limits)
  :stopped(:panicked, trace) = outcome else panic("the run didn't panic")
  expect trace
    == [:called(:emit), :yielded(1, [1, 2]), :called(:unsubscribe(1)), :returned(:done(0), [2])]
  expect opportunities.map(opportunity => opportunity.at) == [2, 4]
}

test "a stopped run's trace has no call that came after one with no opportunity" {
  sim.allow_panics(1)
  script = emit_with([(2, :unsubscribe(1)), (3, :count), (4, :count)])
  (outcome, _) = contain(Bus { style: :stale_size }, script, none, limits)
  expect outcome.trace().last() == :returned(:done(0), [2])
}

test "each call in the script adds to the yields that are allowed" {
  (outcome, _) = contain(Bus { style: :live }, emit_with([(2, :emit)]), none, limits)
  expect outcome is :finished(_)
}

test "one yield too many stops the run" {
  sim.allow_panics(1)
  (outcome, _) = contain(Bus { style: :live, listeners: [1, 2, 3] }, emit_with([]), none, limits)
  expect outcome is :stopped(:too_many_yields, _)
}

test "a cancel isn't blamed on the component" {
  expect tasks.limit_waits(1ms, () => {
    _ = tasks.sleep(1s)
    _ = contain(Bus { style: :live }, emit_with([]), none, limits)
  }) fails Canceled {}
}

test "a stop keeps its reason, unless it was the check that was stopped" {
  expect stop_for(:memory) == :out_of_memory
  expect stop_for(each(tasks.StopReason.canceled, :shutdown)) fails Canceled {}
}
