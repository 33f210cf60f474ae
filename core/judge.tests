import sim
import ./buses { Bus, Op, Style, emit_with, treat_changes }
import ./policy { Treatment }

fn finding(style: Style, treatment: Treatment, injected: [(Size, Op)]) -> Finding<Bus>? {
  judge = Judge<Bus> {
    start: Bus { style },
    policy: treat_changes(_, _, _, treatment),
    orderings: :linearizable,
    follow_ups: [:emit],
    limits: RunLimits { yields_per_call: 99, time: 10s },
  }

  judge.examine(emit_with(injected)).finding
}

const one_call: List<(Size, Op)> = [(2, :subscribe(3))]
const two_calls: List<(Size, Op)> = [(2, :subscribe(3)), (4, :subscribe(4))]

test "a component that keeps its policy has no fault" {
  expect finding(:snapshot, :allow, two_calls) is none
  expect finding(:refusing, :refuse, two_calls) is none
  expect finding(:deferring, :defer, two_calls) is none
}

test "a call that's deferred by a deferred call joins the queue" {
  expect finding(:deferring, :defer, [(2, :emit), (4, :subscribe(3)), (8, :subscribe(4))]) is none
}

test "each treatment but the declared one is a fault" {
  expect finding(each(Style.refusing, :deferring), :allow, one_call)?.fault == :not_allowed
  expect finding(each(Style.snapshot, :refusing), :defer, one_call)?.fault == :not_deferred
  expect finding(each(Style.snapshot, :deferring), :refuse, one_call)?.fault == :not_refused
}

test "a refused call mustn't change the observed state" {
  found = finding(:refusing_too_late, :refuse, one_call) else panic("no fault")
  expect found.fault == :bad_refusal
  expect found.trace[3] == :returned(:refused, [1, 2, 3])
  expect found.expected[3] == :returned(:refused, [1, 2])
}

test "a call that yields before it's refused or deferred isn't said to have been let in" {
  expect finding(:refusing_too_late, :refuse, [(2, :emit)])?.fault == :bad_refusal
  expect finding(:deferring_and_applying, :defer, [(2, :emit)])?.fault == :bad_deferral
}

test "a refusal that drops the guard is found by a second call" {
  expect finding(:refusing_and_unlocking, :refuse, one_call) is none
  expect finding(:refusing_and_unlocking, :refuse, two_calls)?.fault == :not_refused
}

test "a refusal that leaves the guard set is found by the next ordinary call" {
  found = finding(:refusing_and_jamming, :refuse, one_call) else panic("no fault")
  expect found.fault == :bad_refusal
  expect found.trace.last_items(2) == [:called(:emit), :returned(:refused, [1, 2])]
}

test "a deferred call mustn't take effect early, never or twice" {
  style = each(
    Style.deferring_and_applying, :draining_early, :draining_never, :draining_twice,
    :draining_without_clearing,
  )

  expect finding(style, :defer, one_call)?.fault == :bad_deferral
}

test "deferred calls mustn't replace or overtake one another" {
  style = each(Style.keeping_only_the_last, :draining_backward)
  expect finding(style, :defer, one_call) is none
  expect finding(style, :defer, two_calls)?.fault == :bad_deferral
}

test "an allowed call has to match an ordering" {
  expect finding(:live, :allow, [(2, :unsubscribe(1))])?.fault == :no_ordering
}

test "a panic is a fault" {
  sim.allow_panics(1)
  expect finding(:stale_size, :allow, [(2, :unsubscribe(1))])?.fault == :stopped(:panicked)
}

test "a late difference is put down to the latest call that was held back" {
  (refusal, deferral) = (Event<Bus>.returned(:refused, []), Event<Bus>.returned(:deferred, []))
  expect delayed_fault([refusal, deferral]) == :bad_deferral
  expect delayed_fault([deferral, refusal]) == :bad_refusal
}
