import ./buses { Bus, Op, Style, emit_with }
import ./play { Call, play }

const limits = RunLimits { yields_per_call: 99, time: 10s }

// Returns the rules under which ordinary calls can explain an emit with these calls injected.
fn explained_by(style: Style, injected: [(Size, Op)]) -> List<Orderings> {
  start = Bus { style }
  run = play(start, emit_with(injected), none, (_, _) => {})
  Orderings.all.filter(
    orderings => find_ordering(
      start,
      run.calls,
      orderings,
      limits,
      end => end.listeners == run.end_state.listeners,
    ) is not none
  )
}

test "unsubscribing during a snapshot is like doing it afterward" {
  expect explained_by(:snapshot, [(2, :unsubscribe(2))])
    == [:linearizable, :outer_first, :any_order]
}

test "removing a later listener from a live list is like doing it beforehand" {
  expect explained_by(:live, [(2, :unsubscribe(2))]) == [:linearizable, :any_order]
}

test "no ordering skips a listener that stays subscribed" {
  expect explained_by(:live, [(2, :unsubscribe(1))]).is_empty()
}

test "only any_order may swap calls that were made in turn, and never a deferred one" {
  subscribe = Call<Bus> { operation: :subscribe(3), callbacks: [], reply: :done(0) }
  stale_count = Call<Bus> { operation: :count, callbacks: [], reply: :done(2) }
  (orderings, was_deferred) = (each(Orderings.all), each(false, true))
  calls = [
    TimedCall { call: subscribe, span: Span { began: 1, ended: 2, was_deferred: false } },
    TimedCall { call: stale_count, span: Span { began: 3, ended: 4, was_deferred } },
  ]

  ordering = find_ordering(Bus { style: :snapshot }, calls, orderings, limits, _ => true)
  expect (ordering is not none) == (orderings == :any_order and not was_deferred)
}

test "the state at the end has to be accepted" {
  run = play(Bus { style: :snapshot }, emit_with([(2, :count)]), none, (_, _) => {})
  expect find_ordering(Bus { style: :snapshot }, run.calls, :any_order, limits, _ => false) is none
}

test "equal calls inside one another are tried in just one order" {
  start = Bus { style: :snapshot }
  run = play(
    start,
    emit_with(List.filled_by(20, i => (Size(2 * i + 2), Op.emit))),
    none,
    (_, _) => {},
  )
  var orders = 0
  _ = find_ordering(start, run.calls, :linearizable, limits, _ => {
    orders += 1
    false
  })

  expect run.calls.size == 21 and orders == 1
}
