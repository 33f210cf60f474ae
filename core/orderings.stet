// Looks for an ordering of ordinary calls that gives the same results as a run with nested ones.

import ./component { Component }
import ./contain { Canceled, RunLimits, call_alone }
import ./play { Span, TimedCall }

// Which orderings are permitted. In all of them, a deferred call follows what it waited for.
pub type Orderings =
  // A nested call may go before or after those that it's inside. Other calls keep their order.
  | linearizable
  // A nested call goes after those that it's inside, so there's just one ordering.
  | outer_first
  | any_order

fn must_precede(first: Span, second: Span, orderings: Orderings) -> Bool {
  claim if second.was_deferred and first.began < first.ended < second.began { result }

  match orderings {
    :linearizable => first.ended < second.began
    :outer_first => first.began < second.began
    :any_order => second.was_deferred and first.ended < second.began
  }
}

// Whether `calls` can be made from `state` one at a time, in a permitted order, so that each has
// the same callbacks and reply as before, and the state at the end passes `accepts`. The calls have
// to be in the order that they ended.
pub fn can_order<C: Component>(
  state: C,
  calls: [TimedCall<C>],
  orderings: Orderings,
  limits: RunLimits,
  accepts: fn(C) -> Bool fails Canceled,
) -> Bool fails Canceled {
  if calls.is_empty() { return accepts(state) }
  for at in candidates(calls, orderings) {
    call = calls[at].call
    alone = call_alone(state, call.operation, limits) else continue
    if alone.calls[0].call != call { continue }
    rest = calls[..at] + calls[at + 1..]

    // allow(may-not-terminate): each level has one call fewer.
    if can_order(alone.end_state, rest, orderings, limits, accepts) { return true }
  }

  false
}

// Returns the positions of the calls that could go first. Of several equal calls, it gives only the
// one that ended first, since any call that waits for a later one waits for that one too. Otherwise
// n equal calls inside one another would be tried in n! orders.
fn candidates<C: Component>(calls: [TimedCall<C>], orderings: Orderings) -> List<Int> {
  var found = List<Int>()
  for at, timed in calls {
    is_waiting = calls.any(other => must_precede(other.span, timed.span, orderings))
    if not is_waiting and found.all(earlier => calls[earlier].call != timed.call) { found.push(at) }
  }

  found
}
