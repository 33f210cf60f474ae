// Looks for an ordering of ordinary calls that gives the same results as a run with nested ones.

import ./component { Component }
import ./contain { Canceled, RunLimits, call_alone }
import ./play { Call, Run, Span, TimedCall }

// Which orderings are permitted. In all of them, a deferred call follows what it waited for.
pub type Orderings =
  // A nested call may go before or after those that it's inside. Other calls keep their order.
  | linearizable
  // A nested call goes after those that it's inside, so there's just one ordering.
  | outer_first
  | any_order

fn must_precede(first: Span, second: Span, orderings: Orderings) -> Bool {
  claim if second.was_deferred and first.began < first.ended < second.began { result }

  // A call that has ended before another begins goes first, unless any order will do.
  claim if orderings != :any_order and first.began < first.ended < second.began { result }
  claim if orderings == :any_order and not second.was_deferred { not result }

  // No call waits for one that began after it, so some ordering is always permitted.
  claim if result and first.began < first.ended { first.began < second.began }

  // Only :outer_first keeps a nested call from going before one that it's inside.
  claim if first.began < second.began < first.ended { result == (orderings == :outer_first) }

  match orderings {
    :linearizable => first.ended < second.began
    :outer_first => first.began < second.began
    :any_order => second.was_deferred and first.ended < second.began
  }
}

// One of a run's calls, and the ordinary call that stands for it.
pub spec data Replay<C: Component> { timed: TimedCall<C>, alone: Run<C> }

// The code only needs to know that there is one, so the ordering itself is kept just for proofs.
pub data Ordering<C: Component> { replays: ProofOnly<List<Replay<C>>> }

// Looks for a permitted order in which `calls` can be made from `state` one at a time, so that each
// has the same callbacks and reply as before, and the state at the end passes `accepts`. The calls
// have to be in the order that they ended.
pub fn find_ordering<C: Component>(
  state: C,
  calls: [TimedCall<C>],
  orderings: Orderings,
  limits: RunLimits,
  accepts: fn(C) -> Bool fails Canceled,
) -> Ordering<C>? fails Canceled {
  // It has each call once, and none goes ahead of one that it has to follow.
  claim if succeeds and result is some(found) {
    is_permutation(found.replays.map(replay => replay.timed), calls)
      and is_permitted(found.replays, orderings)
  }

  // Each is an ordinary call, from the state that the one before it left, with the same results.
  claim if succeeds and result is some(found) { plays_from(state, found.replays) }

  if calls.is_empty() {
    return if accepts(state) { Ordering<C> { replays: proof_only([]) } } else { none }
  }

  for at in candidates(calls, orderings) {
    call = calls[at].call

    // A run's calls share its yields, so this one may have had more than one call's worth.
    enough = RunLimits {
      ..limits,
      yields_per_call: max(limits.yields_per_call, call.callbacks.size),
    }

    alone = call_alone(state, call.operation, enough) else continue
    if not stands_for(alone.calls[0].call, call) { continue }
    rest = calls[..at] + calls[at + 1..]

    // allow(may-not-terminate): each level has one call fewer.
    later = find_ordering(alone.end_state, rest, orderings, limits, accepts) else continue
    return Ordering { replays: proof_only([Replay { timed: calls[at], alone }] + later.replays) }
  }

  none
}

// Whether an ordinary call has all the results that a call was seen to have.
fn stands_for<C: Component>(ordinary: Call<C>, call: Call<C>) -> Bool {
  if ordinary.callbacks != call.callbacks { return false }
  if call.reply is :done(none) { ordinary.reply is :done(_) } else { ordinary.reply == call.reply }
}

// Returns the positions of the calls that could go first. Of several like calls, it gives only the
// one that ended first, since any call that waits for a later one waits for that one too. Otherwise
// n like calls inside one another would be tried in n! orders.
fn candidates<C: Component>(calls: [TimedCall<C>], orderings: Orderings) -> List<Int> {
  // It gives no call that has to wait, and of the rest, it leaves out only the likes of those
  // it gives.
  claim every at in result {
    0 <= at < calls.size and not has_to_wait(calls[at], calls, orderings)
  }

  claim every at, timed in calls {
    has_to_wait(timed, calls, orderings)
      or result.any(given => given == at or (given < at and calls[given].call.is_like(timed.call)))
  }

  var found = List<Int>()
  for at, timed in calls {
    is_waiting = calls.any(other => must_precede(other.span, timed.span, orderings))
    if not is_waiting and found.all(earlier => not calls[earlier].call.is_like(timed.call)) {
      found.push(at)
    }
  }

  found
}

spec fn has_to_wait<C: Component>(
  timed: TimedCall<C>,
  calls: [TimedCall<C>],
  orderings: Orderings,
) -> Bool {
  any other in calls { must_precede(other.span, timed.span, orderings) }
}

spec fn is_permitted<C: Component>(replays: [Replay<C>], orderings: Orderings) -> Bool {
  every later in 0..replays.size {
    every earlier in 0..later {
      not must_precede(replays[later].timed.span, replays[earlier].timed.span, orderings)
    }
  }
}

spec fn plays_from<C: Component>(state: C, replays: [Replay<C>]) -> Bool {
  every at, replay in replays {
    replay.alone.is_ordinary_call(
      if at == 0 { state } else { replays[at - 1].alone.end_state },
      replay.timed.call.operation,
    )
      and replay.alone.calls.size > 0
      and replay.alone.calls[0].call.callbacks == replay.timed.call.callbacks
      and match (replay.alone.calls[0].call.reply, replay.timed.call.reply) {
        (:done(_), :done(none)) => true
        (ordinary, seen) => ordinary == seen
      }
  }
}
