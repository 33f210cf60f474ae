// Says which calls a run makes, and where.

part repeats

import ./component { Component, Event, is_same_call }
import ./policy { Ruling }

// A moment at which a callback can call back: as it starts, or after a call that it made. A call
// made there would be event number `at` of the trace, inside `depth` operations. The run has
// yielded `yields` times so far, and the innermost call `own_yields` times, counting the deferred
// calls that it carries out. `last_ruling` is on the call that the callback has just made, and is
// `:allow` as it starts.
pub data Opportunity { at: Size, depth: Size, yields: Size, own_yields: Size, last_ruling: Ruling }

// Where a call is made. In a script's first run, that's as the event with this number. It's pinned
// before the script is played again.
pub type Place = event(Size) | pinned(Pin)

// Whether a call with this place is made at an opportunity, if it's the next in its script.
pub fn Place.is_due(self, opportunity: Opportunity) -> Bool {
  match self {
    :event(at) => opportunity.at == at
    :pinned(pin) => pin.is_due(opportunity)
  }
}

pub data Injected<C: Component> {
  place: Place,
  operation: C.Operation,
  // The player applies this, with or without a policy.
  ruling: Ruling? = none,
}

// The injected calls are in the order that they begin. With none, this is an ordinary call. If a
// run has no opportunity for one, neither that call nor any later one is made.
pub data Script<C: Component> { outer: C.Operation, injected: List<Injected<C>> = [] }

// The call that an injection adds to the run that it extends.
pub fn Script.last_call(self) -> edit Injected<C> { @injected[@injected.size - 1] }

// The last call's event number, in a script that hasn't been pinned.
pub fn Script.last_call_at(self) -> Size {
  :event(at) = @last_call().place else panic("a pinned call has no event number")
  at
}

// Whether a run of this script got as far as its last injected call.
pub fn Script.made_last_call(self, trace: [Event<C>]) -> Bool {
  trace.count(event => event is :called(_)) > @injected.size
}
