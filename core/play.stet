// Runs one outer operation, with calls injected into its callbacks.

import ./component { Component, Event }

// A moment at which a callback can call back: as it starts, or after a call that it made. A call
// made there would be event number `at` of the trace, inside `depth` operations.
pub data Opening { at: Size, depth: Size }

pub data Injected<C: Component> { at: Size, operation: C.Operation }

// The injected calls are in the order that they begin. With none, this is an ordinary call.
pub data Script<C: Component> { outer: C.Operation, injected: List<Injected<C>> = [] }

pub data Run<C: Component> { trace: List<Event<C>>, end_state: C }

type Player<C: Component> {
  script: Script<C>,
  next_injected: Size = 0,
  depth: Size = 0,
  trace: List<Event<C>> = [],
}

// Plays the script on a copy of `start`, and tells `on_opening` of each opening as it's reached.
pub fn play<C: Component>(start: C, script: Script<C>, on_opening: fn(Opening)) -> Run<C> {
  var player = Player<C> { script }, state = start
  player.call(edit state, script.outer, on_opening)
  Run { trace: player.trace, end_state: state }
}

fn Player.call(edit self, edit state: C, operation: C.Operation, on_opening: fn(Opening)) {
  @trace.push(:called(operation))
  reply = state.run(operation, (edit paused, callback) => {
    @trace.push(:yielded(callback, paused.observe()))
    @depth += 1
    @call_back(edit paused, on_opening)
    @depth -= 1
  })

  @trace.push(:returned(reply, state.observe()))
}

// Stands in for the outside code, and makes the calls that the script has for this callback.
fn Player.call_back(edit self, edit state: C, on_opening: fn(Opening)) {
  loop {
    on_opening(Opening { at: @trace.size, depth: @depth })
    injected = @script.injected.get(@next_injected) else return
    if injected.at != @trace.size { return }
    @next_injected += 1
    @call(edit state, injected.operation, on_opening)
  }
}
