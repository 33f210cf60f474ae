// Runs one outer operation, with calls injected into its callbacks.
//
// The player applies a policy itself: it leaves out each refused call, and makes each deferred one
// once the operation that it waits for has returned. That shows what the component should do. To
// see what it really does, play it with no policy, so that every call reaches it.

import ./component { Component, Event, Reply, holds_back_cleanly, print_alike, shows }
import ./policy { Ruling, Treatment, rule }
import ./script { Opportunity, Script }

// A call that reached the component, and what came of it. `callbacks` has only its own yields. A
// deferred call's answer is none, since no caller gets it.
pub data Call<C: Component> {
  operation: C.Operation,
  callbacks: List<C.Callback>,
  reply: Reply<C.Answer?>,
}

// Whether one call could take the other's place in an ordering.
pub fn Call.is_like(self, other: Call<C>) -> Bool {
  self == other and print_alike(@operation, other.operation)
}

// When a call ran, by a clock that ticks whenever one begins or ends.
pub data Span { began: Size, ended: Size, was_deferred: Bool }

pub data TimedCall<C: Component> { call: Call<C>, span: Span }

// The calls are in the order that they ended. `turned_away` says whether the component itself
// replied `:refused` or `:deferred` to any of them. `start` and `script` are what was played.
pub type Run<C: Component> {
  pub readonly start: ProofOnly<C>,
  pub readonly script: ProofOnly<Script<C>>,
  pub readonly trace: List<Event<C>>,
  pub readonly calls: List<TimedCall<C>>,
  pub readonly turned_away: Bool,
  pub readonly end_state: C,
}
  // A call that the player holds back does nothing that shows.
  claim @turned_away or holds_back_cleanly(@trace)

pub fn Run.yields(self) -> Size { @trace.count(event => event is :yielded(_, _)) }

pub spec fn Run.is_of(self, start: C, script: Script<C>) -> Bool {
  identical(@start, start) and identical(@script, script)
}

pub spec fn Run.is_ordinary_call(self, start: C, operation: C.Operation) -> Bool {
  identical(@start, start) and identical(@script.outer, operation) and @script.injected.is_empty()
}

// Says how to treat an attempt that's made while a running operation is paused at a callback.
pub type Policy<C: Component> = fn(C.Operation, C.Callback, C.Operation) -> Treatment

type Paused<C: Component> { operation: C.Operation, callback: C.Callback }
type Deferred<C: Component> { operation: C.Operation, level: Size }

type Player<C: Component> {
  script: Script<C>,
  policy: Policy<C>?,
  next_injected: Size = 0,
  yields: Size = 0,
  own_yields: Size = 0,
  stack: List<Paused<C>> = [],
  deferred: List<Deferred<C>> = [],
  trace: List<Event<C>> = [],
  clock: Size = 0,
  calls: List<TimedCall<C>> = [],
  turned_away: Bool = false,
}
  claim @turned_away or holds_back_cleanly(@trace)

// Plays the script on a copy of `start`, and tells `on_opportunity` of each opportunity as it's
// reached, with the trace so far.
pub fn play<C: Component>(
  start: C,
  script: Script<C>,
  policy: Policy<C>?,
  on_opportunity: fn(Opportunity, [Event<C>]),
) -> Run<C> {
  claim result.is_of(start, script)

  var player = Player<C> { script, policy }, state = start
  player.call(edit state, script.outer, :allow, on_opportunity)
  Run {
    start: proof_only(start),
    script: proof_only(script),
    trace: player.trace,
    calls: player.calls,
    turned_away: player.turned_away,
    end_state: state,
  }
}

fn Player.call(
  edit self,
  edit state: C,
  operation: C.Operation,
  ruling: Ruling,
  on_opportunity: fn(Opportunity, [Event<C>]),
) {
  proved require ruling == :allow or @has_shown(state)

  claim @has_shown(state)

  @trace.push(:called(operation))
  reply: Reply<C.Answer> = match ruling {
    :refuse => :refused
    :defer(level) => {
      @deferred.push(Deferred { operation, level })
      :deferred
    }
    :allow => {
      outer_yields = replace(edit @own_yields, 0)
      own_reply = @perform(edit state, operation, on_opportunity)
      @drain(edit state, on_opportunity)
      @own_yields = outer_yields
      if own_reply is not :done(_) { @turned_away = true }
      own_reply
    }
  }

  @trace.push(:returned(reply, state.observe()))
}

fn Player.ruling(self, attempt: C.Operation) -> Ruling {
  policy = @policy else return :allow
  rule(@stack.map(paused => policy(paused.operation, paused.callback, attempt)))
}

fn Player.perform(
  edit self,
  edit state: C,
  operation: C.Operation,
  on_opportunity: fn(Opportunity, [Event<C>]),
  was_deferred: Bool = false,
) -> Reply<C.Answer> {
  began = @tick()
  var callbacks = List<C.Callback>()
  reply = state.run(operation, (edit paused, callback) => {
    callbacks.push(callback)
    @trace.push(:yielded(callback, paused.observe()))
    @yields += 1
    @own_yields += 1
    @stack.push(Paused { operation, callback })

    // Proving that this ends would take a `decreases` clause in the user's own `run`.
    // allow(may-not-terminate): each level of nesting uses up one of the script's injected calls.
    @call_back(edit paused, on_opportunity)
    _ = @stack.pop()
  })

  span = Span { began, ended: @tick(), was_deferred }
  heard: Reply<C.Answer?> = match reply {
    :done(answer) => :done(if was_deferred { none } else { answer })
    :deferred => :deferred
    :refused => :refused
  }

  @calls.push(TimedCall { call: Call { operation, callbacks, reply: heard }, span })
  reply
}

fn Player.tick(edit self) -> Size {
  @clock += 1
  @clock
}

// Makes the calls that were waiting for the operation that has just finished. A component does this
// out of sight, before it returns, so only their yields go in the trace.
fn Player.drain(edit self, edit state: C, on_opportunity: fn(Opportunity, [Event<C>])) {
  while @deferred.find_where(waiting => waiting.level == @stack.size) is some(at) {
    due = @deferred.remove(at)
    reply = @perform(edit state, due.operation, on_opportunity, was_deferred: true)
    if reply is not :done(_) { @turned_away = true }
  }
}

// Stands in for the outside code, and makes the calls that the script has for this callback.
fn Player.call_back(edit self, edit state: C, on_opportunity: fn(Opportunity, [Event<C>])) {
  proved require @has_shown(state)

  var last_ruling = Ruling.allow
  loop {
    opportunity = Opportunity {
      at: @trace.size,
      depth: @stack.size,
      yields: @yields,
      own_yields: @own_yields,
      last_ruling,
    }

    on_opportunity(opportunity, @trace)
    injected = @script.injected.get(@next_injected) else return
    if not injected.place.is_due(opportunity) { return }
    @next_injected += 1
    last_ruling = injected.ruling else @ruling(injected.operation)
    @call(edit state, injected.operation, last_ruling, on_opportunity)
  }
}

// Whether the last event in the trace has this state's view.
spec fn Player.has_shown(self, state: C) -> Bool {
  @trace.size > 0 and shows(@trace[@trace.size - 1], state.observe())
}
