// An event bus for the tests, with a choice of ways to meet a nested call, both sound and faulty.

import ./component { Component, Reply }
import ./policy { Treatment }
import ./script { Injected, Script }

pub type Op = emit | subscribe(Int) | unsubscribe(Int) | count

pub type Style =
  // These let every call in. They differ in how emit walks the listeners.
  | snapshot
  | live
  | stale_size
  // These refuse all but count while they emit.
  | refusing
  | refusing_too_late
  | refusing_and_unlocking
  | refusing_and_jamming
  // These defer all but count while they emit.
  | deferring
  | deferring_and_applying
  | draining_early
  | draining_never
  | draining_twice
  | draining_backward
  | draining_without_clearing
  | keeping_only_the_last

pub data Bus {
  style: Style,
  listeners: List<Int> = [1, 2],
  is_busy: Bool = false,
  is_jammed: Bool = false,
  queue: List<Op> = [],
}

pub Bus is Component {
  fn run(edit self, operation: Op, yield: fn(edit Bus, Int)) -> Reply<Int> {
    if @is_busy and operation != :count and @hold_back(operation, yield) is some(reply) {
      return reply
    }

    is_outermost = not @is_busy
    answer = @apply(operation, yield)
    if is_outermost { @drain(yield) }
    :done(answer)
  }

  fn observe(self) -> List<Int> { @listeners }
}

// Returns none if the call may go ahead.
fn Bus.hold_back(edit self, operation: Op, yield: fn(edit Bus, Int)) -> Reply<Int>? {
  match @style {
    :snapshot | :live | :stale_size => none
    :refusing => :refused
    :refusing_too_late => {
      _ = @apply(operation, yield)
      :refused
    }
    :refusing_and_unlocking => {
      @is_busy = false
      :refused
    }
    :refusing_and_jamming => {
      @is_jammed = true
      :refused
    }
    :deferring_and_applying => {
      _ = @apply(operation, yield)
      :deferred
    }
    :keeping_only_the_last => {
      @queue = [operation]
      :deferred
    }
    else => {
      @queue.push(operation)
      :deferred
    }
  }
}

fn Bus.apply(edit self, operation: Op, yield: fn(edit Bus, Int)) -> Int {
  match operation {
    :emit => @emit(yield)
    :subscribe(listener) => @listeners.push(listener)
    :unsubscribe(listener) => @listeners.retain(other => other != listener)
    :count => return @listeners.size
  }

  0
}

fn Bus.emit(edit self, yield: fn(edit Bus, Int)) {
  was_busy = replace(edit @is_busy, true)
  match @style {
    :live => {
      var at = 0
      while at < @listeners.size {
        yield(edit self, @listeners[at])
        at += 1
      }
    }
    :stale_size => for at in 0..@listeners.size { yield(edit self, @listeners[at]) }
    else => for listener in copy @listeners {
      yield(edit self, listener)
      if @style == :draining_early { @drain(yield) }
    }
  }

  @is_busy = was_busy or @is_jammed
}

fn Bus.drain(edit self, yield: fn(edit Bus, Int)) {
  if @style == :draining_never { return }
  if @style == :draining_backward { @queue.reverse() }
  var drained = List<Op>()
  while not @queue.is_empty() {
    operation = @queue.remove(0)
    _ = @apply(operation, yield)
    if @style == :draining_twice { _ = @apply(operation, yield) }
    drained.push(operation)
  }

  if @style == :draining_without_clearing { @queue = drained }
}

// A script that emits, with each call injected at the given place in the trace.
pub fn emit_with(calls: [(Size, Op)]) -> Script<Bus> {
  Script {
    outer: :emit,
    injected: calls.map(((at, operation)) => Injected<Bus> { place: :event(at), operation }),
  }
}

// A policy that allows count, and gives every other call the same treatment.
pub fn treat_changes(_running: Op, _listener: Int, attempt: Op, treatment: Treatment) -> Treatment {
  if attempt == :count { :allow } else { treatment }
}
