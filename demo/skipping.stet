// The README's example of skipping. The emitter's 258 set-ups of up to three calls would run out of
// budget, but they only reach 16 states.

import reentry { Component, Reply, Treatment }

type Operation = on(Int) | off(Int) | emit
type Emitter { listeners: List<Int> = [] }

Emitter is Component {
  fn run(edit self, operation: Operation, yield: fn(edit Emitter, Int)) -> Reply<Int> {
    match operation {
      :on(listener) => @listeners.push_unique(listener)
      :off(listener) => @listeners.retain(other => other != listener)
      // allow(may-not-terminate): a listener may emit again, but only to the depth of the check.
      :emit => @emit(yield)
    }

    :done(0)
  }

  fn observe(self) -> List<Int> { @listeners }
}

fn Emitter.emit(edit self, yield: fn(edit Emitter, Int)) {
  var at = 0
  while at < @listeners.size {
    yield(edit self, @listeners[at])
    at += 1
  }
}

fn policy(_running: Operation, _listener: Int, _attempt: Operation) -> Treatment { :allow }

const calls: List<Operation> = [:on(1), :on(2), :on(3), :off(1), :off(2), :emit]

fn main() {
  options = reentry.Options { setup: 3 }
  report = reentry.check_skipping(Emitter {}, [:emit], calls, policy, options, calls)
  Console.print("{report}")
}
