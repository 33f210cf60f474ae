// A program that uses the package. It checks an event emitter that walks its list of listeners
// while they change it, and then one that puts those changes off until it has finished.

import reentry { Component, Reply, Treatment }

type Listener = ann | bob | cat
type Operation = emit | subscribe(Listener) | unsubscribe(Listener) | count

type Emitter {
  is_guarded: Bool,
  listeners: List<Listener> = [:ann, :bob],
  is_emitting: Bool = false,
  pending: Deque<Operation> = Deque(),
}

Emitter is Component {
  // Every operation answers with the number of listeners that it found, or for emit, notified.
  fn run(edit self, operation: Operation, yield: fn(edit Emitter, Listener)) -> Reply<Int> {
    if @is_guarded and @is_emitting and operation != :count {
      if operation == :emit { return :refused }
      @pending.push_back(operation)
      return :deferred
    }

    // allow(may-not-terminate): a listener may emit again, but only to the depth of the check.
    if operation == :emit { return :done(@emit(yield)) }
    found = @listeners.size
    @change_listeners(operation)
    :done(found)
  }

  fn observe(self) -> List<Listener> { @listeners }
}

fn Emitter.change_listeners(edit self, operation: Operation) {
  match operation {
    :subscribe(listener) => @listeners.push(listener)
    :unsubscribe(listener) => @listeners.retain(other => other != listener)
    :emit | :count => {}
  }
}

fn Emitter.emit(edit self, yield: fn(edit Emitter, Listener)) -> Int {
  var notified = 0
  @is_emitting = true
  while notified < @listeners.size {
    yield(edit self, @listeners[notified])
    notified += 1
  }

  @is_emitting = false
  while @pending.pop_front() is some(change) { @change_listeners(change) }
  notified
}

fn allow_all(_running: Operation, _listener: Listener, _attempt: Operation) -> Treatment { :allow }

table guarded(running: Operation, listener: Listener, attempt: Operation) -> Treatment {
  _ | _ | :count => :allow
  _ | _ | :emit  => :refuse
  _ | _ | _      => :defer
}

const attempts: List<Operation> = [:count, :emit, :subscribe(:cat), :unsubscribe(:ann)]

fn main() {
  naive = reentry.check(Emitter { is_guarded: false }, [:emit], attempts, allow_all)
  Console.print("An emitter that lets every call in:\n\n{naive}\n")

  mended = reentry.check(Emitter { is_guarded: true }, [:emit], attempts, guarded, reentry.Options {
    depth: 3,
  })

  Console.print("One that defers changes, and refuses a second emit:\n\n{mended}")
}
