// The README's example of set-ups. The cache only calls its listener when it's full.

import reentry { Component, Reply, Treatment }

type Operation = put(Int) | size
type Cache { keys: List<Int> = [] }

Cache is Component {
  fn run(edit self, operation: Operation, yield: fn(edit Cache, Text)) -> Reply<Int> {
    if operation is :put(key) and not @keys.has(key) {
      if @keys.size == 2 {
        oldest = @keys.remove(0)
        yield(edit self, "evicted {oldest}")
      }

      @keys.push(key)
    }

    :done(@keys.size)
  }

  fn observe(self) -> List<Int> { @keys }
}

fn policy(_running: Operation, _callback: Text, _attempt: Operation) -> Treatment { :allow }

fn main() {
  options = reentry.Options { setup: 2 }
  report = reentry.check(Cache {}, [:put(3)], [:size], policy, options, [:put(1), :put(2)])
  Console.print("{report}")
}
