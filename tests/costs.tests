// How much work a check does, counted in calls into the component so that no machine's speed
// matters.

import reentry { Component, Options, Reply, SetupCounts, Treatment }

port Work {
  add()
  total() -> Int
}

shared type WorkCounter { count: Int = 0 }

WorkCounter is Work {
  fn add(edit self) { @count += 1 }
  fn total(self) -> Int { @count }
}

with Work = WorkCounter {}

type Op = put(Int) | size

// The README's cache, with more room.
type Cache { room: Int = 8, keys: List<Int> = [] }

Cache is Component {
  fn run(edit self, operation: Op, yield: fn(edit Cache, Text)) -> Reply<Int> {
    Work.add()
    if operation is :put(key) and not @keys.has(key) {
      if @keys.size == @room {
        oldest = @keys.remove(0)
        yield(edit self, "evicted {oldest}")
      }

      @keys.push(key)
    }

    :done(@keys.size)
  }

  fn observe(self) -> List<Int> { @keys }
}

fn allow_all(_running: Op, _callback: Text, _attempt: Op) -> Treatment { :allow }
fn puts(count: Size) -> List<Op> { List.filled_by(count, key => Op.put(key)) }

fn work_for(operations: Size, options: Options) -> Int {
  before = Work.total()
  report = reentry.check_skipping(Cache {}, puts(operations), [:size], allow_all, options)
  expect report.tried() == 0
  Work.total() - before
}

test "with nothing to inject, four times the operations take about four times the work" {
  options = Options { setup: 8, budget: 100 }
  expect work_for(40, options) <= 6 * work_for(10, options)
}
