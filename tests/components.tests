// Components that the tests of several subjects use.

import reentry { Component, Reply }

pub type CacheOp = put(Int) | size

// It only yields as it evicts a key. Unless it's mended, it's then a key short.
pub data Cache { room: Int = 2, is_mended: Bool = false, keys: List<Int> = [] }

pub Cache is Component {
  fn run(edit self, operation: CacheOp, yield: fn(edit Cache, Int)) -> Reply<Int> {
    :put(key) = operation else return :done(@keys.size)
    if @keys.has(key) { return :done(0) }
    evicted: Int? = if @keys.size == @room { @keys.remove(0) } else { none }
    if @is_mended { @keys.push(key) }
    if evicted is some(oldest) { yield(edit self, oldest) }
    if not @is_mended { @keys.push(key) }
    :done(0)
  }

  fn observe(self) -> List<Int> { @keys }
}

pub type EmitterOp = on(Int) | on_all(Set<Int>) | off(Int) | emit

// It walks its listeners while they change, so it skips one if an earlier one is taken off.
pub data Emitter { listeners: List<Int> = [] }

pub Emitter is Component {
  fn run(edit self, operation: EmitterOp, yield: fn(edit Emitter, Int)) -> Reply<Int> {
    match operation {
      :on(listener) => @listeners.push_unique(listener)
      :on_all(members) => for member in members { @listeners.push_unique(member) }
      :off(listener) => @listeners.retain(other => other != listener)
      :emit => {
        var at = 0
        while at < @listeners.size {
          yield(edit self, @listeners[at])
          at += 1
        }
      }
    }

    :done(0)
  }

  fn observe(self) -> List<Int> { @listeners }
}

pub type CounterOp = notify | add(Int)

// It defers an `add` during `notify`, and is sound by default.
pub data Counter {
  // If it has a room, it keeps only that many deferred calls, the latest.
  room: Size? = none,
  // If this is set, it loses a deferred call unless the total is 0.
  only_queues_at_zero: Bool = false,
  total: Int = 0,
  is_notifying: Bool = false,
  pending: List<Int> = [],
}

pub Counter is Component {
  fn run(edit self, operation: CounterOp, yield: fn(edit Counter, Int)) -> Reply<Int> {
    match operation {
      :notify => {
        @is_notifying = true
        yield(edit self, 0)
        @is_notifying = false
        @total += replace(edit @pending, []).sum()
      }
      :add(amount) if @is_notifying => {
        if @total == 0 or not @only_queues_at_zero { @pending.push(amount) }
        if @room is some(room) and @pending.size > room { _ = @pending.remove(0) }
        return :deferred
      }
      :add(amount) => @total += amount
    }

    :done(0)
  }

  fn observe(self) -> Int { @total }
}

pub type TallyOp = work | bump | stuck

// What becomes of a `bump` during `work`.
pub type NestedBump = is_let_in | is_refused | is_forgotten | panics

// `work` yields once, `bump` adds 1, and `stuck` is always refused.
pub data Tally { nested_bump: NestedBump = :is_let_in, count: Int = 0, is_working: Bool = false }

pub Tally is Component {
  fn run(edit self, operation: TallyOp, yield: fn(edit Tally, Text)) -> Reply<Int> {
    match operation {
      :work => {
        @is_working = true
        yield(edit self, "working")
        @is_working = false
      }
      :bump if @is_working => match @nested_bump {
        :is_let_in => @count += 1
        :is_refused => return :refused
        :is_forgotten => return :deferred
        :panics => panic("the tally is busy")
      }
      :bump => @count += 1
      :stuck => return :refused
    }

    :done(0)
  }

  fn observe(self) -> Int { @count }
}
