// A deferred call that stays in its queue may only take effect again inside another operation.

import reentry { Component, LeftOver, Reply, Report, Treatment }

type CacheOp = put(Int) | charge(Int)

// It only yields for a new key, and only reads its queue when a charge has just joined it.
type Cache {
  empties_its_queue: Bool,
  keys: List<Int> = [1, 2],
  total: Int = 0,
  is_putting: Bool = false,
  has_news: Bool = false,
  queue: List<Int> = [],
}

Cache is Component {
  fn run(edit self, operation: CacheOp, yield: fn(edit Cache, Int)) -> Reply<Int> {
    match operation {
      :put(key) => if not @keys.has(key) { @put(key, yield) }
      :charge(amount) if @is_putting => {
        @queue.push(amount)
        @has_news = true
        return :deferred
      }
      :charge(amount) => @total += amount
    }

    :done(0)
  }

  fn observe(self) -> (List<Int>, Int) { (@keys, @total) }
}

fn Cache.put(edit self, key: Int, yield: fn(edit Cache, Int)) {
  oldest = @keys.remove(0)
  @keys.push(key)
  @is_putting = true
  yield(edit self, oldest)
  @is_putting = false
  if not replace(edit @has_news, false) { return }
  @total += @queue.sum()
  if @empties_its_queue { @queue.clear() }
}

fn defer_all(_running: CacheOp, _evicted: Int, _attempt: CacheOp) -> Treatment { :defer }

fn check_cache(operations: [CacheOp], empties_its_queue: Bool) -> Report<Cache> {
  reentry.check(Cache { empties_its_queue }, operations, [:charge(1)], defer_all)
}

test "a deferred call that takes effect again inside another operation is reported" {
  report = check_cache([:put(3), :put(4)], empties_its_queue: false)
  expect report.tried() == 4 and report.left_over == LeftOver { over_calls: 2 }
  expect report.pairs().map(pair => pair.verdict()) == [:unsafe, :unsafe]
  for found in report.pairs().filter_map(pair => pair.failure) {
    expect found.fault == :bad_deferral and found.calls.size == 1
    expect found.trace.last() is some(:returned(_, (_, 3)))
    expect found.expected.last() is some(:returned(_, (_, 2)))
  }
}

test "a cache that empties its queue is safe, with the same counts" {
  report = check_cache([:put(3), :put(4)], empties_its_queue: true)
  expect report.pairs().map(pair => pair.verdict()) == [:safe, :safe]
  expect report.tried() == 4 and report.left_over == LeftOver { over_calls: 2 }
}

test "nothing can show if nothing that's listed yields again" {
  expect check_cache([:put(3)], empties_its_queue: false).is_safe()
}
