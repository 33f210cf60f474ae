// Two calls may be equal and still do different things, since == ignores the order of a Set.

import reentry { Component, LeftOver, Options, Reply, Report, Treatment }

type Op = on_all(Set<Int>) | off(Int) | emit

type Emitter { listeners: List<Int> = [] }

Emitter is Component {
  fn run(edit self, operation: Op, yield: fn(edit Emitter, Int)) -> Reply<Int> {
    match operation {
      :on_all(members) => for member in members { @listeners.push_unique(member) }
      :off(listener) => @listeners.retain(other => other != listener)
      :emit => {
        var at = 0
        while at < @listeners.size {
          yield(edit self, @listeners[at])
          at += 1
        }
      }
    }

    :done(0)
  }

  fn observe(self) -> List<Int> { @listeners }
}

fn allow_all(_running: Op, _listener: Int, _attempt: Op) -> Treatment { :allow }
fn on_all(members: [Int]) -> Op { :on_all(Set.of(members)) }
fn printed(calls: [Op]) -> List<Text> { calls.map(call => "{call}") }

fn check_off(setup_calls: [Op], skips: Bool) -> Report<Emitter> {
  options = Options { setup: 1 }
  if skips {
    reentry.check_skipping(Emitter {}, [:emit], [:off(2)], allow_all, options, setup_calls)
  } else {
    reentry.check(Emitter {}, [:emit], [:off(2)], allow_all, options, setup_calls)
  }
}

test "two set-up calls that are equal but print differently are both made" {
  calls: List<Op> = [on_all([1, 2]), on_all([2, 1])]
  report = check_off(each(calls, calls.reversed()), skips: each(false, true))
  expect report.setups?.made == 2
  expect report.pairs()[0].failure.map(found => printed(found.setup)) == printed([on_all([2, 1])])
  expect report.tried() == 8 and report.left_over == LeftOver { over_calls: 4 }
}

test "two set-up calls that also print the same count as one" {
  report = check_off([on_all([1, 2]), on_all([1, 2])], skips: each(false, true))
  expect report.setups?.made == 1 and report.is_safe()
}

test "two attempts that are equal but print differently each have a pair" {
  attempts: List<Op> = [on_all([1, 2]), on_all([2, 1])]
  report = reentry.check(Emitter { listeners: [7] }, [:emit], attempts, allow_all)
  expect printed(report.pairs().map(pair => pair.attempt)) == printed(attempts)
  expect report.pairs().all(pair => pair.verdict() == :safe)
  expect report.pair(:emit, attempts[1]).map(pair => "{pair.attempt}") == "{attempts[1]}"
}
