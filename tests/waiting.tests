// A nested call may wait for a lock that the operation it's inside is holding, which uses no CPU.

import reentry { Component, Fault, Options, Reply, Treatment }
import sim
import tasks

type Op = work | poke

type Vault { is_locked: Bool = false }

Vault is Component {
  fn run(edit self, operation: Op, yield: fn(edit Vault, Int)) -> Reply<Int> {
    while @is_locked and tasks.sleep(100ms) is :woke {}
    @is_locked = true
    if operation == :work { yield(edit self, 0) }
    @is_locked = false
    :done(0)
  }

  fn observe(self) -> Int { 0 }
}

fn allow_all(_running: Op, _callback: Int, _attempt: Op) -> Treatment { :allow }

fn poke_fault(vault: Vault) -> Fault? {
  report = reentry.check(vault, [:work], [:poke], allow_all, Options { depth: 1 })
  report.pair(:work, :poke)?.failure?.fault
}

test "a call that sleeps until its outer operation unlocks is unsafe, and the check ends" {
  expect poke_fault(Vault {}) == :stopped(:out_of_time)
}
