// A nested call may wait for a lock that the operation it's inside is holding, which uses no CPU.

import reentry { Canceled, Component, Fault, Options, Reply, Stop }
import sim
import tasks
import ./helpers { allow_all }

type Op = work | poke

// How a call waits when it finds the vault locked.
type Wait = polls | polls_regardless | sleeps_a_day | blocks | panics_if_woken_early | pauses

// The runtime panics in a task that keeps waiting past its deadline.
fn Wait.ends_in_a_panic(self) -> Bool { self is :polls_regardless | :panics_if_woken_early }

type Vault { wait: Wait, is_locked: Bool = false }

Vault is Component {
  fn run(edit self, operation: Op, yield: fn(edit Vault, Int)) -> Reply<Int> {
    if @is_locked { @wait_for_lock() }
    @is_locked = true
    if operation == :work { yield(edit self, 0) }
    @is_locked = false
    :done(0)
  }

  fn observe(self) -> Int { 0 }
}

fn Vault.wait_for_lock(self) {
  match @wait {
    :polls => while @is_locked and tasks.sleep(100ms) is :woke {}
    // allow(failure-dropped): this component is meant to be careless.
    :polls_regardless => while @is_locked { _ = tasks.sleep(100ms) }
    :sleeps_a_day => _ = tasks.sleep(24h)
    :blocks => _ = tasks.Notify.new().wait()
    :panics_if_woken_early => if tasks.sleep(24h) is not :woke { panic("the lock timed out") }
    :pauses => _ = tasks.sleep(900ms)
  }
}

fn poke_fault(wait: Wait, max_time: Duration = 1s) -> Fault? {
  options = Options { depth: 1, calls: 1, max_time }
  report = reentry.check(Vault { wait }, [:work], [:poke], allow_all, options)
  report.pair(:work, :poke)?.failure?.fault
}

test "a call that sleeps until its outer operation unlocks is unsafe, and the check ends" {
  expect poke_fault(:polls) == :stopped(:out_of_time)
}

test "however a call waits, it's stopped if that outlasts max_time, and not otherwise" {
  wait = each(Wait.all)
  if wait.ends_in_a_panic() { sim.allow_panics(1) }
  began = Clock.monotonic()
  stop: Stop = if wait.ends_in_a_panic() { :panicked } else { :out_of_time }
  expect poke_fault(wait, 500ms) == :stopped(stop)
  expect Clock.monotonic() - began < 1s
  if wait == :pauses { expect poke_fault(wait) is none }
}

test "however a call waits, a cancel of the check isn't blamed on it" {
  wait = each(Wait.all)
  if wait.ends_in_a_panic() { sim.allow_panics(1) }
  expect tasks.limit_waits(250ms, () => poke_fault(wait)) fails Canceled {}
}
