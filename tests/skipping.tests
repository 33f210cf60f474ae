// Which states count as the same, when a check skips the set-ups that reach nothing new.

import bytes { Bytes }
import reentry { Component, FailsAlone, LeftOver, Options, Reply, Report, SetupCounts }
import ./components { Emitter, EmitterOp, Tally }
import ./helpers { allow_all, verdicts }

const emitter_calls: List<EmitterOp> = [:on(1), :on(2), :on(3), :off(1), :off(2), :emit]

test "an emitter's 16 states are each checked once, within the default budget" {
  (setup, made) = each((3, 60), (4, 96), (50, 96))
  options = Options { setup }
  report =
    reentry.check_skipping(Emitter {}, [:emit], emitter_calls, allow_all, options, emitter_calls)
  expect verdicts(report) == [:safe, :safe, :safe, :unsafe, :unsafe, :safe]
  expect report.pairs().filter_map(pair => pair.failure?.setup)
    == [[:on(1), :on(2)], [:on(2), :on(1)]]
  expect report.setups == SetupCounts { made, left_over: 0 }
  expect report.skipped_setups == if setup == 3 { 45 } else { 81 }
  expect report.tried() == 2652
  expect report.left_over == LeftOver { over_depth: 1278, over_calls: 31_788 }
}

type AdderOp = add(Int) | get

type Adder { total: Int = 0 }

Adder is Component {
  fn run(edit self, operation: AdderOp, _yield: fn(edit Adder, Int)) -> Reply<Int> {
    if operation is :add(amount) { @total += amount }
    :done(@total)
  }

  fn observe(self) -> Int { @total }
}

fn check_adder(setup: Size, calls: [AdderOp]) -> Report<Adder> {
  reentry.check_skipping(Adder {}, [:get], [:get], allow_all, Options { setup }, calls)
}

test "different calls may reach the same state" {
  report = check_adder(3, [:add(1), :add(2)])
  expect verdicts(report) == [:unreachable]
  expect report.setups == SetupCounts { made: 10, left_over: 0 } and report.skipped_setups == 4
}

test "the budget ends a check whose states are all new" {
  report = check_adder(1_000_000, [:add(1)])
  expect verdicts(report) == [:undecided]
  expect "{report}".ends_with(
    "\nMade 10,000 set-ups, of which 0 reached nothing new. Left over: 1 past the budget."
  )
}

test "a large count is printed with commas" {
  expect "{check_adder(1000, [:get, :add(1)])}".ends_with(
    "\nMade 2,000 set-ups, of which 1,000 reached nothing new. Left over: 0 past the budget."
  )
}

test "a set-up whose call goes wrong fails the check, though it would reach nothing new" {
  options = Options { setup: 1 }
  expect reentry.check_skipping(Tally {}, [:work], [:bump], allow_all, options, [
    :stuck,
  ]) fails FailsAlone(error)
    and "{error}"
      == "stuck fails with no nested call: a call that should have run was refused or deferred"
}

type LampOp = arm | flash | look

// Arming it doesn't show, but lets a callback see the middle of a flash.
type Lamp { is_armed: Bool = false, level: Int = 0 }

Lamp is Component {
  fn run(edit self, operation: LampOp, yield: fn(edit Lamp, Int)) -> Reply<Int> {
    if operation == :arm { @is_armed = true }
    if operation == :flash {
      if @is_armed { @level += 1 }
      yield(edit self, 0)
      if @is_armed { @level -= 1 }
    }

    :done(@level)
  }

  fn observe(self) -> Int { @level }
}

test "a state is new even if it's observed as an earlier one was" {
  options = Options { setup: 50 }
  report = reentry.check_skipping(Lamp {}, [:flash], [:look], allow_all, options, [:look, :arm])
  expect report.pairs()[0].failure?.setup == [:arm]
  expect report.setups?.made == 4 and report.skipped_setups == 3
}

type ClubOp = join(Int) | meet | audit

// It isn't a Key. It calls its listeners in the order that they came, and is only half changed
// during a callback if 2 came before 1.
type Club { listeners: Set<Int> = Set(), balance: F64 = 0.0 }

Club is Bytes

Club is Component {
  fn run(edit self, operation: ClubOp, yield: fn(edit Club, Int)) -> Reply<Int> {
    match operation {
      :join(listener) => @listeners.add(listener)
      :audit => return :done(Int(@balance == 1.0))
      :meet => {
        is_faulty = @listeners.keys() == [2, 1]
        if is_faulty { @balance += 1.0 }
        for listener in @listeners.keys() { yield(edit self, listener) }
        if is_faulty { @balance -= 1.0 }
      }
    }

    :done(0)
  }

  fn observe(self) -> Int { @listeners.size }
}

fn club_bytes(club: Club) -> List<u8> { bytes.encode(club) }
fn club_fields(club: Club) -> (List<Int>, u64) { (club.listeners.keys(), club.balance.bits()) }

fn check_club<K: Key + Owned>(club: Club, take key_of: fn(Club) -> K) -> Report<Club> {
  options = Options { setup: 50 }
  reentry.check_skipping_by(club, [:meet], [:audit], allow_all, key_of, options, [
    :join(1),
    :join(2),
  ])
}

test "a key of my own tells apart two Sets that are equal but for their order" {
  report = check_club(Club {}, club_bytes)
  expect report.pairs()[0].failure?.setup == [:join(2), :join(1)]
  expect report.setups == SetupCounts { made: 10, left_over: 0 } and report.skipped_setups == 6
  expect report == check_club(Club {}, club_fields)
}

test "with such a key, a state that holds a NaN is only new once" {
  club = Club { balance: 0.0 / 0.0 }
  report = each(check_club(club, club_bytes), check_club(club, club_fields))
  expect report.is_safe() and report.setups?.made == 10 and report.skipped_setups == 6
}
