// Two calls may be equal and still do different things, since == ignores the order of a Set.

import reentry { Component, LeftOver, Options, Reply, Report }
import ./components { Emitter, EmitterOp }
import ./helpers { allow_all }

fn on_all(members: [Int]) -> EmitterOp { :on_all(Set.of(members)) }
fn printed(calls: [EmitterOp]) -> List<Text> { calls.map(call => "{call}") }

fn check_off(setup_calls: [EmitterOp], skips: Bool) -> Report<Emitter> {
  options = Options { setup: 1 }
  if skips {
    reentry.check_skipping(Emitter {}, [:emit], [:off(2)], allow_all, options, setup_calls)
  } else {
    reentry.check(Emitter {}, [:emit], [:off(2)], allow_all, options, setup_calls)
  }
}

test "two set-up calls that are equal but print differently are both made" {
  calls: List<EmitterOp> = [on_all([1, 2]), on_all([2, 1])]
  report = check_off(each(calls, calls.reversed()), skips: each(false, true))
  expect report.setups?.made == 2
  expect report.pairs()[0].failure.map(found => printed(found.setup)) == printed([on_all([2, 1])])
  expect report.tried() == 8 and report.left_over == LeftOver { over_calls: 4 }
}

test "two set-up calls that also print the same count as one" {
  report = check_off([on_all([1, 2]), on_all([1, 2])], skips: each(false, true))
  expect report.setups?.made == 1 and report.is_safe()
}

test "two attempts that are equal but print differently each have a pair" {
  attempts: List<EmitterOp> = [on_all([1, 2]), on_all([2, 1])]
  report = reentry.check(Emitter { listeners: [7] }, [:emit], attempts, allow_all)
  expect printed(report.pairs().map(pair => pair.attempt)) == printed(attempts)
  expect report.pairs().all(pair => pair.verdict() == :safe)
  expect report.pair(:emit, attempts[1]).map(pair => "{pair.attempt}") == "{attempts[1]}"
}

// There are few of these, so that a generated list often has two that are equal, that print the
// same, or both. Whether one `is_secret` isn't printed.
type Members = one_two | two_one | three
data Wish { members: Members, is_secret: Bool }
type Wishes = List<Wish> where it.size <= 3

type Invitation { guests: Set<Int>, is_secret: Bool }

Invitation is Shown {
  fn text(self) -> Text { "{@guests}" }
}

fn Wish.call(self) -> Invitation {
  guests: List<Int> = match @members {
    :one_two => [1, 2]
    :two_one => [2, 1]
    :three => [3]
  }

  Invitation { guests: Set.of(guests), is_secret: @is_secret }
}

fn Invitation.wish(self) -> Wish {
  members: Members = match @guests.keys()[0] {
    1 => :one_two
    2 => :two_one
    else => :three
  }

  Wish { members, is_secret: @is_secret }
}

// Each call does all of its work before it yields, so any of them may be nested.
type Party { seated: List<Int> = [] }

Party is Component {
  fn run(edit self, operation: Invitation, yield: fn(edit Party, Int)) -> Reply<Int> {
    for guest in operation.guests { @seated.push(guest) }
    yield(edit self, 0)
    :done(0)
  }

  fn observe(self) -> List<Int> { @seated }
}

fn calls_of(wishes: [Wish]) -> List<Invitation> { wishes.map(wish => wish.call()) }
fn once_each(wishes: [Wish]) -> List<Wish> { Set.of(wishes).keys() }

fn check_party(operations: [Wish], attempts: [Wish]) -> Report<Party> {
  reentry.check(Party {}, calls_of(operations), calls_of(attempts), allow_all)
}

test "each different operation has a pair with each different attempt" (
  operations: Wishes,
  attempts: Wishes,
) {
  expect check_party(operations, attempts)
      .pairs()
      .map(pair => (pair.outer.wish(), pair.attempt.wish()))
    == once_each(operations).flat_map(outer => once_each(attempts).map(attempt => (outer, attempt)))
}

test "each different call is used in set-ups" (
  operations: Wishes,
  attempts: Wishes,
  listed: Wishes?,
) {
  options = Options { setup: 1, depth: 0 }
  report = if listed is some(wishes) {
    reentry.check(Party {}, [], [], allow_all, options, calls_of(wishes))
  } else {
    reentry.check(Party {}, calls_of(operations), calls_of(attempts), allow_all, options)
  }

  expect report.setups?.made == once_each(listed else operations + attempts).size
}

// The listed call that a lookup should find.
fn closest(asked: Wish, listed: [Wish]) -> Wish? {
  if listed.has(asked) { asked } else { listed.first_where(wish => wish.call() == asked.call()) }
}

test "a lookup finds the calls that were asked for, or else the first that are equal to them" (
  operations: Wishes,
  attempts: Wishes,
) {
  report = check_party(operations, attempts)
  wishes =
    Members.all.flat_map(members => [false, true].map(is_secret => Wish { members, is_secret }))
  for outer in wishes {
    for attempt in wishes {
      found = report.pair(outer.call(), attempt.call())
      if (closest(outer, operations), closest(attempt, attempts)) is (some(row), some(column)) {
        expect found.map(pair => (pair.outer.wish(), pair.attempt.wish())) == (row, column)
      } else {
        expect found is none
      }
    }
  }
}

test "no ordering is overlooked because two calls are equal" (
  operations: Wishes,
  attempts: Wishes,
) {
  expect check_party(operations, attempts).pairs().all(pair => pair.verdict() == :safe)
}
