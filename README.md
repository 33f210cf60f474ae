# reentry

A Stet package that tests what happens when a component's callbacks call back into it. It injects
calls at every point where the component calls outside code, checks each outcome against your policy
of allowing, deferring or refusing them, and returns a table of safe and unsafe pairs.

Add it with `stet add DIR me/reentry`, where DIR is this folder. Then write `may use tasks`, indented,
below its entry in package.stet. It runs your component in a task, so that it can report a panic.

## Example

This account pays out before it takes the money off the balance.

```stet
import me/reentry { Component, Reply, Treatment }

type Operation = withdraw(Int) | balance
type Account { balance: Int }

Account is Component {
  fn run(edit self, operation: Operation, yield: fn(edit Account, Text)) -> Reply<Int> {
    :withdraw(amount) = operation else return :done(@balance)
    if amount > @balance { return :done(0) }
    yield(edit self, "pay {amount}")
    @balance -= amount
    :done(amount)
  }

  fn observe(self) -> Int { @balance }
}

fn policy(_running: Operation, _callback: Text, _attempt: Operation) -> Treatment { :allow }

fn main() {
  report = reentry.check(Account { balance: 10 }, [:withdraw(7)], [:balance, :withdraw(7)], policy)
  Console.print("{report}")
}
```

```text
attempt      during withdraw(7)
balance      safe
withdraw(7)  UNSAFE

Tried 8 injections. Left over: 0 past the budget, 2 past the depth and 18 past the number of calls.

withdraw(7) during withdraw(7): no permitted ordering of ordinary calls gives these results
  withdraw(7)
    yields pay 7, state 10
      withdraw(7)  <- this call
        yields pay 7, state 10
        returns 7, state 3
    returns 7, state -4
```

In a test, write `expect report.is_safe()`. [demo/main.stet](demo/main.stet) checks an event emitter,
and then mends it by deferring and refusing calls.

## What you provide

`check(start, operations, attempts, policy, options)` runs each of `operations` on a copy of `start`.
`attempts` are the calls that a callback may make.

**A component** has two methods. Its types need `==` and have to be printable, so wrap an optional
answer in a variant of your own.
- `run` takes an operation's steps, and calls `yield` wherever it would call outside code, with a
  value that says who is called and with what. It replies `:done(answer)`, `:deferred` or `:refused`.
  An ordinary error, such as "not enough money", is an answer. `run` has to do the same every time.
- `observe` returns the state that users can see. Leave out busy flags and queues of deferred calls.

**A policy** is a named function or a table. It says how to treat an attempt that's made while a
running operation is paused at a callback. If several are running, the strictest answer wins.

| Treatment | The component has to |
|-|-|
| `:allow` | Run the call. Every call's answer and callbacks, and the final state, must match a permitted ordering of ordinary calls. |
| `:defer` | Reply `:deferred` with no visible effect, and carry the call out exactly once, after the outer operation's own steps and before that returns. |
| `:refuse` | Reply `:refused`, and go on as if the call had never been made. |

**Options** are passed as in `reentry.Options { depth: 3 }`.

| Option | Default | Meaning |
|-|-|-|
| `depth` | 2 | How deep calls may nest. |
| `calls` | `depth` | How many calls one injection may have, whether nested or in turn. |
| `budget` | 10,000 | How many injections to try. Those with fewer calls go first. |
| `orderings` | `:linearizable` | A nested call may count as before or after those that it's inside, and other calls keep their order. With `:outer_first` it has to count as after. `:any_order` only keeps a deferred call after the calls that ended before it ran. |
| `max_yields` | 1,000 | A run is stopped once it has yielded more than this for each of its calls. |
| `max_time` | 1s | A run is stopped once it has used this much CPU time. |

## What you get

`report.pairs()` has each outer operation with each attempt, and `report.pair(outer, attempt)` finds
one. Its `verdict()` is one of these:

| Verdict | Meaning |
|-|-|
| `:safe` | Within `depth` and `calls`, that attempt was never treated wrongly, and never made a passing run fail. |
| `:unsafe` | It was, or it did. `pair.failure` has the `fault`, the `trace`, and the nested `calls`, of which the last is the one that fails. |
| `:undecided` | Nothing failed, but the budget ran out. |
| `:unreachable` | Nothing could be injected, as when the outer operation never yields. |

`report.is_safe()` is true if some pair is safe, and none is unsafe or undecided. `report.tried()`
counts the injections, and `report.left_over` counts those that were found and not tried, as
`over_budget`, `over_depth` and `over_calls`. More may lie behind each of those.

A nested call that makes the component panic or hang is unsafe. Such a stop is also logged, and fails
a Stet test unless that calls `sim.allow_panics`. `check` itself fails with `FailsAlone` if an
operation goes wrong with nothing injected, and with `Canceled` if its task is canceled.

A million injections into the demo's emitter take about 20 seconds and under 40 MB.

## What's proved and what's tested

Proved:
- The search never queues the same injection twice or more than the budget, and turns none away for
  the budget until that's used up.
- Each attempt at each new opportunity that the search is given is either queued or counted as left
  over. Finding those opportunities, and running what's queued, is only tested.
- The strictest treatment wins, and a deferred call is assigned to the outermost operation that
  defers it.
- A pair or a report is never called safe if it's marked with a failure or as cut short by the budget,
  or if nothing was tried. Making those marks is only tested.

Only tested:
- The counts, the verdicts and the sizes of the failures match a slow model that tries every
  permutation, on generated components that keep generated policies (tests/model.tests).
- Refused calls that have an effect are reported, and so are deferred calls that are early, lost,
  repeated or reordered. This is tried on 15 sound and faulty event buses.
- Panics and endless loops are reported with the call that caused them.
