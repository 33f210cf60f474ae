# reentry

A Stet package that tests what happens when a component's callbacks call back into it. It injects
calls at every point where the component calls outside code, checks each outcome against your policy
of allowing, deferring or refusing them, and returns a table of safe and unsafe pairs.

Add it with `stet add DIR me/reentry`, where DIR is this folder. Then write `may use tasks`,
indented, below its entry in package.stet. It runs your component in a task, so that it can report a
panic.

## Example

This account pays out before it takes the money off the balance.

```stet
import me/reentry { Component, Reply, Treatment }

type Operation = withdraw(Int) | balance
type Account { balance: Int }

Account is Component {
  fn run(edit self, operation: Operation, yield: fn(edit Account, Text)) -> Reply<Int> {
    :withdraw(amount) = operation else return :done(@balance)
    if amount > @balance { return :done(0) }
    yield(edit self, "pay {amount}")
    @balance -= amount
    :done(amount)
  }

  fn observe(self) -> Int { @balance }
}

fn policy(_running: Operation, _callback: Text, _attempt: Operation) -> Treatment { :allow }

fn main() {
  report = reentry.check(Account { balance: 10 }, [:withdraw(7)], [:balance, :withdraw(7)], policy)
  Console.print("{report}")
}
```

```text
attempt      during withdraw(7)
balance      safe
withdraw(7)  UNSAFE

Tried 8 injections. Left over: 0 past the budget, 2 past the depth and 18 past the number of calls.

withdraw(7) during withdraw(7): no permitted ordering of ordinary calls gives these results
  withdraw(7)
    yields pay 7, state 10
      withdraw(7)  <- this call
        yields pay 7, state 10
        returns 7, state 3
    returns 7, state -4
```

In a test, write `expect report.is_safe()`. [demo/main.stet](demo/main.stet) checks an event
emitter, and then mends it by deferring and refusing calls.

## Set-ups

A fault may only show from some states. A *set-up* is a sequence of ordinary calls that's made from
your starting state before the outer operation, with nothing injected. This cache
([demo/cache.stet](demo/cache.stet)) only calls its listener when it's full, so from empty its pair
would be unreachable.

```stet
import me/reentry { Component, Reply, Treatment }

type Operation = put(Int) | size
type Cache { keys: List<Int> = [] }

Cache is Component {
  fn run(edit self, operation: Operation, yield: fn(edit Cache, Text)) -> Reply<Int> {
    if operation is :put(key) and not @keys.has(key) {
      if @keys.size == 2 {
        oldest = @keys.remove(0)
        yield(edit self, "evicted {oldest}")
      }

      @keys.push(key)
    }

    :done(@keys.size)
  }

  fn observe(self) -> List<Int> { @keys }
}

fn policy(_running: Operation, _callback: Text, _attempt: Operation) -> Treatment { :allow }

fn main() {
  options = reentry.Options { setup: 2 }
  report = reentry.check(Cache {}, [:put(3)], [:size], policy, options, [:put(1), :put(2)])
  Console.print("{report}")
}
```

```text
attempt  during put(3)
size     UNSAFE

Tried 4 injections. Left over: 0 past the budget, 0 past the depth and 2 past the number of calls.
Made 6 set-ups. Left over: 0 past the budget.

size during put(3): no permitted ordering of ordinary calls gives these results
Set up by: put(1), put(2)
  put(3)
    yields evicted 1, state [2]
      size  <- this call
        returns 1, state [2]
    returns 2, state [2, 3]
```

The last argument lists the calls that set-ups use, each as often as they like. It defaults to your
operations, followed by your attempts, and an empty list gives no set-ups. It adds nothing to the
table, or to the calls that are tried after each injection.

The starting state is checked first, and then the state after each set-up: shorter ones first, and
those of one length in the list's order. There's one table for them all. A pair is unsafe if it's
unsafe from any state, and its failure is from the first of those. A set-up's calls don't count
toward `depth` or `calls`, and each has its own `max_yields` and `max_time`.

**Set-ups multiply quickly,** and `check` doesn't merge those that reach the same state.

| Calls in the list | `setup: 1` | `setup: 2` | `setup: 3` | `setup: 4` | `setup: 6` |
|-|-:|-:|-:|-:|-:|
| 2 | 2 | 6 | 14 | 30 | 126 |
| 5 | 5 | 30 | 155 | 780 | 19,530 |
| 10 | 10 | 110 | 1,110 | 11,110 | 1,111,110 |

Each costs 1 of the budget, as does every injection from its state. So with 100 injections from each
state, the default budget covers fewer than 100 set-ups. If any is left over, every pair that isn't
unsafe is undecided, so keep the list short, or [skip](#skipping-set-ups-that-reach-nothing-new)
some. A copy of your component is held for each set-up that has yet to be extended.

**A call that's invalid in some state should answer with an error,** since set-ups try every order.
For instance, `pop` on an empty stack should reply `:done(:empty)`. If it panics, is stopped, or
replies `:refused` or `:deferred`, the whole check fails:

```text
pop fails with no nested call after push, pop: it panicked
```

## Skipping set-ups that reach nothing new

Call `check_skipping` in place of `check`, with the same arguments. The emitter in
[demo/skipping.stet](demo/skipping.stet) has 258 set-ups of up to three calls, which would run out
of budget, but they only reach 16 states.

```stet
const calls: List<Operation> = [:on(1), :on(2), :on(3), :off(1), :off(2), :emit]

fn main() {
  options = reentry.Options { setup: 3 }
  report = reentry.check_skipping(Emitter {}, [:emit], calls, policy, options, calls)
  Console.print("{report}")
}
```

```text
attempt  during emit
on(1)    safe
on(2)    safe
on(3)    safe
off(1)   UNSAFE
off(2)   UNSAFE
emit     safe

Tried 2,652 injections. Left over: 0 past the budget, 1278 past the depth and 31788 past the number of calls.
Made 60 set-ups, of which 45 reached nothing new. Left over: 0 past the budget.
…
```

A set-up *reaches nothing new* if it leaves your component in your starting state, or in one that an
earlier set-up left. It's still made, and costs 1 of the budget. But nothing is checked from it, and
the longer set-ups that begin with it are neither made nor left over. The others keep their order.
So once every state has been reached and extended, raising `setup` costs nothing more: this emitter
takes 96 set-ups at `setup: 4`, and at `setup: 50`.

**Every field is compared,** and not just what `observe` shows, since a hidden flag can change what
a later call does. So your component has to be a `Key`, as one made of integers, text, lists,
records and variants is. If it holds a Map, a Set, a Deque, a float or a stored function, call
`check_skipping_by`, with a named function after the policy that turns a state into a key:

```stet
type Club { listeners: Set<Int> = Set(), balance: F64 = 0.0 }

fn club_fields(club: Club) -> (List<Int>, u64) { (club.listeners.keys(), club.balance.bits()) }

report = reentry.check_skipping_by(Club {}, operations, attempts, policy, club_fields, options)
```

States with equal keys count as the same, so **a key that leaves out something which affects a later
call can hide a fault.** That includes the order of a Map or a Set that you loop over, so don't sort
its entries. If your component is `Bytes` and skips no field, `bytes.encode` of it is a key with
everything in it. You may leave out what has no effect, such as a log, which would otherwise make
every state new.

Each new state, or its key, is held until the check ends. A list that grows by one number at each of
10,000 set-ups takes 400 MB that way.

## What you provide

`check(start, operations, attempts, policy, options, setup_calls)` runs each of `operations` on a
copy of `start`. `attempts` are the calls that a callback may make. The last two are optional. In
each list, two calls count as one only if they're equal and also print the same, so `on_all({1, 2})`
and `on_all({2, 1})` are both made.

**A component** has two methods. Its types need `==` and have to be printable, so wrap an optional
answer in a variant of your own. Do the same for a float that may be NaN, which isn't equal to
itself.
- `run` takes an operation's steps, and calls `yield` wherever it would call outside code, with a
  value that says who is called and with what. It replies `:done(answer)`, `:deferred` or
  `:refused`. An ordinary error, such as "not enough money", is an answer. `run` has to do the same
  every time.
- `observe` returns the state that users can see. Leave out busy flags and queues of deferred calls.

**A policy** is a named function or a table. It says how to treat an attempt that's made while a
running operation is paused at a callback. If several are running, the strictest answer wins. A
deferred call waits for the outermost running operation that defers it, and no further.

| Treatment | The component has to |
|-|-|
| `:allow` | Run the call. Every call's answer and callbacks, and the final state, must match a permitted ordering of ordinary calls. |
| `:defer` | Reply `:deferred` without yielding or any other visible effect, and carry the call out exactly once, after the steps of the operation that it waits for, and before that returns, in the order given below. The answer that it has then is ignored, since no caller gets it, but its callbacks and effects count. |
| `:refuse` | Reply `:refused` without yielding, and go on as if the call had never been made. |

Calls that wait for the same operation form a queue, and go in the order that they were made. A call
that a deferred call defers joins the end of that queue, so the one that deferred it doesn't wait
for it. If `a` defers `b` and `c`, and then `b` defers `d`, they take effect as `a, b, c, d`.

**Options** are passed as in `reentry.Options { depth: 3 }`.

| Option | Default | Meaning |
|-|-|-|
| `depth` | 2 | How deep calls may nest. |
| `calls` | The larger of `depth` and 2 | How many calls one injection may have, whether nested or in turn. A number that you give is used as it is, even 0 or 1. A fault that needs more calls is missed, such as a queue with room for just two when `calls` is 2. |
| `setup` | 0 | The most calls that a set-up may have. |
| `budget` | 10,000 | How many injections to try and set-ups to make, in all. From each state, injections with fewer calls go first. |
| `orderings` | `:linearizable` | A nested call may count as before or after those that it's inside, and other calls keep their order. With `:outer_first` it has to count as after. `:any_order` only keeps a deferred call after the calls that ended before it ran. |
| `max_yields` | 1,000 | A run is stopped once it has yielded more than this for each of its calls. |
| `max_time` | 1s | A run is stopped once it has used this much CPU time, or if it's still waiting, as for a lock, this long after it began. |

## What you get

`report.pairs()` has each outer operation with each attempt, and `report.pair(outer, attempt)` finds
one, preferring calls that print as those you gave. Its `verdict()` is one of these:

| Verdict | Meaning |
|-|-|
| `:safe` | Within `depth`, `calls` and `setup`, that attempt never made a passing run fail, and wasn't found to be treated wrongly in one that already failed. It may still fail after a call that's unsafe. |
| `:unsafe` | It did, or it was. `pair.failure` has the `fault`, the `setup` that came first, the `trace`, and the nested `calls`, of which the last is the one that fails. |
| `:undecided` | Nothing failed, but the budget ran out. |
| `:unreachable` | Nothing could be injected from any state, as when the outer operation never yields. |

**Read the whole failure, and test the whole report.** The unsafe call may only reveal another's
fault. If a deferred `set` takes effect early in a field that isn't observed, and an allowed `get`
then answers it, `get` is unsafe and `set` is safe. So expect `report.is_safe()`, and not just one
pair's verdict.

`report.is_safe()` is true if some pair is safe, and none is unsafe or undecided. `report.tried()`
counts the injections, and `report.left_over` counts those that were found and not tried, as
`over_budget`, `over_depth` and `over_calls`. More may lie behind each of those. They're totals over
the states that were checked. If `setup` is above 0, `report.setups` has how many set-ups were
`made`, and how many were `left_over`: not made, within `setup`, and one call longer than the empty
one or than one that was made and not skipped. If you also asked to skip, `report.skipped_setups`
has how many of those made reached nothing new, and otherwise it's none. A report or the options may
gain a field in any release, so a pattern for one should end with `..`.

A nested call that makes a passing run panic or hang is unsafe. Such a stop is also logged, and
fails a Stet test unless that calls `sim.allow_panics`. An injection that fails without its last
call too may be played several times, so it can be stopped more than once. That call isn't blamed
for a difference that comes only from a NaN or from running out of time. To tell, values that hold a
NaN are compared by how they print, and the runs are played again with three times `max_time`.

**A run that ran out of time is still extended** at every callback that it reached, and each of
those injections may take several times `max_time`. One operation that retries every 10 ms, with two
attempts, took over 6 minutes by default. The remedy is to lower `max_time`, which cuts both the
callbacks and the time for each. Or pass `calls: 1` until you've mended the loop.

To find hidden damage, each listed call is made once more after every injection. Those runs can be
stopped too, so a listed call that hangs by itself costs several times `max_time` for each
injection. The remedy is to lower `max_time`: one such check of 18 injections took 49 s by default,
and 1 s at 20ms, with the same table. Damage that takes more than one further call or injection to
show is missed.

An injection with a refused or deferred call is also repeated from the state that it left, inside
each operation or attempt that yields there. That finds a queue that's never emptied. Repeats can be
stopped too, and aren't counted as injections.
- **If no listed operation can take the calls again, nothing can show.** A cache's `put(3)` only
  yields the first time, so list `put(4)` too.
- If one callback made the calls, and one of them was deferred, they're repeated at every yield.
  Otherwise they're only repeated at the same yields, counting from the first.
- So keep a deferring operation's yields few. With four attempts and `calls: 1`, one that yields 100
  times takes 0.3 s, and one that yields 1,000 times takes over 3 minutes.

Deferred calls are only told apart by their callbacks and the observed state. So once one has been
lost, repeated or reordered, a later call in that run may be blamed wrongly. Mend the failure with
the fewest calls first, and check again.

`check` itself fails with `FailsAlone` if an operation or a set-up's call goes wrong with nothing
injected, as when it panics or replies `:refused` or `:deferred`.
If other calls came before it, the error is `FailsAfterSetup`, whose `setup` lists them.
An operation that never yields is only checked by itself, and not by the calls that might follow it.
The check fails with `Canceled` if its task is canceled.

A million injections into the demo's emitter take 20 to 55 seconds, and under 40 MB. A million
set-ups of four of its calls, with nothing to inject, take about 10 seconds and 100 MB. A
million set-ups that each reach a new list of up to ten numbers take 5 seconds and 110 MB, or 240 MB
if you ask to skip. Checking 40 operations that never yield from each of 9,000 states takes half a
second, and that grows in step with their number.

## What's proved and what's tested

A *run* is one outer operation, with any calls that are injected into it. An *opportunity* is a
moment in a run when a callback could make a call.

The proofs are for any component, with or without skipping. They all have these limits:
- **"The same" means `==`,** which ignores the order of a Map or a Set. So a change in that order
  alone isn't seen in an observed state, an answer or a callback. If the order matters, use a
  List. Two listed calls are only the same if they also print the same.
- They trust the package's record of what happened in each run, which is only tested.
- They're about checks that return a report. It's only tested that `check` fails just when it
  should, that it returns the proved table and counts unchanged, and how they print.

**Which injections are tried,** from each state
- Proved: each run is extended by every attempt, at every opportunity after its last call began,
  within `depth` and `calls`. If the budget prevents that, none of the outer operation's pairs is
  called safe.
- Proved: no other injection is tried, none is tried twice, and no more are tried than the budget.
- Proved: each pair counts exactly its own injections. An injection that's found and not tried is
  counted once as left over.
- Proved: the limits that are worked out from your options have your `depth`, and your `calls` if
  you gave it. If you didn't, they allow at least two calls, and at least `depth`.
- Only tested: that a run makes each of its calls at the right place and records every opportunity,
  that a repeat stays within `depth` and `calls` too, and that each option other than `budget`
  reaches the code that uses it.

**Set-ups**
- Proved: no set-up is made twice or is longer than `setup`, shorter ones come first, and each is
  made by one ordinary call from the state that a shorter one left.
- Proved: unless the budget is used up, every sequence of the list's calls within `setup` is made,
  or begins with one that was skipped. Those left over are counted exactly, and then every pair that
  isn't unsafe is undecided.
- Proved: set-ups and injections together never exceed the budget.
- Proved: there's one whole check for the starting state and one for each set-up that's made and
  not skipped, and the counts are their totals. A pair is unsafe just if one of those checks calls
  it so, and has the failure from the first, with that set-up's calls.
- Only tested: that each of those checks begins from the state that its set-up left, and so agrees
  with one begun there by hand. So is that raising `setup` never hides or changes a failure.
- Only tested: which calls are in the list, the order among set-ups of one length, and what the
  errors hold.

**Skipping**
- Proved: a set-up is skipped just if its state has the same key as the starting state or an earlier
  set-up's. That proof is for the key in demo/skipping.stet, and other keys are only tested.
- Proved: nothing is injected from a skipped set-up, and no longer one begins with it. Each is
  counted once, and without a key, none is skipped.
- Only tested: that `check` uses no key, that `check_skipping_by` uses yours, and that
  `check_skipping` uses the whole component and passes on its arguments.
- Only tested: that skipping never spends more of the budget, and never loses a failure or changes a
  verdict that wasn't undecided. Nothing checks that a key of yours tells your states apart.

**Verdicts**
- Proved: every listed operation has a pair with every listed attempt, and there are no others. A
  pair is unsafe if its attempt made a passing run fail, and is never unsafe unless one of its own
  injections failed.
- Proved: if a report is safe, something was tried, every run passed, and the budget turned nothing
  away.
- Proved: a run can only have failed if one of its nested calls belongs to an unsafe pair.
- Proved: `report.pair` finds a pair whose calls equal those asked for, if there is one, and one
  whose calls also print the same, if there is one. Its choice among the rest is only tested.
- Only tested: what a failure holds, which is its fault, its trace and its nested calls. So is that
  its last nested call is its pair's attempt, and that a NaN or running out of time gets no call
  blamed in a run that already fails.

**Refused and deferred calls**
- Proved: if an injection's last call is refused or deferred, but yields or changes the observed
  state before it replies, its pair is unsafe. That holds even if the run fails without that call,
  or panics afterward. If the state holds a NaN before and after, that's only proved of a change
  that prints. No run passes with such a call anywhere in it.
- Proved: of the policy's answers, the strictest wins, and the first that defers says which
  operation the call waits for. It's only tested that each running operation is asked, outermost
  first.
- Only tested: that a call with the wrong treatment is reported, as is a refusal whose effect comes
  later, and a deferred call that's early, lost, repeated or reordered. An effect that shows in no
  callback, answer or observed state can't be seen at all.
- Only tested: that an injection with a refused or deferred call is repeated. The tests try every
  mix of up to four allowed, deferred and refused calls in turn, and some injections of up to 100.
  Repeats inside other calls are compared with a search by hand of every two yields.

**Allowed calls**
- Proved: an ordering that's found has each call once and keeps the order that `orderings` asks for.
  Made as ordinary calls, each from the state that the last one left, they gave the same callbacks,
  and the same answers wherever one was recorded.
- Only tested: the record of when each call ran and whether it was deferred, that just a deferred
  call's answer is left out of it, that a run fails unless an ordering is found, that the final
  state and the calls after it match too, and that one is found whenever it exists. So it's only
  tested that a sound component is never called unsafe.

**Checked at run time:** that a run's opportunities come in order, and some indexes and counters.
These would panic on a bug in the package.

**The tests** compare the counts, the verdicts and the sizes of the failures with a slow model that
tries every permutation (tests/generated/model.tests). Its components are generated, and either keep a
generated policy or break a refusal or a deferral in one of eight ways. With set-ups, reports are
also compared with checks begun by hand from each state, on any budget, with and without skipping.
Hand-written components cover 15 sound and faulty event buses, mistreated calls in runs that already
fail, damage that only a later call or a second injection shows, NaNs, panics, endless loops and
endless waits.
