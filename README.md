# reentry

This Stet package tests what happens when a component's callbacks call back into it, as when a
listener unsubscribes in the middle of an event. It injects calls wherever the component calls
outside code, and checks each outcome against your policy of allowing, deferring or refusing them.
You get a table of safe and unsafe pairs, with the nested call that fails.

## A first check

Run `stet add DIR me/reentry` in your project, where DIR is this folder. Then write `may use tasks`,
indented, below its entry in package.stet. It runs your component in a task, so that it can report a
panic.

This account pays out before it takes the money off the balance. Save it as src/main.stet, and run
`stet run`. In this folder, `stet run demo/account.stet` does the same.

```stet
import me/reentry { Component, Reply, Treatment }

type Operation = withdraw(Int) | balance
type Account { balance: Int }

Account is Component {
  fn run(edit self, operation: Operation, yield: fn(edit Account, Text)) -> Reply<Int> {
    :withdraw(amount) = operation else return :done(@balance)
    if amount > @balance { return :done(0) }
    yield(edit self, "pay {amount}")
    @balance -= amount
    :done(amount)
  }

  fn observe(self) -> Int { @balance }
}

fn policy(_running: Operation, _callback: Text, _attempt: Operation) -> Treatment { :allow }

fn main() {
  report = reentry.check(Account { balance: 10 }, [:withdraw(7)], [:balance, :withdraw(7)], policy)
  Console.print("{report}")
}
```

```text
attempt      during withdraw(7)
balance      safe
withdraw(7)  UNSAFE

Tried 8 injections. Left over: 0 past the budget, 2 past the depth and 18 past the number of calls.

withdraw(7) during withdraw(7): no permitted ordering of ordinary calls gives these results
  withdraw(7)
    yields pay 7, state 10
      withdraw(7)  <- this call
        yields pay 7, state 10
        returns 7, state 3
    returns 7, state -4
```

The nested withdrawal left the balance at -4, which two ordinary ones never would. In a test, write
`expect report.is_safe()`. [demo/main.stet](demo/main.stet) checks an event emitter, and then mends
it by deferring and refusing calls.

## What you provide

`check(start, operations, attempts, policy, options, setup_calls)` runs each of `operations` on a
copy of `start`. `attempts` are the calls that a callback may make. The last two arguments are
optional. In each list, two calls count as one only if they're equal and also print the same.

An *opportunity* is a moment when a callback could make a call. An *injection* is one or more
attempts, each at an opportunity, and a *run* is an outer operation with any such calls inside it.

**A component** has two methods. Its types need `==` and have to be printable, so wrap an optional
answer in a variant of your own.
- `run` takes an operation's steps, and calls `yield` wherever it would call outside code, with a
  value that says who is called and with what. It replies `:done(answer)`, `:deferred` or
  `:refused`. An ordinary error, such as "not enough money", is an answer. `run` has to do the same
  every time.
- `observe` returns the state that users can see. Leave out busy flags and queues of deferred calls.

**A policy** is a named function or a table. It says how to treat an attempt that's made while a
running operation is paused at a callback. If several are running, the strictest answer wins. A
deferred call waits for the outermost running operation that defers it, and no further.

| Treatment | The component has to |
|-|-|
| `:allow` | Run the call. Every call's answer and callbacks, and the final state, must match a permitted ordering of ordinary calls. |
| `:defer` | Reply `:deferred` without yielding or any other visible effect, and carry the call out exactly once, after the steps of the operation that it waits for, and before that returns, in the order given below. The answer that it has then is ignored, since no caller gets it, but its callbacks and effects count. |
| `:refuse` | Reply `:refused` without yielding, and go on as if the call had never been made. |

Calls that wait for the same operation form a queue, and go in the order that they were made. A call
that one of them defers joins its end. If `a` defers `b` and `c`, and then `b` defers `d`, they
take effect as `a, b, c, d`.

**Options** are passed as in `reentry.Options { depth: 3 }`.

| Option | Default | Meaning |
|-|-|-|
| `depth` | 2 | How deep calls may nest. |
| `calls` | The larger of `depth` and 2 | How many calls one injection may have, whether nested or in turn. A number that you give is used as it is, even 0 or 1. |
| `setup` | 0 | The most calls that a [set-up](#set-ups) may have. |
| `budget` | 10,000 | How many injections to try and set-ups to make, in all. From each state, injections with fewer calls go first. |
| `orderings` | `:linearizable` | A nested call may count as before or after those that it's inside, and other calls keep their order. With `:outer_first` it has to count as after. `:any_order` only keeps a deferred call after the calls that ended before it ran. |
| `max_yields` | 1,000 | A run is stopped once it has yielded more than this for each of its calls. |
| `max_time` | 1s | A run is stopped once it has used this much CPU time, or if it's still waiting, as for a lock, this long after it began. |

## Reading the report

`report.is_safe()` is true if some pair is safe, and none is unsafe or undecided. `report.pairs()`
has each outer operation with each attempt, and `report.pair(outer, attempt)` finds one, preferring
calls that print as those you gave. Its `verdict()` is one of these:

| Verdict | Meaning |
|-|-|
| `:safe` | Within `depth`, `calls` and `setup`, that attempt never made a passing run fail, and wasn't found to be treated wrongly in one that already failed. It may still fail after a call that's unsafe. |
| `:unsafe` | It did, or it was. `pair.failure` has the `fault`, the `setup` that came first, the `trace`, and the nested `calls`, of which the last is the one that fails. |
| `:undecided` | Nothing failed, but the budget ran out. |
| `:unreachable` | Nothing could be injected from any state, as when the outer operation never yields. |

**Read the whole failure, and test the whole report.** The unsafe call may only reveal another's
fault. If a deferred `set` takes effect early in a field that isn't observed, and an allowed `get`
then answers it, `get` is unsafe and `set` is safe. So expect `report.is_safe()`, and not just one
pair's verdict.

`report.tried()` counts the injections. `report.left_over` counts those that were found and not
tried, as `over_budget`, `over_depth` and `over_calls`, and more may lie behind each. A report or
the options may gain a field in any release, so a pattern for one should end with `..`.

A nested call is unsafe if it makes a passing run panic or hang, or if its damage shows afterward.
To find that damage, each listed call is made once more after every injection. An injection with a
refused or deferred call is also *repeated* from the state that it left, inside each operation or
attempt that yields there, which finds a queue that's never emptied. Repeats aren't counted as
injections.

**`check` itself fails** with `FailsAlone` if an operation or a set-up's call goes wrong with
nothing injected, as when it panics, is stopped, or replies `:refused` or `:deferred`. If other
calls came before it, the error is `FailsAfterSetup`, whose `setup` lists them. It fails with
`Canceled` if its task is canceled.

## Set-ups

A fault may only show from some states. A *set-up* is a sequence of ordinary calls that's made from
your starting state before the outer operation, with nothing injected. The cache in
[demo/cache.stet](demo/cache.stet) only calls its listener when it's full, so from empty its pair
would be unreachable.

```stet
options = reentry.Options { setup: 2 }
report = reentry.check(Cache {}, [:put(3)], [:size], policy, options, [:put(1), :put(2)])
```

With these set-ups, the pair is unsafe, and its failure says "Set up by: put(1), put(2)".

The last argument lists the calls that set-ups use, each as often as they like. It defaults to your
operations, followed by your attempts, and an empty list gives no set-ups. It adds nothing to the
table, or to the calls that are tried after each injection.

The starting state is checked first, and then the state after each set-up: shorter ones first, and
those of one length in the list's order. The counts are totals. A pair is unsafe if it's unsafe from
any state, and its failure is from the first of those. A set-up's calls don't count toward `depth`
or `calls`, and each has its own `max_yields` and `max_time`.

If `setup` is above 0, `report.setups` has how many set-ups were `made`, and how many were
`left_over`. Those weren't made, are within `setup`, and are one call longer than the empty one or
than one that was made and not skipped. If any is left over, every pair that isn't unsafe is
undecided.

**A call that's invalid in some state should answer with an error,** since set-ups try every order.
For instance, `pop` on an empty stack should reply `:done(:empty)`, or the whole check will fail.

### Skipping set-ups that reach nothing new

Call `check_skipping` in place of `check`, with the same arguments. The emitter in
[demo/skipping.stet](demo/skipping.stet) has 258 set-ups of up to three calls, which would run out
of budget. With skipping it takes 60, since they only reach 16 states.

A set-up *reaches nothing new* if it leaves your component in your starting state, or in one that an
earlier set-up left. It's still made, and costs 1 of the budget. But nothing is checked from it, and
the longer set-ups that begin with it are neither made nor left over. The others keep their order.
So once every state has been reached and extended, raising `setup` costs nothing more.
`report.skipped_setups` counts those skipped, and is none without skipping or at `setup: 0`.

**Every field is compared,** and not just what `observe` shows, since a hidden flag can change what
a later call does. So your component has to be a `Key`, as one made of integers, text, lists,
records and variants is. If it holds a Map, a Set, a Deque, a float or a stored function, call
`check_skipping_by`, with a named function after the policy that turns a state into a key:

```stet
type Club { listeners: Set<Int> = Set(), balance: F64 = 0.0 }

fn club_fields(club: Club) -> (List<Int>, u64) { (club.listeners.keys(), club.balance.bits()) }

report = reentry.check_skipping_by(Club {}, operations, attempts, policy, club_fields, options)
```

States with equal keys count as the same. You may leave out what has no effect, such as a log, which
would otherwise make every state new.

## Limits and their remedies

### Faults that can be missed
- **A fault may need more calls than `depth` or `calls` allows,** as a queue with room for just two
  does when `calls` is 2. Raise those options, or `setup` if it needs another state.
- **Damage that takes more than one further call or injection to show is missed.** So is an effect
  that shows in no callback, answer or observed state. Observe more, or list a call that shows it.
- **`==` ignores the order of a Map or a Set,** so a change in that order alone isn't seen in an
  observed state, an answer or a callback. If the order matters, use a List.
- **A repeat shows nothing unless a listed operation can take the calls again.** A cache's `put(3)`
  only yields the first time, so list `put(4)` too.
- **Calls are only repeated at every yield if one callback made them all, and one was deferred.**
  Otherwise they're only repeated at the same yields, counting from the first.
- **An operation that never yields is only checked by itself,** and not by the calls that might
  follow it.
- **A key for skipping can hide a fault if it leaves out something that affects a later call.** That
  includes the order of a Map or a Set that you loop over, so don't sort its entries. If your
  component is `Bytes` and skips no field, `bytes.encode` of it is a key with everything in it.

### Results and messages that can mislead
- **A float that may be NaN isn't equal to itself,** so wrap it in a variant of your own. In a run
  that fails without its last call too, that call isn't blamed for a difference that comes only from
  a NaN or from running out of time. To tell, values that hold a NaN are compared by how they print,
  and the runs are played again with three times `max_time`.
- **Deferred calls are only told apart by their callbacks and the observed state.** Once one has
  been lost, repeated or reordered, a later call in that run may be blamed wrongly. Mend the failure
  with the fewest calls first, and check again.
- **Each run that's stopped is logged,** and fails a Stet test unless that calls `sim.allow_panics`.
  Allow for several, since later calls and repeats can be stopped too, and an injection that fails
  without its last call may be played several times.
- **`stet check` tells your program of one unproved guard in this package.** It's the guard on the
  stack's depth as calls nest. Your `depth` limits that, but the compiler can't prove it, since the
  calls go through your `run`. You needn't do anything.

### Checks that are slow or large
- **A run that ran out of time is still extended** at every callback that it reached, and each of
  those injections may take several times `max_time`. One operation that retries every 10 ms, with
  two attempts, took over 6 minutes by default. Lower `max_time`, which cuts both the callbacks and
  the time for each, or pass `calls: 1` until you've mended the loop.
- **A listed call that hangs by itself costs several times `max_time` for each injection.** Lower
  `max_time`. One such check of 18 injections took 49 s by default, and 1 s at 20ms, with the same
  table.
- **Repeating at every yield is slow,** so keep a deferring operation's yields few. With four
  attempts and `calls: 1`, one that yields 100 times takes 0.3 s, and one that yields 1,000 times
  takes over 3 minutes.
- **Set-ups multiply quickly,** and `check` doesn't merge those that reach the same state. Two calls
  give 126 set-ups at `setup: 6`, five give 19,530, and ten give 1,111,110. Each costs 1 of the
  budget, as does every injection from its state. So with 100 injections from each state, the
  default budget covers fewer than 100 set-ups. Keep the list short, or skip some.
- **Set-ups hold memory.** A copy of your component is held for each that has yet to be extended. If
  you skip, each new state or its key is also held until the check ends. A list that grows by one
  number at each of 10,000 set-ups takes 400 MB that way.

These large checks show what to expect otherwise.

| Check | Time | Memory |
|-|-|-|
| A million injections into the demo's emitter | 20 to 55 s | Under 40 MB |
| A million set-ups of four of its calls, with nothing to inject | About 10 s | 100 MB |
| A million set-ups that each reach a new list of up to ten numbers | 5 s | 110 MB, or 240 MB if you skip |
| 40 operations that never yield, from each of 9,000 states | 0.5 s, in step with their number | |

## What's proved and what's tested

The proofs are for any component, with or without skipping. They all have these limits:
- "The same" means `==`. Two listed calls are only the same if they also print the same.
- They trust the package's record of what happened in each run, which is only tested.
- They're about checks that return a report. It's only tested that `check` fails just when it
  should, that it returns the proved table and counts unchanged, and how they print.

**Which injections are tried,** from each state
- Proved: each run is extended by every attempt, at every opportunity after its last call began,
  within `depth` and `calls`. If the budget prevents that, none of the outer operation's pairs is
  called safe.
- Proved: no other injection is tried, none is tried twice, and no more are tried than the budget.
- Proved: each pair counts exactly its own injections. An injection that's found and not tried is
  counted once as left over.
- Proved: the limits that are worked out from your options have your `depth`, and your `calls` if
  you gave it. If you didn't, they allow at least two calls, and at least `depth`.
- Only tested: that a run makes each of its calls at the right place and records every opportunity,
  that a repeat stays within `depth` and `calls` too, and that each option other than `budget`
  reaches the code that uses it.

**Set-ups**
- Proved: no set-up is made twice or is longer than `setup`, shorter ones come first, and each is
  made by one ordinary call from the state that a shorter one left.
- Proved: unless the budget is used up, every sequence of the list's calls within `setup` is made,
  or begins with one that was skipped. Those left over are counted exactly, and then every pair that
  isn't unsafe is undecided.
- Proved: set-ups and injections together never exceed the budget.
- Proved: there's one whole check for the starting state and one for each set-up that's made and not
  skipped, and the counts are their totals. A pair is unsafe just if one of those checks calls it
  so, and has the failure from the first, with that set-up's calls.
- Only tested: that each of those checks begins from the state that its set-up left, and so agrees
  with one begun there by hand. So is that raising `setup` never hides or changes a failure.
- Only tested: which calls are in the list, the order among set-ups of one length, and what the
  errors hold.

**Skipping**
- Proved: a set-up is skipped just if its state has the same key as the starting state or an earlier
  set-up's. That proof is for the key in demo/skipping.stet, and other keys are only tested.
- Proved: nothing is injected from a skipped set-up, and no longer one begins with it. Each is
  counted once, and without a key, none is skipped.
- Only tested: that `check` uses no key, that `check_skipping_by` uses yours, and that
  `check_skipping` uses the whole component and passes on its arguments.
- Only tested: that skipping never spends more of the budget, and never loses a failure or changes a
  verdict that wasn't undecided. Nothing checks that a key of yours tells your states apart.

**Verdicts**
- Proved: every listed operation has a pair with every listed attempt, and there are no others. A
  pair is unsafe if its attempt made a passing run fail, and is never unsafe unless one of its own
  injections failed.
- Proved: if a report is safe, something was tried, every run passed, and the budget turned nothing
  away.
- Proved: a run can only have failed if one of its nested calls belongs to an unsafe pair.
- Proved: `report.pair` finds a pair whose calls equal those asked for, if there is one, and one
  whose calls also print the same, if there is one. Its choice among the rest is only tested.
- Only tested: what a failure holds, which is its fault, its trace and its nested calls. So is that
  its last nested call is its pair's attempt, and that a NaN or running out of time gets no call
  blamed in a run that already fails.

**Refused and deferred calls**
- Proved: if an injection's last call is refused or deferred, but yields or changes the observed
  state before it replies, its pair is unsafe. That holds even if the run fails without that call,
  or panics afterward. If the state holds a NaN before and after, that's only proved of a change
  that prints. No run passes with such a call anywhere in it.
- Proved: of the policy's answers, the strictest wins, and the first that defers says which
  operation the call waits for. It's only tested that each running operation is asked, outermost
  first.
- Only tested: that a call with the wrong treatment is reported, as is a refusal whose effect comes
  later, and a deferred call that's early, lost, repeated or reordered.
- Only tested: that an injection with a refused or deferred call is repeated. The tests try every
  mix of up to four allowed, deferred and refused calls in turn, and some injections of up to 100.
  Repeats inside other calls are compared with a search by hand of every two yields.

**Allowed calls**
- Proved: an ordering that's found has each call once and keeps the order that `orderings` asks for.
  Made as ordinary calls, each from the state that the last one left, they gave the same callbacks,
  and the same answers wherever one was recorded.
- Only tested: the record of when each call ran and whether it was deferred, that just a deferred
  call's answer is left out of it, that a run fails unless an ordering is found, that the final
  state and the calls after it match too, and that one is found whenever it exists. So it's only
  tested that a sound component is never called unsafe.

**Checked at run time:** that a run's opportunities come in order, and some indexes and counters.
These would panic on a bug in the package.

**The tests** compare the counts, the verdicts and the sizes of the failures with a slow model that
tries every permutation (tests/generated/model.tests). Its components are generated, and either keep
a generated policy or break a refusal or a deferral in one of eight ways. With set-ups, reports are
also compared with checks begun by hand from each state, on any budget, with and without skipping.
Hand-written components cover 15 sound and faulty event buses, mistreated calls in runs that already
fail, damage that only a later call or a second injection shows, NaNs, panics, endless loops and
endless waits.

To work on the package, start with the map of its code at the top of [reentry.stet](reentry.stet).
`stet prove --thorough` runs the proofs, and `stet test --thorough` runs the tests.
