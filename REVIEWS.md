# Reviews

## 2027-01-08, at 1a335f5

I read the code, and called the package from a separate program that added it as README.md says.
That program also released. These behaved as README.md says: the skipping example, a nested call
that causes endless yields, endless recursion or endless allocation, emitters of 10 to 1,000
listeners, empty lists, budgets of 0 and 1, the largest value of each option but `calls`, a
`bytes.encode` key for a Map's order, and pausing the process for longer than `max_time`.

### Bugs

**1. Two different calls that are `==` count as one, so a faulty component is called safe.**
- Input: the emitter of demo/skipping.stet, with an operation `on_all(Set<Int>)` that subscribes
  each member in the Set's order. It starts empty. The operation is `emit`, the attempt is `off(2)`,
  the policy allows everything, and `setup` is 1. Set-ups use `on_all(Set.of([1, 2]))` and
  `on_all(Set.of([2, 1]))`, in that order.
- Right answer: 2 set-ups are made, and the pair is unsafe, set up by the second. The calls print
  differently and leave different states. A check begun by hand from `[2, 1]` calls the pair unsafe,
  so rule 11 in NOTES.md says that this one must.
- What it did: `check` and `check_skipping` both call the pair safe, with 1 set-up made and none
  left over. `is_safe()` is true. With the list reversed, `check` calls it unsafe. Listed as
  attempts or as operations, the second call is silently missing from the table too.

**2. With many operations, a check takes minutes even if it injects nothing.** This one is minor.
- Input: README.md's cache with room for 8 keys. The operations are `put(0)` to `put(99)`, the
  attempt is `size`, and `setup` is 8. All else has its default.
- Right answer: the same report in seconds. It takes 10,000 set-ups and under a million ordinary
  calls from their states, and README.md gives about 10 s for a million set-ups.
- What it did: `check_skipping` took 168 s to print "Tried 0 injections". `check` took 2 s with 10
  operations, 7 s with 20 and 26 s with 40.

### For the owner to decide

1. **Should a change in the order of an observed Map or Set count?** A cache observes its Map. A
   refused `touch(1)` still turns `{ 1, 2 }` into `{ 2, 1 }`, which changes the key that's oldest.
   The pair is called safe, unless a listed call such as `oldest` shows the order. README.md now
   says so.
2. **When is a call due that a deferred call defers?** Under a policy that defers everything, `a`
   defers `b` and `c`, and then `b` defers `d`. README.md's table has `d` run before `b` returns,
   which gives `a, b, d, c`. NOTES.md has them run in the order that they were made: `a, b, c, d`.
   The package follows NOTES.md, so a component with a queue for each operation is safe at the
   default `calls`, and unsafe at 3.
3. **Are these gaps acceptable?** README.md or NOTES.md names each. In each, `is_safe()` was true
   of a faulty component:
   - A queue drops its third deferred call. `calls: 3` finds it.
   - A refused call's damage takes three more ordinary calls to show. `setup: 3` doesn't find it.
   - A refused call's damage shows only in a call that's listed just for set-ups.
   - A key for `check_skipping_by` leaves out a flag. `check_skipping` finds the fault.
4. **Do large values of `calls` have to be fast?** To find that a queue has room for only 1,024
   took 2.5 s, and for 4,096 it took 149 s and 576 MB. With `:any_order`, `calls: 12` and two
   attempts whose updates are lost, a check took 48 s.

## 2027-01-08, at 2ba629e

A second review, which looks where the first didn't. I called the package from a separate program.
6,000 generated state machines, which panic, yield too often or reply at random when nested, were
checked with and without skipping, under random policies and options. The package never panicked.
Each of their 26,999 failures ended with its pair's attempt, within `depth` and `calls`, and
skipping never spent more or changed a decided verdict. 200 checks at once all gave the same report.
The rest was by hand. Options that aren't given have their defaults.

### Bugs

**1. A deferred call that takes effect twice is called safe, if the outer operation only yields the
first time that it's called.**
- Input: a full cache with the keys `[1, 2]` and a total of 0, both observed. `put(k)` does nothing
  if k is there, and otherwise replaces the oldest key and yields. `charge(n)` adds n to the total.
  During a `put`, it's queued, sets a flag and replies `:deferred`. After its yield, a `put` that
  finds the flag set clears it and adds up the queue, but never empties the queue. The operations
  are `put(3)` and `put(4)`, the attempt is `charge(1)`, and the policy defers everything. `setup`
  is 3, and `depth` and `calls` are 4.
- Right answer: unsafe, by rule 4 in NOTES.md and the spec's "exactly once". One `charge(1)` during
  `put(3)` and one during `put(4)` leave a total of 3. That takes just one further injection, and
  README.md only warns of damage that takes more than one.
- What it did: both pairs are safe, `is_safe()` is true, and the text is the same as for a cache
  that empties its queue. If `put` yields even when the key is there, both are unsafe.

**2. A call that's properly refused is called unsafe at random, and its failure shows another call.**
- Input: `send` opens a link and yields. Then, while the link is closed, it computes for about 45 ms
  and yields again. `close` closes the link, and is allowed. `configure` does nothing, and is
  refused during `send`, as the policy says. Whether the link is open is observed. The operation is
  `send`, and the attempts are `close` and `configure`.
- Right answer: `close` is unsafe, since `send` never ends, and `configure` is safe every time. In a
  run that already fails, NOTES.md only blames a call that's itself treated wrongly. By rule 7, an
  unsafe pair also comes with the nested call that fails.
- What it did: `configure` was unsafe in 1 of 6 runs of the same program, and in 3 of 6 with a tenth
  of the work and a `max_time` of 100ms. The fault says that the same calls gave unequal results.
  `failure.calls` is just `[close]`, the trace has no `configure`, and "<- this call" marks `close`.
- The same wrong call is shown every time with a NaN. `publish` yields, and then reads a list's
  first item. A nested `drain` is allowed, empties the list and answers NaN, so `publish` panics. A
  nested `close` is properly refused. The failure of `close` has only `drain` in it.

**3. A sound component is called unsafe for a deferred call's answer, which nobody gets.**
- Input: a total starts at 5 and is observed. `add(n)` adds n, yields "added", and answers the total
  as it is then. `reset` sets it to 0. `flush` yields, defers any `add` that's made there, and then
  carries those out in order. `flush` and `reset` answer 0. The policy defers `add` during `flush`,
  and allows all else. The operation is `flush`, and the attempts are `add(1)` and `reset`.
- Right answer: both pairs are safe, by rules 5 and 6. In the run that it shows for `reset`, a
  deferred `add(1)` yields and `reset` is called there. The ordinary calls `flush, add(1), reset`
  give the same callbacks, the same answers to `flush` and `reset`, and the same final state. The
  `add(1)` only ever replied `:deferred`.
- What it did: both are unsafe, with "no permitted ordering of ordinary calls gives these results",
  and nothing in either trace shows why. If `add` answers 0, both are safe, though the run above is
  no different.

### For the owner to decide

1. **Which pair should be unsafe when one call only reveals another's fault?** A deferred `set(1)`
   changes an unobserved field at once, and an allowed `get` in the same callback answers it. The
   table has `set(1)` safe and `get` unsafe, with the fault that a deferred call went wrong. That
   fits README.md's verdicts, but someone who tests only the pair with `set(1)` sees it pass.
2. **Should a run that ran out of time still be extended at every callback?** NOTES.md says that it
   is. With bug 2's link sleeping 10 ms between tries, a check of one operation and two attempts
   took 6 min 38 s, nearly all asleep, though its first injection finds the only fault. In such
   checks the counts also vary from one run to the next.
3. **Does `report.pair` have to be fast?** With 100 operations, 100 attempts and `calls: 1`, all
   unsafe, the check took 2.6 s and looking up each pair took 31 s. Going through `report.pairs()`
   took 6 ms.
