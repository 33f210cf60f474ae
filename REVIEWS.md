# Reviews

## 2027-01-08, at 1a335f5

I read the code, and called the package from a separate program that added it as README.md says.
That program also released. These behaved as README.md says: the skipping example, a nested call
that causes endless yields, endless recursion or endless allocation, emitters of 10 to 1,000
listeners, empty lists, budgets of 0 and 1, the largest value of each option but `calls`, a
`bytes.encode` key for a Map's order, and pausing the process for longer than `max_time`.

### Bugs

**1. Two different calls that are `==` count as one, so a faulty component is called safe.**
- Input: the emitter of demo/skipping.stet, with an operation `on_all(Set<Int>)` that subscribes
  each member in the Set's order. It starts empty. The operation is `emit`, the attempt is `off(2)`,
  the policy allows everything, and `setup` is 1. Set-ups use `on_all(Set.of([1, 2]))` and
  `on_all(Set.of([2, 1]))`, in that order.
- Right answer: 2 set-ups are made, and the pair is unsafe, set up by the second. The calls print
  differently and leave different states. A check begun by hand from `[2, 1]` calls the pair unsafe,
  so rule 11 in NOTES.md says that this one must.
- What it did: `check` and `check_skipping` both call the pair safe, with 1 set-up made and none
  left over. `is_safe()` is true. With the list reversed, `check` calls it unsafe. Listed as
  attempts or as operations, the second call is silently missing from the table too.

**2. With many operations, a check takes minutes even if it injects nothing.** This one is minor.
- Input: README.md's cache with room for 8 keys. The operations are `put(0)` to `put(99)`, the
  attempt is `size`, and `setup` is 8. All else has its default.
- Right answer: the same report in seconds. It takes 10,000 set-ups and under a million ordinary
  calls from their states, and README.md gives about 10 s for a million set-ups.
- What it did: `check_skipping` took 168 s to print "Tried 0 injections". `check` took 2 s with 10
  operations, 7 s with 20 and 26 s with 40.

### For the owner to decide

1. **Should a change in the order of an observed Map or Set count?** A cache observes its Map. A
   refused `touch(1)` still turns `{ 1, 2 }` into `{ 2, 1 }`, which changes the key that's oldest.
   The pair is called safe, unless a listed call such as `oldest` shows the order. README.md now
   says so.
2. **When is a call due that a deferred call defers?** Under a policy that defers everything, `a`
   defers `b` and `c`, and then `b` defers `d`. README.md's table has `d` run before `b` returns,
   which gives `a, b, d, c`. NOTES.md has them run in the order that they were made: `a, b, c, d`.
   The package follows NOTES.md, so a component with a queue for each operation is safe at the
   default `calls`, and unsafe at 3.
3. **Are these gaps acceptable?** README.md or NOTES.md names each. In each, `is_safe()` was true
   of a faulty component:
   - A queue drops its third deferred call. `calls: 3` finds it.
   - A refused call's damage takes three more ordinary calls to show. `setup: 3` doesn't find it.
   - A refused call's damage shows only in a call that's listed just for set-ups.
   - A key for `check_skipping_by` leaves out a flag. `check_skipping` finds the fault.
4. **Do large values of `calls` have to be fast?** To find that a queue has room for only 1,024
   took 2.5 s, and for 4,096 it took 149 s and 576 MB. With `:any_order`, `calls: 12` and two
   attempts whose updates are lost, a check took 48 s.
