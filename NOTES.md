# Notes

## Open questions
- Rule 10: should calls that came from several of an operation's callbacks be repeated at every
  combination of another's yields? They're only repeated at the same yields, since the combinations
  grow exponentially with `calls`. So a fault is missed if it takes calls from several callbacks,
  and only shows at other yields.
- Is rule 10 worth its cost for an operation that defers calls at hundreds of yields? Any yield may
  be the one that shows a fault, so each is tried, and README.md has the times. Trying only some
  would take a new option.

## Rules that must always hold
1. Every injection that I can reach within my depth, calls and budget is tried, and none is tried
   twice from my starting state or after the same set-up.
2. What's left over is counted, and a pair that the budget cut short is never called safe.
3. A refused call that changes the observed state is reported.
4. A deferred call is reported unless it takes effect exactly once, after the outer operation.
5. A run passes only if some permitted ordering of ordinary calls gives the same results, and every
   run whose calls are all safe passes.
6. A component that keeps its policy is never called unsafe, unless it shows a NaN or a limit stops
   it.
7. Every unsafe pair comes with the nested call that fails, even if it makes my component panic. A
   failure's last nested call is its pair's attempt, and is the call that its trace marks.
8. Unless I lower `calls` or the budget runs out, any depth of 1 or more tries two calls in turn, so
   a second deferred call that's lost is reported.
9. Nothing is injected deeper than my depth, or with more calls than I gave.
10. A deferred call is reported if it takes effect again when the same calls are next deferred,
    inside any operation that I listed, however many calls its injection has.
11. Unless the budget runs out, a pair is unsafe exactly when a check without set-ups calls it so,
    begun by hand from my starting state or from some set-up's. That includes the set-ups that
    skipping leaves unmade, so long as any key that I give tells my states apart.
12. No set-up is made twice, set-ups and injections together never exceed the budget, and no pair is
    called safe while a set-up is left over.
13. Raising `setup` never hides a failure, whatever the budget: an unsafe pair stays unsafe with the
    same failure, unless the check itself fails.
14. When I ask to skip, a set-up that reaches nothing new costs exactly 1 of the budget: nothing is
    injected from it, and nothing is made from it.
15. Asking to skip never spends more of the budget than the same check does without it, so long as
    that check returns a report.
16. No verdict depends on the answer of a deferred call that's being carried out. Its callbacks and
    effects still count.

## Other rules
- `calls` is a limit, beside the spec's depth and budget, since a callback can make any number of
  calls in turn.
- The left-over counts are of the injections that were found and not tried, which are those one call
  longer than a run that was made. What lies behind them can't be counted.
- A pair is an outer operation, and a call that's attempted at any depth inside it.
- Deferred calls take effect in the order that they were made. A component that uses another order
  is unsafe wherever the order shows, even with `:any_order`. A call that a deferred call defers
  joins the end of the same queue.
- A deferred call waits for the outermost operation whose policy defers it, and no further.
- In a run that already fails, a call is blamed if it's itself treated wrongly: refused or deferred
  against the policy or with the wrong effect, or let in against it. An allowed call that runs
  isn't, even if its run matches no ordering or it panics. A deferred call that's lost is blamed,
  whatever jammed its queue.
- In such a run, a difference that comes only from a NaN or from running out of time is no reason to
  blame a call. Two values that hold a NaN count as the same there if they print the same. A
  difference between two runs has to show again with three times `max_time`, so a call that should
  be refused and never replies is still blamed.
- If an injection fails before it gets to its last call, though it passed without that call, the
  pair is still unsafe, and the call is shown at the last opportunity before it was due. If there
  was none, the check fails, as the operation went wrong with nothing injected.
- Once an earlier call has visibly broken the policy, a later one is only held to its own reply. If
  that's `:deferred`, it may wait for any operation that it's inside, if the component would let it
  in once that has returned.
- A NaN doesn't equal another, so a call that makes a passing run show one is unsafe, with the fault
  `:not_repeatable`.
- A callback counts as an effect, so a call mustn't yield as it's being refused or deferred.
- After each injection, every listed operation is tried once more as an ordinary call, and has to
  behave as it would have after the matching ordinary calls. If it's stopped both times, its
  callbacks and states until then have to match, or if both ran out of time, those that both
  reached.
- An injection with a refused or deferred call is also made a second time, from the state that it
  left, however many calls it has. That has to go as it would have if the first had kept the policy.
  It isn't counted as tried.
- From that state, it's also repeated inside each other operation or attempt that yields and
  finishes as an ordinary call there.
- In a repeat, each call is made at the same yield of the call that it was inside. If that call
  returns without getting there, it's made just afterward, or left out if that was the outer
  operation.
- If a call was deferred, and just one of the outer operation's callbacks made calls, there's a
  repeat at each other yield of those operations and attempts too, and of its own operation.
- A NaN that only shows in a repeat at another yield or in another call isn't held against the pair.
- An injection that fails, even by a panic, is still extended by further calls.
- Once the budget turns away an injection into an operation, all of that operation's pairs that
  aren't unsafe are undecided.
- An injection that's ruled out in several ways is counted once: by depth, then calls, then budget.
- In any of my lists, two calls count as one only if they're equal and also print the same. States,
  answers and callbacks are compared by equality, so a Map's or a Set's order alone doesn't count.
- Of the pairs whose calls equal those that I look up, I get the one that prints as I asked, or else
  the first. The operation and the attempt are each chosen in that way.
- An outer operation that replies `:refused` or `:deferred` with nothing injected fails the check.
- An operation that never yields still fails the check if it goes wrong itself, but no later call is
  made after it, so a NaN that only such a call shows doesn't. The time for such operations grows in
  step with their number.
- While a deferred call is carried out, the policy is asked about it as the running operation, and
  no longer about the one that it waited for.
- An ordering doesn't match if one of its ordinary calls panics or outlasts `max_time`.
- A set-up that takes the last of the budget still has its state checked. Its outer operations are
  run alone, and the injections that they lead on to are left over.
- Unless I ask to skip, set-ups that reach the same state are each made and checked.
- For skipping, a state is the whole component, and not just what `observe` shows. `==` isn't enough
  to compare two, since it ignores the order of a Map or a Set, which callbacks can show.
- A set-up that reaches nothing new still fails the check if its own call goes wrong.
- The count of set-ups that reached nothing new is printed with commas, as the count made is.
- A set-up's call only has to finish and reply `:done`. Its results aren't compared with anything,
  so a NaN in them doesn't fail the check.
- `FailsAlone` and `FailsAfterSetup` stay two errors. A report or the options may gain a field in
  any release, so a pattern for one should end with `..`.
