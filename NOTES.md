# Notes

## Rules that must always hold
1. Every injection that I can reach within my depth, calls and budget is tried, and none is tried
   twice from my starting state or after the same set-up.
2. What's left over is counted, and a pair that the budget cut short is never called safe.
3. A refused call that changes the observed state is reported.
4. A deferred call is reported unless it takes effect exactly once, after the outer operation.
5. A run passes only if some permitted ordering of ordinary calls gives the same results, and every
   run whose calls are all safe passes.
6. A component that keeps its policy is never called unsafe, unless it shows a NaN or a limit stops
   it.
7. Every unsafe pair comes with the nested call that fails, even if it makes my component panic. A
   failure's last nested call is its pair's attempt, and is the call that its trace marks.
8. Unless I lower `calls` or the budget runs out, any depth of 1 or more tries two calls in turn, so
   a second deferred call that's lost is reported.
9. Nothing is injected deeper than my depth, or with more calls than I gave.
10. A deferred call is reported if it takes effect again when the same calls are next deferred,
    inside any operation that I listed, however many calls its injection has. If those calls came
    from several of the outer operation's callbacks, that only holds when they're next deferred at
    the same yields, counting from the first.
11. Unless the budget runs out, a pair is unsafe exactly when a check without set-ups calls it so,
    begun by hand from my starting state or from some set-up's. That includes the set-ups that
    skipping leaves unmade, so long as any key that I give tells my states apart.
12. No set-up is made twice, set-ups and injections together never exceed the budget, and no pair is
    called safe while a set-up is left over.
13. Raising `setup` never hides a failure, whatever the budget: an unsafe pair stays unsafe with the
    same failure, unless the check itself fails.
14. When I ask to skip, a set-up that reaches nothing new costs exactly 1 of the budget: nothing is
    injected from it, and nothing is made from it.
15. Asking to skip never spends more of the budget than the same check does without it, so long as
    that check returns a report.
16. No verdict depends on the answer of a deferred call that's being carried out. Its callbacks and
    effects still count.

## Other rules
- **Pairs.** A pair is an outer operation, and a call that's attempted at any depth inside it. When
  I look one up among equal calls, the operation and the attempt are each the one that prints as I
  asked, or else the first.
- **Left over.** The injections that are found are those one call longer than a run that was made,
  even one that failed or panicked. One that's ruled out in several ways is counted once: by depth,
  then calls, then budget.
- **The end of the budget.** Once it turns away an injection into an operation, all of that
  operation's pairs that aren't unsafe are undecided. A set-up that takes the last of it still has
  its outer operations run alone, and the injections that they lead on to are left over.
- **Deferred calls.** A component that carries them out in another order is unsafe wherever the
  order shows, even with `:any_order`. While one is carried out, the policy is asked about it as the
  running operation, and no longer about the one that it waited for.
- **Orderings.** One doesn't match if any of its ordinary calls panics or outlasts `max_time`.
- **Later calls.** Each has to behave as it would have after the matching ordinary calls. If it's
  stopped both times, its callbacks and states until then have to match, or if both ran out of time,
  those that both reached.
- **Repeats.** A repeat has to go as it would have if the injection had kept the policy. It's made
  in the injection's own operation, and in each listed call that yields and finishes as an ordinary
  call from the state that was left. Each call is made at the same yield of the call that it was
  inside, unless the whole repeat was moved to another yield. If that call returns without getting
  there, it's made just afterward, or left out if that was the outer operation.
- **NaNs.** A call that makes a passing run show a NaN is unsafe, with the fault `:not_repeatable`.
  A NaN doesn't count if it only shows in a repeat at another yield or in another call, in the
  results of a set-up's call, or in a call after an operation that never yields.
- **Blame in a run that already fails.** A call is blamed there if it's itself treated wrongly:
  refused or deferred against the policy or with the wrong effect, or let in against it. That
  includes a deferred call that's lost, whatever jammed its queue, and a call that should be refused
  and never replies. An allowed call that runs isn't blamed, even if its run matches no ordering or
  it panics.
- **Blame once the policy has visibly been broken.** A later call is only held to its own reply. If
  that's `:deferred`, it may wait for any operation that it's inside, if the component would let it
  in once that has returned.
- **A last call that's never reached.** If an injection fails before it gets to its last call,
  though it passed without that call, the pair is still unsafe, and the call is shown at the last
  opportunity before it was due. If there was none, the check fails, as the operation went wrong
  with nothing injected.
- **A set-up's call** only has to finish and reply `:done`. If it doesn't, the check fails, even if
  that set-up would have reached nothing new.
- **Printing.** The count of set-ups that reached nothing new has commas, as the count made does.
