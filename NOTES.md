# Notes

## Open questions
- **What does "any left over are counted" cover?** An injection's yields are only known once it has
  run. So the counts are of the injections that were found and not tried, which are those one call
  longer than a run that was made. What lies behind them can't be counted.
- **Which is "the outer operation" when several are in progress?** A deferred call waits for the
  outermost one whose policy defers it.
- **In what order do deferred calls take effect?** In the order that they were made. A component
  that uses another order is unsafe wherever the order shows.
- **What is a "pair"?** An outer operation, and a call that's attempted at any depth inside it.
- **Which calls are blamed in a run that already fails?** Those that are themselves treated wrongly:
  refused or deferred against the policy or with the wrong effect, or let in against it. An allowed
  call that runs isn't, though its run matches no ordering. Once an earlier call has visibly broken
  the policy, a later one is only held to its own reply, and if that's `:deferred`, it may wait for
  any operation that it's inside, if the component would let it in once that has returned.

## Rules that must always hold
1. Every injection that I can reach within my depth and budget is tried, and none is tried twice.
2. What's left over is counted, and a pair that the budget cut short is never called safe.
3. A refused call that changes the observed state is reported.
4. A deferred call is reported unless it takes effect exactly once, after the outer operation.
5. An allowed call is safe only if some permitted ordering of ordinary calls gives the same results.
6. A component that keeps its policy is never called unsafe.
7. Every unsafe pair comes with the nested call that fails, even if it makes my component panic.

## Other rules
- A callback counts as an effect, so a call mustn't yield as it's being refused or deferred.
- After each injection, every listed operation is tried once more as an ordinary call, and has to
  behave as it would have after the matching ordinary calls. If it's stopped both times, its
  callbacks and states until then have to match, or if both ran out of time, those that both reached.
- An injection with a refused or deferred call is also made a second time, from the state that it
  left. That has to go as it would have if the first had kept the policy. It isn't counted as tried.
- An injection that fails, even by a panic, is still extended by further calls.
- Once the budget turns away an injection into an operation, all of that operation's pairs that
  aren't unsafe are undecided.
- An injection that's ruled out in several ways is counted once: by depth, then calls, then budget.
- An operation or an attempt that's listed twice is tried once.
- An outer operation that replies `:refused` or `:deferred` with nothing injected fails the check.
