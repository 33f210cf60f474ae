# Notes

## Open questions
- **What does "any left over are counted" cover?** An injection's yields are only known once it has
  run. So the counts are of the injections that were found and not tried, which are those one call
  longer than a run that was made. What lies behind them can't be counted.
- **Which is "the outer operation" when several are in progress?** A deferred call waits for the
  outermost one whose policy defers it.
- **In what order do deferred calls take effect?** In the order that they were made. A component
  that uses another order is unsafe wherever the order shows.
- **What is a "pair"?** An outer operation, and a call that's attempted at any depth inside it.

## Rules that must always hold
1. Every injection that I can reach within my depth and budget is tried, and none is tried twice.
2. What's left over is counted, and a pair that the budget cut short is never called safe.
3. A refused call that changes the observed state is reported.
4. A deferred call is reported unless it takes effect exactly once, after the outer operation.
5. An allowed call is safe only if some permitted ordering of ordinary calls gives the same results.
6. A component that keeps its policy is never called unsafe.
7. Every unsafe pair comes with the nested call that fails, even if it makes my component panic.
