// A survey is a whole check. It has an exploration from the starting state, and then one from the
// state after each set-up that's kept, all on one budget.

part survey_laws

import ./component { Component }
import ./contain { Canceled }
import ./explore { FailsAlone, cut_short, explore, has_no_repeats }
import ./judge { Judge }
import ./report { Pair, Report, SetupCounts, count_tried, tried_in }
import ./search { Bounds }
import ./setups { FailsAfterSetup, Setups, after_setup }
import ./totals { Totals }

pub data Survey<C: Component, K: Key + Owned> { setups: Setups<C, K>, totals: Totals<C> }

pub fn survey<C: Component, K: Key + Owned>(
  judge: Judge<C>,
  outers: List<C.Operation>,
  attempts: List<C.Operation>,
  bounds: Bounds,
  take setups: Setups<C, K>,
) -> Survey<C, K> fails FailsAlone | FailsAfterSetup | Canceled {
  proved require has_no_repeats(outers) and has_no_repeats(attempts) and setups.made == 0

  // The starting state and each set-up that was kept have had a whole exploration.
  claim if succeeds {
    are_for_kept(result.totals, result.setups)
      and result.totals.explorations.all(one => one.is_whole(outers, attempts, bounds))
  }

  claim if succeeds {
    identical(result.setups.calls, old setups.calls)
      and identical(result.setups.key_of, old setups.key_of)
      and result.setups.max_length == old setups.max_length
  }

  // Every outer operation has a pair with every attempt.
  claim if succeeds { is_table_of(result.totals.rows, outers, attempts) }

  // The budget is kept, and is all spent before a set-up or an injection is left over for it.
  claim if succeeds { result.spent() <= bounds.budget }
  claim if succeeds
      and (result.totals.left_over.over_budget > 0 or not result.setups.is_finished()) {
    result.spent() == bounds.budget
  }

  var totals = Totals(explore(judge, outers, attempts, bounds))
  while not setups.is_finished() and count_tried(totals.rows) + setups.made < bounds.budget {
    invariant are_for_kept(totals, setups)
    invariant totals.explorations.all(one => one.is_whole(outers, attempts, bounds))
    invariant tried_in(totals.rows) + setups.made <= bounds.budget
    invariant totals.left_over.over_budget == 0
      or tried_in(totals.rows) + setups.made == bounds.budget

    start = setups.make_next(judge.limits) else continue
    from_there = Judge { ..judge, start, follow_ups: copy judge.follow_ups }
    rest = Bounds { ..bounds, budget: bounds.budget - count_tried(totals.rows) - setups.made }
    found = explore(from_there, copy outers, copy attempts, rest) catch FailsAlone(alone) {
      fail after_setup(setups.calls_of(setups.made), alone)
    }

    prove totals.left_over.over_budget == 0
    prove tried_in(found.rows) == found.search.routes.size - outers.size
    prove found.search.left_over.over_budget == 0 or tried_in(found.rows) == rest.budget

    // Listing every set-up would take time in the square of their length.
    listed = if totals.gains_a_failure(found) { setups.calls_of(setups.made) } else { [] }
    totals.add(found, proof_only(setups.calls_in(setups.made)), listed)
  }

  Survey { setups, totals }
}

pub fn Survey.report(self) -> Report<C> {
  // The table is that of the totals, but no pair is safe while a set-up is left over.
  claim identical(result.rows, @totals.rows.map(row => row.map(pair => Pair {
    ..pair,
    is_cut_short: pair.is_cut_short or not @setups.is_finished(),
  })))

  claim tried_in(result.rows) == tried_in(@totals.rows) and result.left_over == @totals.left_over
  claim if result.setups is some(counts) {
    counts.made == @setups.made and (counts.left_over == 0) == @setups.is_finished()
  }

  claim (result.setups is none) == (@setups.max_length == 0)
  claim if result.setups is none { @setups.made == 0 }
  claim (result.skipped_setups is none) == (@setups.max_length == 0 or @setups.key_of is none)
  claim if result.skipped_setups is some(skipped) {
    skipped + @setups.kept.size == @setups.made + 1
  }

  var report = Report { rows: @totals.rows, left_over: @totals.left_over }

  // A set-up that isn't made could have led on to any injection.
  if not @setups.is_finished() {
    for edit row in report.rows { cut_short(edit row) }
  }

  if @setups.max_length > 0 {
    report.setups = SetupCounts { made: @setups.made, left_over: @setups.left_over() }
    if @setups.key_of is not none { report.skipped_setups = @setups.skipped() }
  }

  report
}

// Whether there's one exploration for each set-up that's kept, under that set-up's calls.
spec fn are_for_kept<C: Component, K: Key + Owned>(
  totals: Totals<C>,
  setups: Setups<C, K>,
) -> Bool {
  totals.explorations.size == setups.kept.size and every at, number in setups.kept {
    identical(totals.calls_before[at], setups.calls_in(number))
  }
}

pub spec fn is_table_of<C: Component>(
  rows: [List<Pair<C>>],
  outers: [C.Operation],
  attempts: [C.Operation],
) -> Bool {
  rows.size == outers.size and every outer, row in rows {
    row.size == attempts.size and every attempt, pair in row {
      identical(pair.outer, outers[outer]) and identical(pair.attempt, attempts[attempt])
    }
  }
}

pub spec fn Survey.spent(self) -> Int { tried_in(@totals.rows) + @setups.made }
