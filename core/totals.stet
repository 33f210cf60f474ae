// Adds up what was found from each state, in one table.

import ./component { Component }
import ./explore { Exploration }
import ./report { Failure, Pair, tried_in }
import ./search { LeftOver }

// `explorations` has the starting state's, and then one for each set-up that's kept. `calls_before`
// has the calls that came before each.
pub type Totals<C: Component> {
  pub readonly rows: List<List<Pair<C>>>,
  pub readonly left_over: LeftOver,
  pub readonly explorations: ProofOnly<List<Exploration<C>>>,
  pub readonly calls_before: ProofOnly<List<List<C.Operation>>>,
}
  claim @explorations.size == @calls_before.size > 0
  claim every one in @explorations { have_same_pairs(@rows, one.rows) }
  // The counts are totals, and a pair is cut short or has a failure if that's so from any state.
  claim @left_over.over_depth == @explorations.sum(one => one.search.left_over.over_depth)
  claim @left_over.over_calls == @explorations.sum(one => one.search.left_over.over_calls)
  claim @left_over.over_budget == @explorations.sum(one => one.search.left_over.over_budget)
  claim every outer, row in @rows {
    every attempt, pair in row {
      pair.tried == @explorations.sum(one => one.rows[outer][attempt].tried)
    }
  }
  claim every outer, row in @rows {
    every attempt, pair in row {
      pair.is_cut_short == @explorations.any(one => one.rows[outer][attempt].is_cut_short)
    }
  }
  claim every outer, row in @rows {
    every attempt, pair in row {
      (pair.failure is none) == @explorations.all(one => one.rows[outer][attempt].failure is none)
    }
  }
  claim @left_over.over_budget == 0 or @rows.any(row => row.any(pair => pair.is_cut_short))
  // The failure is from the first such state, and has that set-up's calls.
  claim every outer, row in @rows {
    every attempt, pair in row {
      every number, one in @explorations {
        if one.rows[outer][attempt].failure is some(found) and every earlier in 0..number {
          @explorations[earlier].rows[outer][attempt].failure is none
        } {
          pair.failure is some(kept)
            and if number == 0 {
              identical(kept, found)
            } else {
              is_with_setup(kept, found, @calls_before[number])
            }
        }
      }
    }
  }

pub fn Totals.new(first: Exploration<C>) -> Totals<C> {
  Totals {
    rows: first.rows,
    left_over: first.search.left_over,
    explorations: proof_only([first]),
    calls_before: proof_only([[]]),
  }
}

// Whether `found` has a failure for a pair that has none yet.
pub fn Totals.gains_a_failure(self, found: Exploration<C>) -> Bool {
  proved require have_same_pairs(@rows, found.rows)

  for outer, row in @rows {
    for attempt, pair in row {
      if pair.failure is none and found.rows[outer][attempt].failure is not none { return true }
    }
  }

  false
}

// Adds what was found after the calls in `setup`. Only a new failure needs them to be `listed`.
pub fn Totals.add(
  edit self,
  found: Exploration<C>,
  setup: ProofOnly<List<C.Operation>>,
  listed: [C.Operation],
) {
  proved require have_same_pairs(@rows, found.rows)
  proved require identical(listed, setup) or not @gains_a_failure(found)

  claim identical(@explorations, old @explorations + [found])
  claim identical(@calls_before, old @calls_before + [setup])
  claim tried_in(@rows) == tried_in(old @rows) + tried_in(found.rows)

  add_rows(edit @rows, found.rows, listed)
  @left_over = @left_over.plus(found.search.left_over)
  @explorations = proof_only(@explorations + [found])
  @calls_before = proof_only(@calls_before + [setup])
}

fn add_rows<C: Component>(
  edit rows: List<List<Pair<C>>>,
  later: [List<Pair<C>>],
  setup: [C.Operation],
) {
  proved require have_same_pairs(rows, later)

  spec before = old rows

  claim have_same_pairs(rows, before)
  claim every outer, row in rows {
    every attempt, pair in row {
      is_sum_of(pair, before[outer][attempt], later[outer][attempt], setup)
    }
  }

  claim tried_in(rows) == tried_in(before) + tried_in(later)

  for outer, edit row in rows { add_row(edit row, later[outer], setup) }
}

fn add_row<C: Component>(edit row: List<Pair<C>>, later: [Pair<C>], setup: [C.Operation]) {
  proved require row.size == later.size

  spec before = old row

  claim is_row_sum_of(row, before, later, setup)
  claim row.sum(pair => pair.tried)
    == before.sum(pair => pair.tried) + later.sum(pair => pair.tried)

  for attempt, edit pair in row { add_pair(edit pair, later[attempt], setup) }
}

fn add_pair<C: Component>(edit pair: Pair<C>, later: Pair<C>, setup: [C.Operation]) {
  claim is_sum_of(pair, old pair, later, setup)

  pair.tried += later.tried
  if later.is_cut_short { pair.is_cut_short = true }
  if pair.failure is none and later.failure is some(failure) {
    pair.failure = Failure { ..failure, setup }
  }
}

spec fn is_row_sum_of<C: Component>(
  sum: [Pair<C>],
  earlier: [Pair<C>],
  later: [Pair<C>],
  setup: [C.Operation],
) -> Bool {
  sum.size == earlier.size == later.size
    and every attempt, pair in sum { is_sum_of(pair, earlier[attempt], later[attempt], setup) }
}

// A pair keeps the first failure that it gets.
spec fn is_sum_of<C: Component>(
  sum: Pair<C>,
  earlier: Pair<C>,
  later: Pair<C>,
  setup: [C.Operation],
) -> Bool {
  identical(sum.outer, earlier.outer)
    and identical(sum.attempt, earlier.attempt)
    and sum.tried == earlier.tried + later.tried
    and sum.is_cut_short == (earlier.is_cut_short or later.is_cut_short)
    and if earlier.failure is none and later.failure is some(found) {
      sum.failure is some(kept) and is_with_setup(kept, found, setup)
    } else {
      identical(sum.failure, earlier.failure)
    }
}

pub spec fn have_same_pairs<C: Component>(rows: [List<Pair<C>>], others: [List<Pair<C>>]) -> Bool {
  rows.size == others.size and every outer, row in rows {
    row.size == others[outer].size and every attempt, pair in row {
      identical(pair.outer, others[outer][attempt].outer)
        and identical(pair.attempt, others[outer][attempt].attempt)
    }
  }
}

// Whether `kept` is `found`, with this set-up.
pub spec fn is_with_setup<C: Component>(
  kept: Failure<C>,
  found: Failure<C>,
  setup: [C.Operation],
) -> Bool {
  identical(kept, Failure { ..found, setup: kept.setup }) and identical(kept.setup, setup)
}
