// What a report says about the explorations that it adds up.

part of survey

pub proof fn verdicts_add_up<C: Component, K: Key + Owned>(
  done: Survey<C, K>,
  report: Report<C>,
  outer: Int,
  attempt: Int,
) {
  require identical(report, done.report())
  require 0 <= outer < report.rows.size and 0 <= attempt < report.rows[outer].size

  spec verdict = report.rows[outer][attempt].verdict()
  spec explorations = done.totals.explorations

  // A pair is unsafe just if it's unsafe from some state.
  claim (verdict == :unsafe)
    == explorations.any(one => one.rows[outer][attempt].failure is not none)

  // It's only safe or unreachable if the budget cut nothing short, from any state.
  claim if verdict is :safe | :unreachable {
    done.setups.is_finished() and explorations.all(one => not one.rows[outer][attempt].is_cut_short)
  }

  // It's only unreachable if nothing was tried from any state.
  claim if verdict == :unreachable { explorations.all(one => one.rows[outer][attempt].tried == 0) }

  total = done.totals.rows[outer][attempt]
  prove identical(report.rows[outer][attempt], Pair {
    ..total,
    is_cut_short: total.is_cut_short or not done.setups.is_finished(),
  })
}

// If a report is called safe, every run from every state passed, and the budget turned nothing
// away.
pub proof fn a_safe_survey_hides_nothing<C: Component, K: Key + Owned>(
  done: Survey<C, K>,
  report: Report<C>,
) {
  require identical(report, done.report()) and report.is_safe()

  claim every one in done.totals.explorations {
    every made in one.runs { made.run.finding is none }
  }

  claim done.setups.is_finished() and done.totals.left_over.over_budget == 0

  prove every outer, row in done.totals.rows {
    every attempt, pair in row {
      report.rows[outer][attempt].failure is none and pair.failure is none and not pair.is_cut_short
    }
  }

  prove every one in done.totals.explorations {
    every outer, row in one.rows {
      every attempt, pair in row {
        done.totals.rows[outer][attempt].failure is none and pair.failure is none
      }
    }
  }
}
