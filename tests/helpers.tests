// Policies, and ways to read a report, for any component.

import reentry { Component, Report, Treatment, Verdict }

pub fn allow_all<Op, Callback>(_running: Op, _callback: Callback, _attempt: Op) -> Treatment {
  :allow
}

pub fn defer_all<Op, Callback>(_running: Op, _callback: Callback, _attempt: Op) -> Treatment {
  :defer
}

pub fn treat_all<Op, Callback>(
  _running: Op,
  _callback: Callback,
  _attempt: Op,
  treatment: Treatment,
) -> Treatment {
  treatment
}

pub fn verdicts<C: Component>(report: Report<C>) -> List<Verdict> {
  report.pairs().map(pair => pair.verdict())
}
