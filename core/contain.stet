// Plays a script in a task of its own. A panic or an endless loop is a common result of a nested
// call, so it has to be a finding and not the end of the check.

import tasks
import ./component { Component }
import ./play { Opening, Policy, Run, Script, play }

// A run may yield `yields_per_call` times for each call in its script.
pub data RunLimits { yields_per_call: Size, cpu_time: Duration }

pub type Stop = panicked | too_many_yields | out_of_time | out_of_memory

pub Stop is Shown {
  fn text(self) -> Text {
    match self {
      :panicked => "it panicked"
      :too_many_yields => "it yielded more often than max_yields allows"
      :out_of_time => "it ran for longer than max_time allows"
      :out_of_memory => "it ran out of memory"
    }
  }
}

pub type Outcome<C: Component> = finished(Run<C>) | stopped(Stop)

// The check's own task was canceled, which says nothing about the component.
pub data Canceled {}

// Keeps the openings outside the run's task, so that those before a stop can still be tried.
port Openings {
  add(opening: Opening)
  all() -> List<Opening>
}

shared type OpeningLog { openings: List<Opening> = [] }

OpeningLog is Openings {
  fn add(edit self, opening: Opening) { @openings.push(opening) }
  fn all(self) -> List<Opening> { @openings }
}

// Returns how the run ended, and the openings that it reached.
pub fn contain<C: Component>(
  start: C,
  script: Script<C>,
  policy: Policy<C>?,
  limits: RunLimits,
) -> (Outcome<C>, List<Opening>) fails Canceled {
  if tasks.is_canceled() { fail Canceled {} }
  with Openings = OpeningLog {} {
    outcome = tasks.isolated(limits: tasks.Limits { cpu: :total(limits.cpu_time) }, () => {
      run = play(start, script, policy, opening => {
        Openings.add(opening)

        // A callback can't fail, so a panic is the only way out of the component.
        if is_runaway(opening, script, limits) { panic("the component keeps yielding") }
      })

      Outcome<C>.finished(run)
    }) catch tasks.StopReport(report) {
      ran_away = Openings.all().last() is some(last) and is_runaway(last, script, limits)
      :stopped(stop_for(report.reason, ran_away))
    }

    (outcome, Openings.all())
  }
}

fn is_runaway<C: Component>(opening: Opening, script: Script<C>, limits: RunLimits) -> Bool {
  opening.yields.ceil_div(script.injected.size + 1) > limits.yields_per_call
}

fn stop_for(reason: tasks.StopReason, ran_away: Bool) -> Stop fails Canceled {
  match reason {
    :panic => if ran_away { :too_many_yields } else { :panicked }
    :cpu => :out_of_time
    :memory => :out_of_memory
    :canceled | :shutdown => fail Canceled {}
  }
}

// Makes an ordinary call, whose callbacks do nothing. Returns none if it was stopped.
pub fn call_alone<C: Component>(start: C, operation: C.Operation, limits: RunLimits) -> Run<C>?
    fails Canceled {
  (outcome, _) = contain(start, Script<C> { outer: operation }, none, limits)
  if outcome is :finished(run) { run } else { none }
}
