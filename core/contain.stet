// Plays a script in a task of its own. A panic or an endless loop is a common result of a nested
// call, so it has to be a finding and not the end of the check.

import tasks
import ./component { Component, Event }
import ./play { Policy, Run, play }
import ./script { Opportunity, Script }

// A run may yield `yields_per_call` times for each call in its script. It may use `time` of CPU
// time, and may only wait until that long after it began.
pub data RunLimits { yields_per_call: Size, time: Duration }

pub type Stop = panicked | too_many_yields | out_of_time | out_of_memory

pub Stop is Shown {
  fn text(self) -> Text {
    match self {
      :panicked => "it panicked"
      :too_many_yields => "it yielded more often than max_yields allows"
      :out_of_time => "it ran for longer than max_time allows"
      :out_of_memory => "it ran out of memory"
    }
  }
}

// A stopped run has its trace as far as the last callback or call that it got to.
pub type Outcome<C: Component> = finished(Run<C>) | stopped(Stop, List<Event<C>>)

pub fn Outcome.trace(self) -> [Event<C>] {
  match self {
    :finished(run) => run.trace
    :stopped(_, trace) => trace
  }
}

// The part of the trace that's worth showing for a fault at event number `at`. A stopped run ends
// there, since one that kept yielding would fill the report.
pub fn Outcome.shown_through(self, at: Size) -> [Event<C>] {
  if self is :finished(_) { @trace() } else { @trace().first_items(at + 1) }
}

// Progress is only logged at an opportunity, so the log lacks a call that was stopped before it got
// to one of its own. That's the outer operation, or the call that was due at the last opportunity.
fn stopped_trace<C: Component>(
  script: Script<C>,
  take logged: List<Event<C>>,
  opportunities: [Opportunity],
) -> List<Event<C>> {
  last = opportunities.last() else return [:called(script.outer)]
  made = logged.count(event => event is :called(_)) - 1
  if script.injected.get(made) is some(next) and next.place.is_due(last) {
    logged.push(:called(next.operation))
  }

  logged
}

// The check's own task was canceled, which says nothing about the component.
pub data Canceled {}

// Keeps a run's progress outside its task, so that what came before a stop isn't lost.
port Progress<C: Component> {
  add(opportunity: Opportunity, trace: [Event<C>])
  opportunities() -> List<Opportunity>
  trace() -> List<Event<C>>
}

shared type ProgressLog<C: Component> {
  reached: List<Opportunity> = [],
  events: List<Event<C>> = [],
}

ProgressLog<C: Component> is Progress<C> {
  fn add(edit self, opportunity: Opportunity, trace: [Event<C>]) {
    @reached.push(opportunity)
    for at in @events.size..trace.size { @events.push(trace[at]) }
  }

  fn opportunities(self) -> List<Opportunity> { @reached }
  fn trace(self) -> List<Event<C>> { @events }
}

// Returns how the run ended, and the opportunities that it reached.
pub fn contain<C: Component>(
  start: C,
  script: Script<C>,
  policy: Policy<C>?,
  limits: RunLimits,
) -> (Outcome<C>, List<Opportunity>) fails Canceled {
  claim if succeeds and result.0 is :finished(run) { run.is_of(start, script) }

  with Progress = ProgressLog<C> {} {
    outcome = Outcome<C>.finished(
      play_in_task(start, script, policy, limits, (opportunity, trace) => {
        Progress<C>.add(opportunity, trace)
      })
    ) catch Stop(stop) {
      opportunities = Progress<C>.opportunities()
      ran_away = opportunities.last() is some(last) and is_runaway(last, script, limits)
      trace = stopped_trace(script, Progress<C>.trace(), opportunities)
      :stopped(if stop == :panicked and ran_away { :too_many_yields } else { stop }, trace)
    }

    (outcome, Progress<C>.opportunities())
  }
}

fn play_in_task<C: Component>(
  start: C,
  script: Script<C>,
  policy: Policy<C>?,
  limits: RunLimits,
  on_opportunity: concurrent fn(Opportunity, [Event<C>]),
) -> Run<C> fails Stop | Canceled {
  if tasks.is_canceled() { fail Canceled {} }
  played = tasks.isolated(limits: tasks.Limits { cpu: :total(limits.time) }, () => {
    // A deadline outside the task could keep it from starting. Here it only ends the run's waits.
    tasks.within(limits.time, () => play(start, script, policy, (opportunity, trace) => {
      on_opportunity(opportunity, trace)

      // A callback can't fail, so a panic is the only way out of the component.
      if is_runaway(opportunity, script, limits) { panic("the component keeps yielding") }
    }))
  }) catch tasks.StopReport(report) {
    fail unless_canceled(stop_for(report.reason))
  }

  :whole(run) = take played else fail unless_canceled(:out_of_time)
  run
}

fn is_runaway<C: Component>(
  opportunity: Opportunity,
  script: Script<C>,
  limits: RunLimits,
) -> Bool {
  opportunity.yields.ceil_div(script.injected.size + 1) > limits.yields_per_call
}

// A cancel ends the component's waits early, so what it did next says nothing about it.
fn unless_canceled(stop: Stop) -> Stop fails Canceled {
  if tasks.is_canceled() { fail Canceled {} }
  stop
}

fn stop_for(reason: tasks.StopReason) -> Stop fails Canceled {
  match reason {
    :panic => :panicked
    :cpu => :out_of_time
    :memory => :out_of_memory
    :canceled | :shutdown => fail Canceled {}
  }
}

// Makes an ordinary call, whose callbacks do nothing. Returns none if it was stopped.
pub fn call_alone<C: Component>(start: C, operation: C.Operation, limits: RunLimits) -> Run<C>?
    fails Canceled {
  claim if succeeds and result is some(run) { run.is_ordinary_call(start, operation) }

  // Nothing needs this run's progress, and it goes faster without a log.
  play_in_task(start, Script<C> { outer: operation }, none, limits, (_, _) => {}) catch Stop(_) {
    return none
  }
}
