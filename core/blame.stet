// Decides whether an injection's last call is to blame for its failure.
//
// If the run passes without that call, it is. Otherwise an earlier call has taken the blame for the
// run, and the last one is judged on its own. The run is played again with just that call held back
// by the player, so that the earlier calls do the same harm in both, and any difference is its own.
// That's unless it only comes from a NaN, or from how far a run got before its time was up.

part of judge

// Returns what the script's last call is to blame for, if anything.
pub fn Judge.blame(self, script: Script<C>, run: Examined<C>, fails_without_it: Bool) -> Finding<C>?
    fails Canceled {
  claim if succeeds and run.finding is none { result is none }
  claim if succeeds and not fails_without_it { identical(result, run.finding) }

  // A refused or deferred call that changes the observed state is blamed, whatever else is wrong.
  claim if succeeds
      and script.injected.last()?.place is some(:event(last_at))
      and acts_though_held_back(run.outcome.trace(), last_at) {
    result is not none
  }

  finding = try run.finding
  if not fails_without_it { return finding }

  // Orderings are only compared once every call is known to have been treated properly.
  if finding.fault == :no_ordering { return none }
  at = script.last_call_at()
  if visible_effect(run.outcome.trace(), at) is some(fault) {
    return found_by_reply(fault, run.outcome, at)
  }

  found = try @judge_last_call(script, run.outcome, run.opportunities)
  if @shows_with_more_time(script, found) { found } else { none }
}

// A difference that comes from running out of time moves or goes if there's more. The last call may
// begin just before the limit and take nearly as long itself, so twice as much is barely enough.
fn Judge.shows_with_more_time(self, script: Script<C>, found: Finding<C>) -> Bool {
  patient = Judge { ..self, limits: RunLimits { ..@limits, time: @limits.time * 3 } }
  (outcome, opportunities) = contain(@start, script, none, patient.limits)
  again = patient.judge_last_call(script, outcome, opportunities) else return false
  end = nan_tolerant.first_difference(found.trace, found.expected) + 1
  nan_tolerant.traces_match(found.trace.first_items(end), again.trace.first_items(end))
    and nan_tolerant.traces_match(found.expected.first_items(end), again.expected.first_items(end))
}

// Returns a fault if the last call, which is event number `at`, is refused or deferred, but yields
// or changes the observed state first. That takes no other run to see.
fn visible_effect<C: Component>(trace: [Event<C>], at: Size) -> Fault? {
  claim if acts_though_held_back(trace, at) { result is not none }

  (end, reply, view) = try return_of(trace, at)
  if end == at + 1 and trace[at - 1] is :yielded(_, seen) | :returned(_, seen) {
    if nan_tolerant.values_match(seen, view) { return none }
  }

  match reply {
    :done(_) => none
    :deferred => :bad_deferral
    :refused => :bad_refusal
  }
}

fn Judge.judge_last_call(
  self,
  unpinned: Script<C>,
  outcome: Outcome<C>,
  opportunities: [Opportunity],
) -> Finding<C>? {
  if not unpinned.made_last_call(outcome.trace()) { return none }
  at = unpinned.last_call_at()
  script = unpinned.pinned_to(opportunities)
  reply = return_of(outcome.trace(), at).map(((_, own_reply, _)) => own_reply)
  if @due_ruling(script, outcome.trace(), at) is some(ruling) {
    if ruling != :allow { return @compare_held_back(script, outcome, at, ruling) }
    if reply is not some(:refused | :deferred) { return none }
    return found_by_reply(:not_allowed, outcome, at)
  }

  // With no ruling to go by, the call is held to the component's own reply.
  if reply is some(:refused) { return @compare_held_back(script, outcome, at, :refuse) }
  if reply is not some(:deferred) { return none }

  // It may wait for any operation that it's inside. If none fits, the outermost's run is shown.
  opportunity = opportunities.first_where(opportunity => opportunity.at == at)
    else panic("a call has an opportunity")
  var finding: Finding<C>? = none
  for level in reverse 0..opportunity.depth {
    finding = try @compare_held_back(script, outcome, at, :defer(level))
  }

  finding
}

// Returns the policy's ruling on the call that's event number `at`. There's none if the trace has
// parted from the policy's before then, since a sound component would never have got that call.
fn Judge.due_ruling(self, script: Script<C>, trace: [Event<C>], at: Size) -> Ruling? {
  (ideal, opportunities) = contain(@start, script, @policy, @limits)
  if nan_tolerant.first_difference(ideal.trace(), trace) <= at { return none }

  // If the call was held back, its callback has another opportunity straight afterward.
  next = opportunities.first_where(opportunity => opportunity.at == after_held_back(at))
  next?.last_ruling else Ruling.allow
}

// The number of the event that follows a call which is event number `at`, and which the player
// holds back. Such a call takes two events: itself, and its reply.
fn after_held_back(at: Size) -> Int { at + 2 }

// Compares a run with one in which the player applies `ruling` to the last call, which is event
// number `at`.
fn Judge.compare_held_back(
  self,
  script: Script<C>,
  actual: Outcome<C>,
  at: Size,
  ruling: Ruling,
) -> Finding<C>? {
  var held_back = copy script
  held_back.last_call().ruling = ruling
  (expected, _) = contain(@start, held_back, none, @limits)

  // Nothing that comes before the call is its doing.
  if nan_tolerant.first_difference(actual.trace(), expected.trace()) <= at { return none }
  if (actual, expected) is (:finished(run), :finished(due)) {
    // If the component turns the player's call away too, the two runs could lose it alike.
    if due.calls.any(timed => timed.span.was_deferred and timed.call.reply is not :done(_)) {
      return Finding { fault: :bad_deferral, trace: run.trace }
    }

    return compare_runs(run, due, nan_tolerant)
      else @compare_later_calls(script, run, due, nan_tolerant)
  }

  // Even a run that ran out of time has to get as far as the call's reply.
  finding_in_run(try nan_tolerant.compare_outcomes(actual, expected, needed: after_held_back(at)))
}

// A finding that's plain once the last call, which is event number `at`, has replied.
fn found_by_reply<C: Component>(fault: Fault, outcome: Outcome<C>, at: Size) -> Finding<C> {
  (end, _, _) = return_of(outcome.trace(), at) else panic("the call has replied")
  Finding { fault, trace: outcome.shown_through(end) }
}

// Returns the reply to the last call, which is event number `at`, with its own number and the state
// after it. It's none if the call never returned.
fn return_of<C: Component>(trace: [Event<C>], at: Size) -> (Size, Reply<C.Answer>, C.View)? {
  for end, event in trace {
    if end > at and event is :returned(reply, view) { return (end, reply, view) }
  }

  none
}
