// Goes on from the states that two matching runs left, to find damage that their traces don't show.
// - The follow-ups are one more ordinary call of every listed operation. They show a busy flag
//   that's left set, or a deferred call that stays in its queue.
// - The repeats make the injection again, since such a queue may not be read until another call
//   joins it.

part of judge

// If the follow-ups all went alike, this has how often each yielded. One that was stopped counts as
// 0, since it would never get to the calls that it deferred.
type FollowUps<C: Component> = parted(Difference<C>) | alike(List<Size>)

// Takes a pinned script, its run, and a matching run in which the player held calls back.
fn Judge.compare_later_calls(
  self,
  script: Script<C>,
  actual: Run<C>,
  expected: Run<C>,
  comparison: Comparison,
) -> Finding<C>? {
  later = match @follow_up(actual.end_state, expected.end_state, comparison) {
    :parted(difference) => difference
    :alike(yields) => try @repeat(script, actual, expected, yields, comparison)
  }

  finding_after_run(actual, expected, later)
}

fn Judge.follow_up(
  self,
  actual_state: C,
  expected_state: C,
  comparison: Comparison,
) -> FollowUps<C> {
  var yields = List.filled(@follow_ups.size, Size(0))
  for number, outer in @follow_ups {
    (actual, expected) = @play_from_both(Script<C> { outer }, actual_state, expected_state)
    if comparison.compare_outcomes(actual, expected) is some(found) { return :parted(found) }
    if actual is :finished(run) { yields[number] = run.yields() }
  }

  :alike(yields)
}

// Repeats an injection that had a call refused or deferred: first as it was, and then moved into
// the follow-ups, which yield this often.
fn Judge.repeat(
  self,
  script: Script<C>,
  actual: Run<C>,
  expected: Run<C>,
  yields: [Size],
  comparison: Comparison,
) -> Difference<C>? {
  if not actual.turned_away { return none }
  if @compare_repeat(script, actual, expected, comparison) is some(found) { return found }
  for moved in script.moved_repeats(actual.trace, @follow_ups, yields) {
    if @compare_repeat(moved, actual, expected, nan_tolerant) is some(found) { return found }
  }

  none
}

fn Judge.compare_repeat(
  self,
  repeat: Script<C>,
  actual: Run<C>,
  expected: Run<C>,
  comparison: Comparison,
) -> Difference<C>? {
  (again, due) = @play_from_both(repeat, actual.end_state, expected.end_state)
  comparison.compare_outcomes(again, due)
}

fn Judge.play_from_both(
  self,
  script: Script<C>,
  actual_state: C,
  expected_state: C,
) -> (Outcome<C>, Outcome<C>) {
  (actual, _) = contain(actual_state, script, none, @limits)
  (expected, _) = contain(expected_state, script, none, @limits)
  (actual, expected)
}
