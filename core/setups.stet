// Makes the set-ups one at a time: shorter ones first, and those of one length in the list's order.
//
// They're numbered in that order, from 0 for the empty one. If the list has `width` calls, set-up n
// followed by call c is number `n * width + c + 1`. So a set-up's number says what its calls are,
// and it takes just one call to make, from the state that was kept after set-up n.

import ./component { Component }
import ./contain { Canceled, RunLimits, contain }
import ./explore { FailsAlone }
import ./judge { Fault }
import ./play { Script }

// An ordinary call fails after the calls in `setup`, of which there's at least one. This isn't a
// field of FailsAlone, since that would break the patterns that name its two fields.
pub data FailsAfterSetup { setup: List<Text>, operation: Text, fault: Fault }

FailsAfterSetup is Shown {
  fn text(self) -> Text {
    "{@operation} fails with no nested call after {@setup.join(", ")}: {@fault}"
  }
}

// A set-up that longer ones have yet to be made from: the state after it, and how many calls it
// has.
type Stem<C: Component> { state: C, length: Size }

pub type Setups<C: Component> {
  pub readonly calls: List<C.Operation>,
  pub readonly max_length: Size,
  // How many have been made, which is also the number of the latest.
  pub readonly made: Size = 0,
  stems: Deque<Stem<C>> = Deque(),
}

pub fn Setups.new(start: C, take calls: List<C.Operation>, max_length: Size) -> Setups<C> {
  var stems = Deque<Stem<C>>()
  if max_length > 0 and not calls.is_empty() { stems.push_back(Stem { state: start, length: 0 }) }
  Setups { calls, max_length, stems }
}

// Counts the set-ups that haven't been made, and are one call longer than one that has.
pub fn Setups.left_over(self) -> Size {
  if @stems.is_empty() { 0 } else { @stems.size * @calls.size - @made % @calls.size }
}

// Makes the next set-up, and returns the state after it.
pub fn Setups.make_next(edit self, limits: RunLimits) -> C
    fails FailsAlone | FailsAfterSetup | Canceled {
  require @left_over() > 0

  choice = @made % @calls.size
  state = state_after(@stems[0].state, @calls[choice], limits) catch FailsAlone(alone) {
    before = @calls_of(@made / @calls.size)
    if before.is_empty() { fail alone }
    fail after_setup(before, alone)
  }

  length = @stems[0].length + 1
  if length < @max_length { @stems.push_back(Stem { state, length }) }
  if choice == @calls.size - 1 { _ = @stems.pop_front() }
  @made += 1
  state
}

// Lists the calls of the set-up with this number.
pub fn Setups.calls_of(self, number: Size) -> List<C.Operation> {
  var backwards = List<C.Operation>(), rest = number
  while rest > 0 {
    backwards.push(@calls[(rest - 1) % @calls.size])
    rest = (rest - 1) / @calls.size
  }

  backwards.reversed()
}

pub fn after_setup<Operation: Shown>(setup: [Operation], alone: FailsAlone) -> FailsAfterSetup {
  FailsAfterSetup {
    setup: setup.map(call => "{call}"),
    operation: alone.operation,
    fault: alone.fault,
  }
}

fn state_after<C: Component>(state: C, operation: C.Operation, limits: RunLimits) -> C
    fails FailsAlone | Canceled {
  (outcome, _) = contain(state, Script<C> { outer: operation }, none, limits)
  fault: Fault = match take outcome {
    :finished(run) => if run.turned_away { :not_allowed } else { return run.end_state }
    :stopped(stop, _) => :stopped(stop)
  }

  fail FailsAlone { operation: "{operation}", fault }
}
