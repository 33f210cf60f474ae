// Makes the set-ups one at a time: shorter ones first, and those of one length in the list's order.
//
// They're numbered in that order, from 0 for the empty one. If the list has `width` calls, set-up n
// followed by call c is number `n * width + c + 1`. So a set-up's number says what its calls are,
// and it takes just one call to make, from the state that was kept after set-up n.

part setups_laws

import ./component { Component }
import ./contain { Canceled, RunLimits, contain }
import ./explore { FailsAlone }
import ./judge { Fault }
import ./play { Run, Script }

// An ordinary call fails after the calls in `setup`, of which there's at least one. This isn't a
// field of FailsAlone, since that would break the patterns that name its two fields.
pub data FailsAfterSetup { setup: List<Text>, operation: Text, fault: Fault }

FailsAfterSetup is Shown {
  fn text(self) -> Text {
    "{@operation} fails with no nested call after {@setup.join(", ")}: {@fault}"
  }
}

// A set-up that longer ones have yet to be made from: the state after it, and how many calls it
// has.
type Stem<C: Component> { state: C, length: Size }

pub type Setups<C: Component> {
  pub readonly calls: List<C.Operation>,
  pub readonly max_length: Size,
  // How many have been made, which is also the number of the latest.
  pub readonly made: Size = 0,
  stems: Deque<Stem<C>>,
  pub readonly start: ProofOnly<C>,
  // The last call of each set-up that was made.
  pub readonly runs: ProofOnly<List<Run<C>>> = proof_only([]),
}
  claim @runs.size == @made
  claim if @calls.is_empty() { @made == 0 and @stems.is_empty() }
  // Each set-up was made by an ordinary call, from the state after the one that it extends.
  claim every before, run in @runs {
    run.is_ordinary_call(@state_after(before / @calls.size), @calls[before % @calls.size])
      and not run.turned_away
  }
  // None is too long.
  claim every number in 0..=@made { choices(number, @calls.size).size <= @max_length }
  // The stems are all those that have room for a call, and haven't had every call added.
  claim @first_stem() + @stems.size <= @made + 1
  claim every at in 0..@stems.size {
    identical(@stems[at].state, @state_after(@first_stem() + at))
      and @stems[at].length == choices(@first_stem() + at, @calls.size).size < @max_length
  }
  claim @calls.is_empty() or every number in @first_stem() + @stems.size..=@made {
    choices(number, @calls.size).size == @max_length
  }

// The positions in the list of a set-up's calls.
pub spec fn choices(number: Int, width: Int) -> [Int] {
  claim every choice in result { 0 <= choice < width }

  if number <= 0 or width <= 0 { return [] }
  choices((number - 1) / width, width) + [(number - 1) % width]
}

pub spec fn Setups.state_after(self, number: Int) -> C {
  if 0 < number <= @runs.size { @runs[number - 1].end_state } else { @start }
}

spec fn Setups.first_stem(self) -> Int {
  if @calls.is_empty() { 0 } else { @made / @calls.size }
}

pub fn Setups.new(start: C, take calls: List<C.Operation>, max_length: Size) -> Setups<C> {
  var stems = Deque<Stem<C>>()
  if max_length > 0 and not calls.is_empty() { stems.push_back(Stem { state: start, length: 0 }) }
  Setups { calls, max_length, stems, start: proof_only(start) }
}

pub fn Setups.is_finished(self) -> Bool { @stems.is_empty() }

// Counts the set-ups that haven't been made, and are one call longer than one that has.
pub fn Setups.left_over(self) -> Size {
  claim (result == 0) == @is_finished()

  if @is_finished() { 0 } else { @stems.size * @calls.size - @made % @calls.size }
}

// Makes the next set-up, and returns the state after it.
pub fn Setups.make_next(edit self, limits: RunLimits) -> C
    fails FailsAlone | FailsAfterSetup | Canceled {
  proved require not @is_finished()

  claim identical(@calls, old @calls) and @max_length == old @max_length
  claim if succeeds {
    @made == old @made + 1 and identical(result, @state_after(@made))
  }

  choice = @made % @calls.size
  run = make_call(@stems[0].state, @calls[choice], limits) catch FailsAlone(alone) {
    before = @calls_of(@made / @calls.size)
    if before.is_empty() { fail alone }
    fail after_setup(before, alone)
  }

  length = @stems[0].length + 1
  proof longer_later(@made / @calls.size + @stems.size, @made + 1, @calls.size)
  if length < @max_length { @stems.push_back(Stem { state: run.end_state, length }) }
  if choice == @calls.size - 1 { _ = @stems.pop_front() }
  @made += 1
  @runs = proof_only(@runs + [run])
  run.end_state
}

// Lists the calls of the set-up with this number.
pub fn Setups.calls_of(self, number: Size) -> List<C.Operation> {
  claim identical(result, choices(number, @calls.size).map(choice => @calls[choice]))

  var backwards = List<C.Operation>(), rest = number
  while rest > 0 {
    invariant identical(
      choices(rest, @calls.size).map(choice => @calls[choice]) + backwards.reversed(),
      choices(number, @calls.size).map(choice => @calls[choice]),
    )

    backwards.push(@calls[(rest - 1) % @calls.size])
    rest = (rest - 1) / @calls.size
  }

  backwards.reversed()
}

pub fn after_setup<Operation: Shown>(setup: [Operation], alone: FailsAlone) -> FailsAfterSetup {
  FailsAfterSetup {
    setup: setup.map(call => "{call}"),
    operation: alone.operation,
    fault: alone.fault,
  }
}

fn make_call<C: Component>(state: C, operation: C.Operation, limits: RunLimits) -> Run<C>
    fails FailsAlone | Canceled {
  claim if succeeds {
    result.is_ordinary_call(state, operation) and not result.turned_away
  }

  (outcome, _) = contain(state, Script<C> { outer: operation }, none, limits)
  fault: Fault = match take outcome {
    :finished(run) => if run.turned_away { :not_allowed } else { return run }
    :stopped(stop, _) => :stopped(stop)
  }

  fail FailsAlone { operation: "{operation}", fault }
}
