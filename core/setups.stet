// Makes the set-ups one at a time: shorter ones first, and those of one length in the list's order.
//
// They're numbered in that order, from 0 for the empty one. Longer ones are made from those that
// are kept. If the list has `width` calls, set-up `kept[n]` followed by call c is number
// `n * width + c + 1`. So a set-up's number says which one it extends and by which call, and it
// takes just that call to make.
//
// All are kept, unless there's a `key_of`. Then only the first to reach each key is.

part setups_laws

import ./component { Component }
import ./contain { Canceled, RunLimits, contain }
import ./explore { FailsAlone }
import ./judge { Fault }
import ./play { Run }
import ./script { Script }

// An ordinary call fails after the calls in `setup`, of which there's at least one. This isn't a
// field of FailsAlone, since that would break the patterns that name its two fields.
pub data FailsAfterSetup { setup: List<Text>, operation: Text, fault: Fault }

FailsAfterSetup is Shown {
  fn text(self) -> Text {
    "{@operation} fails with no nested call after {@setup.join(", ")}: {@fault}"
  }
}

// A set-up that longer ones have yet to be made from: the state after it, and how many calls it
// has.
type Stem<C: Component> { state: C, length: Size }

// K's default is for when there's no `key_of`.
pub type Setups<C: Component, K: Key + Owned = Bool> {
  pub readonly calls: List<C.Operation>,
  pub readonly max_length: Size,
  pub readonly key_of: (fn(C) -> K)?,
  // How many have been made, which is also the number of the latest.
  pub readonly made: Size = 0,
  // The numbers of those that are checked and extended.
  pub readonly kept: List<Size> = [0],
  seen: Set<K>,
  stems: Deque<Stem<C>>,
  pub readonly start: ProofOnly<C>,
  // The last call of each set-up that was made.
  pub readonly runs: ProofOnly<List<Run<C>>> = proof_only([]),
  // For each set-up, by its number, the positions of its calls in the list.
  pub readonly choices: ProofOnly<List<List<Int>>> = proof_only([[]]),
}
  claim @runs.size == @made and @choices.size == @made + 1 and @choices[0].is_empty()
  claim if @calls.is_empty() { @made == 0 and @stems.is_empty() }
  claim 0 < @kept.size <= @made + 1 and @kept[0] == 0 and @kept.all(number => number <= @made)
  claim every j in 0..@kept.size {
    every i in 0..j { @kept[i] < @kept[j] }
  }
  // A set-up is kept just if it reached something new.
  claim every number in 0..=@made { @kept.has(number) == @is_new(number) }
  claim @key_of is not none or @kept.size == @made + 1
  claim if @key_of is some(key_of) {
    every key: K {
      @seen.has(key) == any number in 0..=@made { key_of(@state_after(number)) == key }
    }
  }
  // Each set-up was made by an ordinary call, from the state after the one that it extends.
  claim @made <= @kept.size * @calls.size
  claim every before, run in @runs {
    spec shorter = @kept[before / @calls.size]
    shorter <= before
      and @choices[before + 1] == @choices[shorter] + [before % @calls.size]
      and run.is_ordinary_call(@state_after(shorter), @calls[before % @calls.size])
      and not run.turned_away
  }
  // None is too long.
  claim every chosen in @choices {
    chosen.size <= @max_length and chosen.all(choice => 0 <= choice < @calls.size)
  }
  // The stems are all those that are kept, have room for a call, and haven't had every call added.
  claim @first_stem() + @stems.size <= @kept.size
  claim every at in 0..@stems.size {
    spec number = @kept[@first_stem() + at]
    identical(@stems[at].state, @state_after(number))
      and @stems[at].length == @choices[number].size < @max_length
  }
  claim @calls.is_empty() or every at in @first_stem() + @stems.size..@kept.size {
    @choices[@kept[at]].size == @max_length
  }

pub spec fn Setups.calls_in(self, number: Int) -> [C.Operation] {
  if 0 <= number <= @made { @choices[number].map(choice => @calls[choice]) } else { [] }
}

pub spec fn Setups.state_after(self, number: Int) -> C {
  if 0 < number <= @runs.size { @runs[number - 1].end_state } else { @start }
}

pub spec fn Setups.is_new(self, number: Int) -> Bool {
  key_of = @key_of else return true
  every earlier in 0..number {
    key_of(@state_after(earlier)) != key_of(@state_after(number))
  }
}

spec fn Setups.first_stem(self) -> Int {
  if @calls.is_empty() { 0 } else { @made / @calls.size }
}

pub fn Setups.new(
  start: C,
  take calls: List<C.Operation>,
  max_length: Size,
  take key_of: (fn(C) -> K)? = none,
) -> Setups<C, K> {
  var seen = Set<K>()
  if key_of is some(key) { seen.put(key(start)) }
  var stems = Deque<Stem<C>>()
  if max_length > 0 and not calls.is_empty() { stems.push_back(Stem { state: start, length: 0 }) }
  Setups { calls, max_length, key_of, seen, stems, start: proof_only(start) }
}

pub fn Setups.is_finished(self) -> Bool { @stems.is_empty() }

// Counts the set-ups that were made and reached nothing new.
pub fn Setups.skipped(self) -> Size { @made + 1 - @kept.size }

// Counts the set-ups that haven't been made, and are one call longer than one that's kept.
pub fn Setups.left_over(self) -> Size {
  claim (result == 0) == @is_finished()

  if @is_finished() { 0 } else { @stems.size * @calls.size - @made % @calls.size }
}

// Makes the next set-up, and returns the state after it, or none if it reached nothing new.
pub fn Setups.make_next(edit self, limits: RunLimits) -> C?
    fails FailsAlone | FailsAfterSetup | Canceled {
  proved require not @is_finished()

  claim identical(@calls, old @calls) and @max_length == old @max_length
  claim identical(@key_of, old @key_of) and (old @choices).is_prefix_of(@choices)
  claim if succeeds { @made == old @made + 1 }
  claim if succeeds and result is none { @kept == old @kept }
  claim if succeeds and result is some(state) {
    @kept == old @kept + [@made] and identical(state, @state_after(@made))
  }

  spec earlier = self
  (shorter, choice) = (@kept[@made / @calls.size], @made % @calls.size)
  run = make_call(@stems[0].state, @calls[choice], limits) catch FailsAlone(alone) {
    before = @calls_of(shorter)
    if before.is_empty() { fail alone }
    fail after_setup(before, alone)
  }

  is_new = if @key_of is some(key_of) { @seen.put(key_of(run.end_state)) } else { true }
  length = @stems[0].length + 1
  proof stems_come_last(earlier)
  if is_new and length < @max_length { @stems.push_back(Stem { state: run.end_state, length }) }
  if choice == @calls.size - 1 { _ = @stems.pop_front() }
  @made += 1
  @runs = proof_only(@runs + [run])
  @choices = proof_only(@choices + [@choices[shorter] + [choice]])
  if is_new { @kept.push(@made) }

  // What held of the earlier set-ups still does.
  proof {
    prove every number in 0..@made { identical(@state_after(number), earlier.state_after(number)) }
    prove every number in 0..@made { @is_new(number) == earlier.is_new(number) }
    prove is_new == @is_new(@made)
    prove @first_stem() == earlier.first_stem() + if choice == @calls.size - 1 { 1 } else { 0 }
  }

  if is_new { run.end_state } else { none }
}

// Lists the calls of the set-up with this number.
pub fn Setups.calls_of(self, number: Size) -> List<C.Operation> {
  proved require number <= @made

  claim identical(result, @calls_in(number))

  var backwards = List<C.Operation>(), rest = number
  while rest > 0 {
    invariant rest <= @made and identical(@calls_in(rest) + backwards.reversed(), @calls_in(number))

    backwards.push(@calls[(rest - 1) % @calls.size])
    rest = @kept[(rest - 1) / @calls.size]
  }

  backwards.reversed()
}

pub fn after_setup<Operation: Shown>(setup: [Operation], alone: FailsAlone) -> FailsAfterSetup {
  FailsAfterSetup {
    setup: setup.map(call => "{call}"),
    operation: alone.operation,
    fault: alone.fault,
  }
}

fn make_call<C: Component>(state: C, operation: C.Operation, limits: RunLimits) -> Run<C>
    fails FailsAlone | Canceled {
  claim if succeeds {
    result.is_ordinary_call(state, operation) and not result.turned_away
  }

  (outcome, _) = contain(state, Script<C> { outer: operation }, none, limits)
  fault: Fault = match take outcome {
    :finished(run) => if run.turned_away { :not_allowed } else { return run }
    :stopped(stop, _) => :stopped(stop)
  }

  fail FailsAlone { operation: "{operation}", fault }
}
