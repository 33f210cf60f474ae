// A component whose operations, policy and flaw can all be generated.

import reentry { Component, Reply, Treatment }

pub type Op = Int where 0 <= it < 2

pub const ops: List<Op> = [0, 1]

pub type Instruction = increment | double | load | store | call_out | call_out_if_odd
pub type Body = List<Instruction> where it.size <= 3
pub type Small = Int where 1 <= it <= 3

// The treatments are by running operation, by whether the callback's value is odd, and by attempt.
pub data Design { bodies: [Body; 2], treatments: [Treatment; 8] }

pub fn treatment(running: Op, callback: Int, attempt: Op, design: Design) -> Treatment {
  design.treatments[running * 4 + callback % 2 * 2 + attempt]
}

pub data Record {
  op: Op,
  callbacks: List<Int>,
  answer: Int,
  began: Int,
  ended: Int,
  was_deferred: Bool,
}

// Ways to get a refusal or a deferral wrong.
pub type Slip =
  | changes_the_value
  | yields
  | lets_it_in
  | swaps_the_treatments
  | queues_it_once_more
  | drops_it
  | waits_too_little
  | jumps_the_queue

// The slip is made on this operation, when it's held back at this depth or deeper.
pub data Flaw { slip: Slip, op: Op, depth: Small }

// A component that keeps any design's policy, unless it has a flaw, and logs the calls that it
// carries out.
pub data Machine {
  design: Design,
  flaw: Flaw? = none,
  value: Int = 1,
  paused: List<(Op, Int)> = [],
  queues: [List<Op>; 5] = [[], [], [], [], []],
  time: Int = 0,
  log: List<Record> = [],
  // What the policy said of the latest call to arrive, and whether the flaw came into it.
  last_treatments: List<Treatment> = [],
  last_slip: Slip? = none,
  // Whether that call was queued ahead of an earlier one, which was yielding on its way there.
  last_overtook: Bool = false,
  calls_on_their_way: Int = 0,
  // It panics at a call that's deeper than this, or is one too many for its outer operation.
  max_depth: Int = Int.max_value(),
  max_calls: Int = Int.max_value(),
  nested_calls: Int = 0,
}

pub Machine is Component {
  fn run(edit self, operation: Op, yield: fn(edit Machine, Int)) -> Reply<Int> {
    @nested_calls = if @paused.is_empty() { 0 } else { @nested_calls + 1 }
    if @paused.size > @max_depth { panic("a call is too deep") }
    if @nested_calls > @max_calls { panic("there are too many calls") }

    treatments =
      @paused.map(((running, callback)) => treatment(running, callback, operation, @design))
    (@last_treatments, @last_slip, @last_overtook) = (treatments, none, false)
    if treatments.find_where(one => one != :allow) is some(level) {
      if @flaw is some(flaw) and flaw.op == operation and flaw.depth <= @paused.size {
        @last_slip = flaw.slip
      }

      (slip, should_refuse) = (@last_slip, treatments.has(:refuse))
      @last_overtook = not should_refuse and @calls_on_their_way > 0
      if slip == :yields {
        @calls_on_their_way += 1
        @call_out(operation, yield)
        @calls_on_their_way -= 1
      }

      if slip != :lets_it_in { return @hold_back(operation, should_refuse, level, slip) }
    }

    answer = @execute(operation, false, yield)
    while not @queues[@paused.size].is_empty() {
      due = @queues[@paused.size].remove(0)
      _ = @execute(due, true, yield)
    }

    :done(answer)
  }

  fn observe(self) -> Int { @value }
}

fn Machine.hold_back(
  edit self,
  op: Op,
  should_refuse: Bool,
  level: Int,
  slip: Slip?,
) -> Reply<Int> {
  if slip == :changes_the_value { @value = (@value + 1) % 5 }
  if slip == :queues_it_once_more { @queues[level].push(op) }
  if should_refuse != (slip == :swaps_the_treatments) { return :refused }
  match slip {
    some(:drops_it) => {}
    some(:waits_too_little) => @queues[@paused.size - 1].push(op)
    some(:jumps_the_queue) => @queues[level].insert(0, op)
    else => @queues[level].push(op)
  }

  :deferred
}

fn Machine.call_out(edit self, op: Op, yield: fn(edit Machine, Int)) {
  @paused.push((op, @value))
  yield(edit self, @value)
  _ = @paused.pop()
}

pub fn Machine.execute(edit self, op: Op, was_deferred: Bool, yield: fn(edit Machine, Int)) -> Int {
  @time += 1
  began = @time
  var register = 0, callbacks = List<Int>(), body: List<Instruction> = copy @design.bodies[op]

  // This one always calls out, so that every design has something to inject into.
  if op == 0 { body.insert(body.size / 2, :call_out) }
  for instruction in body {
    match instruction {
      :increment => @value = (@value + 1) % 5
      :double => @value = @value * 2 % 5
      :load => register = @value
      :store => @value = register
      :call_out_if_odd if @value % 2 == 0 => {}
      :call_out | :call_out_if_odd => {
        callbacks.push(@value)
        @call_out(op, yield)
      }
    }
  }

  @time += 1
  @log.push(Record { op, callbacks, answer: register, began, ended: @time, was_deferred })
  register
}

pub fn Machine.after(self, setup: [Op]) -> Machine {
  var machine = copy self
  for op in setup {
    _ = machine.run(op, (edit _, _) => {})
  }

  machine
}
