// Compares the package with a slow model, on generated components and policies. The model calls
// nothing of the package's: it lists injections by recursion, and tries every permutation.

import reentry { Component, LeftOver, Options, Orderings, Reply, Treatment, Verdict }

type Op = Int where 0 <= it < 2
type Instruction = increment | double | load | store | call_out | call_out_if_odd
type Body = List<Instruction> where it.size <= 3
type Small = Int where 1 <= it <= 3

// The treatments are by running operation, by whether the callback's value is odd, and by attempt.
data Design { bodies: [Body; 2], treatments: [Treatment; 8] }

fn treatment(running: Op, callback: Int, attempt: Op, design: Design) -> Treatment {
  design.treatments[running * 4 + callback % 2 * 2 + attempt]
}

data Record {
  op: Op,
  callbacks: List<Int>,
  answer: Int,
  began: Int,
  ended: Int,
  was_deferred: Bool,
}

// A component that keeps any design's policy, and logs the calls that it carries out.
data Machine {
  design: Design,
  value: Int = 1,
  paused: List<(Op, Int)> = [],
  queues: [List<Op>; 5] = [[], [], [], [], []],
  time: Int = 0,
  log: List<Record> = [],
}

Machine is Component {
  fn run(edit self, operation: Op, yield: fn(edit Machine, Int)) -> Reply<Int> {
    treatments =
      @paused.map(((running, callback)) => treatment(running, callback, operation, @design))
    if treatments.has(:refuse) { return :refused }
    if treatments.find(:defer) is some(level) {
      @queues[level].push(operation)
      return :deferred
    }

    answer = @execute(operation, false, yield)
    while not @queues[@paused.size].is_empty() {
      due = @queues[@paused.size].remove(0)
      _ = @execute(due, true, yield)
    }

    :done(answer)
  }

  fn observe(self) -> Int { @value }
}

fn Machine.execute(edit self, op: Op, was_deferred: Bool, yield: fn(edit Machine, Int)) -> Int {
  @time += 1
  began = @time
  var register = 0, callbacks = List<Int>(), body: List<Instruction> = copy @design.bodies[op]

  // This one always calls out, so that every design has something to inject into.
  if op == 0 { body.insert(body.size / 2, :call_out) }
  for instruction in body {
    match instruction {
      :increment => @value = (@value + 1) % 5
      :double => @value = @value * 2 % 5
      :load => register = @value
      :store => @value = register
      :call_out_if_odd if @value % 2 == 0 => {}
      :call_out | :call_out_if_odd => {
        callbacks.push(@value)
        @paused.push((op, @value))
        yield(edit self, @value)
        _ = @paused.pop()
      }
    }
  }

  @time += 1
  @log.push(Record { op, callbacks, answer: register, began, ended: @time, was_deferred })
  register
}

// At each opportunity, outside code takes the next choice: make a call, or return if it's none.
type Outside { choices: List<Op?>, depths: List<Int> = [] }

fn Outside.call(edit self, edit machine: Machine, op: Op, depth: Int) {
  _ = machine.run(
    op,
    (edit inner, _) => loop {
      @depths.push(depth + 1)
      if @depths.size > @choices.size { return }
      choice = @choices[@depths.size - 1] else return
      @call(edit inner, choice, depth + 1)
    },
  )
}

fn permutations(records: [Record]) -> List<List<Record>> {
  first = records.first() else return [[]]
  permutations(records[1..])
    .flat_map(rest => List.filled_by(rest.size + 1, at => rest[..at] + [first] + rest[at..]))
}

fn may_come_before(earlier: Record, later: Record, orderings: Orderings) -> Bool {
  match orderings {
    :linearizable => earlier.began < later.ended
    :outer_first => earlier.began < later.began
    :any_order => earlier.began < later.ended or not earlier.was_deferred
  }
}

fn explains(order: [Record], actual: Machine, orderings: Orderings) -> Bool {
  var machine = Machine { design: actual.design }
  for at, record in order {
    if not order[at + 1..].all(later => may_come_before(record, later, orderings)) { return false }
    answer = machine.execute(record.op, false, (edit _, _) => {})
    if answer != record.answer or machine.log[at].callbacks != record.callbacks { return false }
  }

  machine.value == actual.value
}

type Model {
  design: Design,
  depth: Int,
  calls: Int,
  orderings: Orderings,
  tried: Map<(Op, Op), Int> = Map(),
  fewest_failing_calls: Map<(Op, Op), Int> = Map(),
  left_over: LeftOver = LeftOver {},
}

fn Model.visit(edit self, outer: Op, choices: [Op?], passed_before: Bool) {
  var machine = Machine { design: @design }, outside = Outside { choices }
  outside.call(edit machine, outer, 0)
  passes = permutations(machine.log).any(order => explains(order, machine, @orderings))
  calls = choices.count(choice => choice is not none)
  if choices.last() is some(some(attempt)) {
    @tried.increment((outer, attempt))
    if passed_before and not passes {
      edit fewest = @fewest_failing_calls.get_or_insert((outer, attempt), calls)
      fewest = min(fewest, calls)
    }
  }

  for at in choices.size..outside.depths.size {
    for attempt in ops {
      if outside.depths[at] > @depth {
        @left_over.over_depth += 1
      } else if calls == @calls {
        @left_over.over_calls += 1
      } else {
        var longer = copy choices
        longer.grow_to(at, none)
        longer.push(attempt)
        @visit(outer, longer, passes)
      }
    }
  }
}

const ops: List<Op> = [0, 1]

fn check(design: Design, options: Options) -> reentry.Report<Machine> {
  reentry.check(Machine { design }, ops, ops, treatment(_, _, _, design), options)
}

test "counts and verdicts match the model" (
  design: Design,
  depth: Small,
  calls: Small,
  orderings: Orderings,
) {
  var model = Model { design, depth, calls, orderings }
  for outer in ops { model.visit(outer, [], true) }

  report = check(design, Options { depth, calls, orderings, budget: 1_000_000 })
  expect report.left_over == model.left_over
  expect report.pairs().size == 4
  for pair in report.pairs() {
    key = (pair.outer, pair.attempt)
    expect pair.tried == (model.tried.get(key) else 0)
    expect pair.failure.map(failure => Int(failure.calls.size))
      == model.fewest_failing_calls.get(key)
    if pair.failure is some(failure) {
      expect failure.fault == :no_ordering and failure.calls.last()?.operation == pair.attempt
    }
  }
}

test "a budget is spent in full, and never changes a verdict except to undecided" (
  design: Design,
  budget: u8,
) {
  whole = check(design, Options {})
  cut = check(design, Options { budget })
  expect cut.tried() == min(whole.tried(), budget)
  expect (cut.left_over.over_budget > 0) == (budget < whole.tried())
  expect cut.tried() + cut.left_over.over_budget <= whole.tried()
  for at, pair in cut.pairs() {
    expect pair.verdict() == :undecided or pair.verdict() == whole.pairs()[at].verdict()
  }
}

test "the injections are as many as the trees that they form" {
  // With one yield in each call, those of n calls are the ordered trees of n + 1 nodes, which the
  // Catalan numbers count, with a choice of two operations at each node.
  design = Design { bodies: [[], [:call_out]], treatments: [:allow; 8] }
  expect check(design, Options { depth: 4 }).tried() == 1 * 4 + 2 * 8 + 5 * 16 + 14 * 32
}
