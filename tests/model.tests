// Compares the package with a slow model, on generated components and policies. The model calls
// nothing of the package's: it lists injections by recursion, and tries every permutation.

import reentry { Component, LeftOver, Options, Orderings, Reply, Treatment, Verdict }
import sim

type Op = Int where 0 <= it < 2
type Instruction = increment | double | load | store | call_out | call_out_if_odd
type Body = List<Instruction> where it.size <= 3
type Small = Int where 1 <= it <= 3

// The treatments are by running operation, by whether the callback's value is odd, and by attempt.
data Design { bodies: [Body; 2], treatments: [Treatment; 8] }

fn treatment(running: Op, callback: Int, attempt: Op, design: Design) -> Treatment {
  design.treatments[running * 4 + callback % 2 * 2 + attempt]
}

data Record {
  op: Op,
  callbacks: List<Int>,
  answer: Int,
  began: Int,
  ended: Int,
  was_deferred: Bool,
}

// Ways to get a refusal or a deferral wrong.
type Slip =
  | changes_the_value
  | yields
  | lets_it_in
  | swaps_the_treatments
  | queues_it_once_more
  | drops_it
  | waits_too_little
  | jumps_the_queue

// The slip is made on this operation, when it's held back at this depth or deeper.
data Flaw { slip: Slip, op: Op, depth: Small }

// A component that keeps any design's policy, unless it has a flaw, and logs the calls that it
// carries out.
data Machine {
  design: Design,
  flaw: Flaw? = none,
  value: Int = 1,
  paused: List<(Op, Int)> = [],
  queues: [List<Op>; 5] = [[], [], [], [], []],
  time: Int = 0,
  log: List<Record> = [],
  // What the policy said of the latest call to arrive, and whether the flaw came into it.
  last_treatments: List<Treatment> = [],
  last_slip: Slip? = none,
  // Whether that call was queued ahead of an earlier one, which was yielding on its way there.
  last_overtook: Bool = false,
  calls_on_their_way: Int = 0,
  // It panics at a call that's deeper than this, or is one too many for its outer operation.
  max_depth: Int = Int.max_value(),
  max_calls: Int = Int.max_value(),
  nested_calls: Int = 0,
}

Machine is Component {
  fn run(edit self, operation: Op, yield: fn(edit Machine, Int)) -> Reply<Int> {
    @nested_calls = if @paused.is_empty() { 0 } else { @nested_calls + 1 }
    if @paused.size > @max_depth { panic("a call is too deep") }
    if @nested_calls > @max_calls { panic("there are too many calls") }

    treatments =
      @paused.map(((running, callback)) => treatment(running, callback, operation, @design))
    (@last_treatments, @last_slip, @last_overtook) = (treatments, none, false)
    if treatments.find_where(one => one != :allow) is some(level) {
      if @flaw is some(flaw) and flaw.op == operation and flaw.depth <= @paused.size {
        @last_slip = flaw.slip
      }

      (slip, should_refuse) = (@last_slip, treatments.has(:refuse))
      @last_overtook = not should_refuse and @calls_on_their_way > 0
      if slip == :yields {
        @calls_on_their_way += 1
        @call_out(operation, yield)
        @calls_on_their_way -= 1
      }

      if slip != :lets_it_in { return @hold_back(operation, should_refuse, level, slip) }
    }

    answer = @execute(operation, false, yield)
    while not @queues[@paused.size].is_empty() {
      due = @queues[@paused.size].remove(0)
      _ = @execute(due, true, yield)
    }

    :done(answer)
  }

  fn observe(self) -> Int { @value }
}

fn Machine.hold_back(
  edit self,
  op: Op,
  should_refuse: Bool,
  level: Int,
  slip: Slip?,
) -> Reply<Int> {
  if slip == :changes_the_value { @value = (@value + 1) % 5 }
  if slip == :queues_it_once_more { @queues[level].push(op) }
  if should_refuse != (slip == :swaps_the_treatments) { return :refused }
  match slip {
    some(:drops_it) => {}
    some(:waits_too_little) => @queues[@paused.size - 1].push(op)
    some(:jumps_the_queue) => @queues[level].insert(0, op)
    else => @queues[level].push(op)
  }

  :deferred
}

fn Machine.call_out(edit self, op: Op, yield: fn(edit Machine, Int)) {
  @paused.push((op, @value))
  yield(edit self, @value)
  _ = @paused.pop()
}

fn Machine.execute(edit self, op: Op, was_deferred: Bool, yield: fn(edit Machine, Int)) -> Int {
  @time += 1
  began = @time
  var register = 0, callbacks = List<Int>(), body: List<Instruction> = copy @design.bodies[op]

  // This one always calls out, so that every design has something to inject into.
  if op == 0 { body.insert(body.size / 2, :call_out) }
  for instruction in body {
    match instruction {
      :increment => @value = (@value + 1) % 5
      :double => @value = @value * 2 % 5
      :load => register = @value
      :store => @value = register
      :call_out_if_odd if @value % 2 == 0 => {}
      :call_out | :call_out_if_odd => {
        callbacks.push(@value)
        @call_out(op, yield)
      }
    }
  }

  @time += 1
  @log.push(Record { op, callbacks, answer: register, began, ended: @time, was_deferred })
  register
}

type Sight = call(Op) | callback(Int, Int) | reply(Reply<Int>, Int)

// At each opportunity, outside code takes the next choice: make a call, or return if it's none.
// The last choice is a call, and `spares_the_last` takes the machine's flaw away for that one.
type Outside {
  choices: List<Op?>,
  spares_the_last: Bool = false,
  depths: List<Int> = [],
  seen: List<Sight> = [],
  seen_before_the_last: List<Sight> = [],
}

fn Outside.call(edit self, edit machine: Machine, op: Op, depth: Int) {
  if @depths.size == @choices.size {
    @seen_before_the_last = @seen
    if @spares_the_last { machine.flaw = none }
  }

  @seen.push(:call(op))
  reply = machine.run(op, (edit inner, callback) => {
    @seen.push(:callback(callback, inner.value))
    loop {
      @depths.push(depth + 1)
      if @depths.size > @choices.size { return }
      choice = @choices[@depths.size - 1] else return
      @call(edit inner, choice, depth + 1)
    }
  })

  @seen.push(:reply(reply, machine.value))
}

fn permutations(records: [Record]) -> List<List<Record>> {
  first = records.first() else return [[]]
  permutations(records[1..])
    .flat_map(rest => List.filled_by(rest.size + 1, at => rest[..at] + [first] + rest[at..]))
}

fn may_come_before(earlier: Record, later: Record, orderings: Orderings) -> Bool {
  match orderings {
    :linearizable => earlier.began < later.ended
    :outer_first => earlier.began < later.began
    :any_order => earlier.began < later.ended or not earlier.was_deferred
  }
}

fn explains(order: [Record], start: Int, actual: Machine, orderings: Orderings) -> Bool {
  var machine = Machine { design: actual.design, value: start }
  for at, record in order {
    if not order[at + 1..].all(later => may_come_before(record, later, orderings)) { return false }
    answer = machine.execute(record.op, false, (edit _, _) => {})
    if machine.log[at].callbacks != record.callbacks { return false }

    // No caller gets a deferred call's answer.
    if answer != record.answer and not record.was_deferred { return false }
  }

  machine.value == actual.value
}

type Model {
  design: Design,
  flaw: Flaw? = none,
  // The machine's value as the outer operation begins.
  start: Int = 1,
  depth: Int,
  calls: Int,
  orderings: Orderings,
  tried: Map<(Op, Op), Int> = Map(),
  // For each pair, the fewest calls in an injection that has to be reported, and in one that may
  // be.
  fewest_failing_calls: Map<(Op, Op), Int> = Map(),
  fewest_suspect_calls: Map<(Op, Op), Int> = Map(),
  left_over: LeftOver = LeftOver {},
}

fn Model.play(self, outer: Op, take outside: Outside, flaw: Flaw?) -> (Machine, Outside) {
  var machine = Machine { design: @design, flaw, value: @start }
  outside.call(edit machine, outer, 0)
  (machine, outside)
}

fn keep_fewest(edit fewest_calls: Map<(Op, Op), Int>, pair: (Op, Op), calls: Int) {
  edit fewest = fewest_calls.get_or_insert(pair, calls)
  fewest = min(fewest, calls)
}

fn Model.visit(edit self, outer: Op, choices: [Op?], passed_before: Bool) {
  (machine, outside) = @play(outer, Outside { choices }, @flaw)
  (sound, due) = @play(outer, Outside { choices }, none)
  keeps_policy = outside.seen == due.seen
  passes = keeps_policy
    and permutations(sound.log).any(order => explains(order, @start, sound, @orderings))
  calls = choices.count(choice => choice is not none)
  if choices.last() is some(some(attempt)) {
    @tried.increment((outer, attempt))
    (_, spared) = @play(outer, Outside { choices, spares_the_last: true }, @flaw)
    slip_shows = not keeps_policy and outside.seen != spared.seen

    // Once an earlier slip has shown, NOTES.md only holds a call to its own reply.
    is_on_course = outside.seen_before_the_last == due.seen_before_the_last
    has_wrong_reply = machine.last_slip is some(:lets_it_in | :swaps_the_treatments)

    // An earlier slip may also have put another operation in charge, with nothing to show for it.
    is_disguised = is_on_course and machine.last_treatments != sound.last_treatments
    is_certain = not is_disguised and (is_on_course or not has_wrong_reply)
    if (passed_before and not passes) or (slip_shows and is_certain) {
      keep_fewest(edit @fewest_failing_calls, (outer, attempt), calls)
    }

    if not passes and (passed_before or slip_shows or is_disguised or machine.last_overtook) {
      keep_fewest(edit @fewest_suspect_calls, (outer, attempt), calls)
    }
  }

  for at in choices.size..outside.depths.size {
    for attempt in ops {
      if outside.depths[at] > @depth {
        @left_over.over_depth += 1
      } else if calls == @calls {
        @left_over.over_calls += 1
      } else {
        var longer = copy choices
        longer.grow_to(at, none)
        longer.push(attempt)
        @visit(outer, longer, passes)
      }
    }
  }
}

const ops: List<Op> = [0, 1]

fn check(design: Design, options: Options, flaw: Flaw? = none) -> reentry.Report<Machine> {
  reentry.check(Machine { design, flaw }, ops, ops, treatment(_, _, _, design), options)
}

fn expect_verdicts_as_in_model(design: Design, depth: Small, calls: Small, orderings: Orderings) {
  var model = Model { design, depth, calls, orderings }
  for outer in ops { model.visit(outer, [], true) }

  report = check(design, Options { depth, calls, orderings, budget: 1_000_000 })
  expect report.left_over == model.left_over
  expect report.pairs().size == 4
  for pair in report.pairs() {
    key = (pair.outer, pair.attempt)
    expect pair.tried == (model.tried.get(key) else 0)
    expect pair.failure.map(failure => Int(failure.calls.size))
      == model.fewest_failing_calls.get(key)
    if pair.failure is some(failure) {
      expect failure.fault == :no_ordering and failure.calls.last()?.operation == pair.attempt
    }
  }
}

test "counts and verdicts match the model" (
  design: Design,
  depth: Small,
  calls: Small,
  orderings: Orderings,
) {
  expect_verdicts_as_in_model(design, depth, calls, orderings)
}

// Generated designs seldom have a call that's deferred, is interrupted as it's carried out, and has
// an answer that shows it.
test "the same goes for each kind of call that's deferred, and that others may then interrupt" {
  design = Design {
    bodies: [[each(Instruction.all)], [each(Instruction.all), :call_out, each(Instruction.all)]],
    treatments: [:allow, :defer, :allow, :defer, :allow, :allow, :allow, :allow],
  }

  expect_verdicts_as_in_model(design, 2, 2, each(Orderings.all))
}

// Whether a failure's trace shows what its fault says.
fn is_borne_out(failure: reentry.Failure<Machine>) -> Bool {
  var calls = 0, replies = List<Reply<Int>>(), own_reply: Reply<Int>? = none
  for event in failure.trace {
    if event is :called(_) { calls += 1 }
    :returned(reply, _) = event else continue
    replies.push(reply)
    if calls > failure.calls.size and own_reply is none { own_reply = reply }
  }

  match failure.fault {
    :not_refused => own_reply != :refused
    :not_deferred => own_reply != :deferred
    :not_allowed => own_reply is some(:refused | :deferred)
    :bad_refusal => replies.has(:refused)
    :bad_deferral => replies.has(:deferred)
    :no_ordering => true
    :stopped(_) | :stopped_under_policy(_) | :not_repeatable => false
  }
}

fn expect_blame_as_in_model(design: Design, flaw: Flaw, depth: Small, given_calls: Small?) {
  calls = given_calls else max(depth, 2)
  var model = Model { design, flaw, depth, calls, orderings: :linearizable }
  for outer in ops { model.visit(outer, [], true) }

  report = check(design, Options { depth, calls: given_calls, budget: 1_000_000 }, flaw)
  expect report.left_over == model.left_over
  for pair in report.pairs() {
    key = (pair.outer, pair.attempt)
    expect pair.tried == (model.tried.get(key) else 0)

    // A pair that's safe counts as needing more calls than there are.
    reported = pair.failure?.calls.size else calls + 1
    expect reported <= (model.fewest_failing_calls.get(key) else calls + 1)
    expect reported >= (model.fewest_suspect_calls.get(key) else calls + 1)
    if pair.failure is some(failure) {
      expect failure.calls.last()?.operation == pair.attempt
      expect is_borne_out(failure)
    }
  }
}

test "a broken refusal or deferral is reported wherever it shows, and no other call is blamed" (
  design: Design,
  flaw: Flaw,
  depth: Small,
  calls: Small?,
) {
  expect_blame_as_in_model(design, flaw, depth, calls)
}

// Generated designs seldom put a slip inside a call that fails. Here a 1 inside a 0 always does,
// since it loads a value that's half changed.
test "the same goes for each slip under each policy, where an allowed call fails too" {
  flaw = Flaw { slip: each(Slip.all), op: 0, depth: each(1, 2) }
  (zero_in_zero, zero_in_one) = (each(Treatment.all), each(Treatment.all))
  (one_in_zero, one_in_one) = (each(Treatment.all), each(Treatment.all))
  design = Design {
    bodies: [[:increment, :increment], [:load, :call_out]],
    treatments: [
      zero_in_zero,
      one_in_zero,
      zero_in_zero,
      one_in_zero,
      zero_in_one,
      one_in_one,
      zero_in_one,
      one_in_one,
    ],
  }

  expect_blame_as_in_model(design, flaw, 3, none)
}

test "no run of any kind has a call that's too deep, or too many calls" (
  design: Design,
  flaw: Flaw?,
  depth: Small,
  calls: Small?,
) {
  machine = Machine { design, flaw, max_depth: depth, max_calls: calls else max(depth, 2) }
  report = reentry.check(machine, ops, ops, treatment(_, _, _, design), Options { depth, calls })

  // A panic in any run fails the test, even though the check carries on.
  expect report.tried() > 0
}

test "a budget is spent in full, and never changes a verdict except to undecided" (
  design: Design,
  budget: u8,
) {
  whole = check(design, Options {})
  cut = check(design, Options { budget })
  expect cut.tried() == min(whole.tried(), budget)
  expect (cut.left_over.over_budget > 0) == (budget < whole.tried())
  expect cut.tried() + cut.left_over.over_budget <= whole.tried()
  for at, pair in cut.pairs() {
    expect pair.verdict() == :undecided or pair.verdict() == whole.pairs()[at].verdict()
  }
}

test "max_yields only changes a pair's failure to one that names it" {
  sim.allow_panics(999)
  (max_yields, orderings) = (each(1..=3), each(Orderings.all))

  // The outer operation yields just once, so that it never fails alone.
  design = Design {
    bodies: [[:increment], [:call_out, each(Instruction.all), :call_out]],
    treatments: [each(Treatment.all); 8],
  }

  (machine, policy) = (Machine { design }, treatment(_, _, _, design))
  options = Options { depth: 1, calls: 2, orderings }
  free = reentry.check(machine, [0], ops, policy, options)
  limited = reentry.check(machine, [0], ops, policy, Options { ..options, max_yields })
  for at, pair in limited.pairs() {
    expect pair.failure?.fault == :stopped(:too_many_yields)
      or pair.failure?.fault == free.pairs()[at].failure?.fault
  }
}

test "the injections are as many as the trees that they form" {
  // With one yield in each call, those of n calls are the ordered trees of n + 1 nodes, which the
  // Catalan numbers count, with a choice of two operations at each node.
  design = Design { bodies: [[], [:call_out]], treatments: [:allow; 8] }
  expect check(design, Options { depth: 4 }).tried() == 1 * 4 + 2 * 8 + 5 * 16 + 14 * 32
}

type SetupLength = Int where 0 <= it <= 3
type SetupCalls = List<Op> where it.size <= 3

// Lists the empty set-up and all the others, in the order that they're due.
fn all_setups(listed: SetupCalls?, max_length: SetupLength) -> List<List<Op>> {
  calls = Set.of(listed else ops).keys()
  var all: List<List<Op>> = [[]], longest: List<List<Op>> = [[]]
  for _ in 0..max_length {
    longest = longest.flat_map(shorter => calls.map(call => shorter + [call]))
    all.extend(longest)
  }

  all
}

fn Machine.after(self, setup: [Op]) -> Machine {
  var machine = copy self
  for op in setup {
    _ = machine.run(op, (edit _, _) => {})
  }

  machine
}

fn Machine.check(self, options: Options, listed: SetupCalls? = none) -> reentry.Report<Machine> {
  reentry.check(self, ops, ops, treatment(_, _, _, @design), options, listed)
}

// Between calls, only the value affects what a machine does next. Its clock and log never repeat.
fn value_of(machine: Machine) -> Int { machine.value }

fn Machine.check_skipping(self, options: Options, listed: SetupCalls?) -> reentry.Report<Machine> {
  reentry.check_skipping_by(self, ops, ops, treatment(_, _, _, @design), value_of, options, listed)
}

// Lists the set-ups that a check should make, with whether each is checked.
fn Machine.due_setups(
  self,
  listed: SetupCalls?,
  max_length: SetupLength,
  skips: Bool,
) -> List<(List<Op>, Bool)> {
  var due = List<(List<Op>, Bool)>()
  for calls in all_setups(listed, max_length) {
    if due.any(
      ((earlier, is_checked)) => not is_checked and calls.first_items(earlier.size) == earlier
    ) {
      continue
    }

    is_new = due.all(((earlier, _)) => @after(earlier).value != @after(calls).value)
    due.push((calls, is_new or not skips))
  }

  due
}

test "with set-ups, the counts are the model's totals, and a failure is from its first state" (
  design: Design,
  setup: SetupLength,
  listed: SetupCalls?,
  orderings: Orderings,
) {
  machine = Machine { design }
  var model = Model { design, depth: 2, calls: 2, orderings }
  var first_failures = Map<(Op, Op), (List<Op>, Int)>()
  for calls in all_setups(listed, setup) {
    model.start = machine.after(calls).value
    for outer in ops { model.visit(outer, [], true) }
    for key, fewest in model.fewest_failing_calls {
      if not first_failures.has(key) { first_failures[key] = (calls, fewest) }
    }
  }

  report = machine.check(Options { setup, orderings, budget: 1_000_000 }, listed)
  expect report.left_over == model.left_over
  for pair in report.pairs() {
    key = (pair.outer, pair.attempt)
    expect pair.tried == (model.tried.get(key) else 0)
    expect pair.failure.map(failure => (failure.setup, Int(failure.calls.size)))
      == first_failures.get(key)
  }
}

fn expect_as_by_hand(
  machine: Machine,
  setup: SetupLength,
  listed: SetupCalls?,
  small_budget: u8?,
  skips: Bool,
) {
  all = machine.due_setups(listed, setup, skips)
  budget = small_budget.map(small => Int(small)) else 1_000_000
  var by_hand = List<reentry.Report<Machine>>(), checked = List<List<Op>>()
  var made = 0, unspent = budget
  for (calls, is_checked) in all {
    if not calls.is_empty() {
      if unspent == 0 { break }
      unspent -= 1
      made += 1
    }

    if not is_checked { continue }
    one = machine.after(calls).check(Options { budget: unspent })
    unspent -= one.tried()
    by_hand.push(one)
    checked.push(calls)
  }

  left_over = all[made + 1..].count(
    ((calls, _)) => checked.any(shorter => shorter == calls[..calls.size - 1])
  )

  options = Options { setup, budget }
  report = if skips {
    machine.check_skipping(options, listed)
  } else {
    machine.check(options, listed)
  }

  expect report.setups == if setup == 0 { none } else { reentry.SetupCounts { made, left_over } }
  expect report.skipped_setups
    == if skips and setup > 0 {
      all[..made + 1].count(((_, is_checked)) => not is_checked)
    } else {
      none
    }

  expect report.left_over == LeftOver {
    over_depth: by_hand.sum(one => one.left_over.over_depth),
    over_calls: by_hand.sum(one => one.left_over.over_calls),
    over_budget: by_hand.sum(one => one.left_over.over_budget),
  }

  for at, pair in report.pairs() {
    pairs = by_hand.map(one => one.pairs()[at])
    verdicts = pairs.map(one => one.verdict())
    expect pair.tried == pairs.sum(one => one.tried)
    if verdicts.find(:unsafe) is some(first) {
      expect pair.failure
        == pairs[first].failure.map(found => reentry.Failure { ..found, setup: checked[first] })
    } else if left_over > 0 or verdicts.has(:undecided) {
      expect pair.verdict() == :undecided
    } else {
      expect pair.verdict() == if verdicts.has(:safe) { Verdict.safe } else { :unreachable }
    }
  }
}

test "a check with set-ups is the checks begun by hand from each, for as long as its budget lasts" (
  design: Design,
  flaw: Flaw?,
  setup: SetupLength,
  listed: SetupCalls?,
  small_budget: u8?,
) {
  expect_as_by_hand(Machine { design, flaw }, setup, listed, small_budget, skips: false)
}

test "a check that skips is the checks begun by hand from each new state" (
  design: Design,
  flaw: Flaw?,
  setup: SetupLength,
  listed: SetupCalls?,
  small_budget: u8?,
) {
  expect_as_by_hand(Machine { design, flaw }, setup, listed, small_budget, skips: true)
}

fn spent(report: reentry.Report<Machine>) -> Int { report.tried() + (report.setups?.made else 0) }

test "skipping never spends more, loses a failure, or changes a verdict that wasn't undecided" (
  design: Design,
  flaw: Flaw?,
  setup: SetupLength,
  listed: SetupCalls?,
  small_budget: u8?,
) {
  machine = Machine { design, flaw }
  options = Options { setup, budget: small_budget.map(small => Int(small)) else 1_000_000 }
  (plain, skipping) = (machine.check(options, listed), machine.check_skipping(options, listed))
  expect spent(skipping) <= spent(plain)
  for at, pair in plain.pairs() {
    other = skipping.pairs()[at]
    expect pair.verdict() == :undecided
      or (other.verdict() == pair.verdict() and other.failure == pair.failure)
  }
}

test "raising setup never hides or changes a failure, whatever the budget" (
  design: Design,
  flaw: Flaw?,
  setup: SetupLength,
  listed: SetupCalls?,
  budget: u8,
) {
  machine = Machine { design, flaw }
  lower = machine.check(Options { setup, budget }, listed)
  higher = machine.check(Options { setup: setup + 1, budget }, listed)
  for at, pair in lower.pairs() {
    expect pair.failure is none or pair.failure == higher.pairs()[at].failure
  }
}

test "raising setup never hides or changes a failure when skipping" (
  design: Design,
  flaw: Flaw?,
  setup: SetupLength,
  listed: SetupCalls?,
  budget: u8,
) {
  machine = Machine { design, flaw }
  lower = machine.check_skipping(Options { setup, budget }, listed)
  higher = machine.check_skipping(Options { setup: setup + 1, budget }, listed)
  for at, pair in lower.pairs() {
    expect pair.failure is none or pair.failure == higher.pairs()[at].failure
  }
}
