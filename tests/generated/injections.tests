// Checks of generated machines from one state, compared with the model and with one another.

import reentry { Options, Orderings, Reply, Treatment }
import sim
import ./machine { Design, Flaw, Instruction, Machine, Slip, Small, ops, treatment }
import ./model { Model }

fn check(design: Design, options: Options, flaw: Flaw? = none) -> reentry.Report<Machine> {
  reentry.check(Machine { design, flaw }, ops, ops, treatment(_, _, _, design), options)
}

fn expect_verdicts_as_in_model(design: Design, depth: Small, calls: Small, orderings: Orderings) {
  var model = Model { design, depth, calls, orderings }
  for outer in ops { model.visit(outer, [], true) }

  report = check(design, Options { depth, calls, orderings, budget: 1_000_000 })
  expect report.left_over == model.left_over
  expect report.pairs().size == 4
  for pair in report.pairs() {
    key = (pair.outer, pair.attempt)
    expect pair.tried == (model.tried.get(key) else 0)
    expect pair.failure.map(failure => Int(failure.calls.size))
      == model.fewest_failing_calls.get(key)
    if pair.failure is some(failure) {
      expect failure.fault == :no_ordering and failure.calls.last()?.operation == pair.attempt
    }
  }
}

test "counts and verdicts match the model" (
  design: Design,
  depth: Small,
  calls: Small,
  orderings: Orderings,
) {
  expect_verdicts_as_in_model(design, depth, calls, orderings)
}

// Generated designs seldom have a call that's deferred, is interrupted as it's carried out, and has
// an answer that shows it.
test "the same goes for each kind of call that's deferred, and that others may then interrupt" {
  design = Design {
    bodies: [[each(Instruction.all)], [each(Instruction.all), :call_out, each(Instruction.all)]],
    treatments: [:allow, :defer, :allow, :defer, :allow, :allow, :allow, :allow],
  }

  expect_verdicts_as_in_model(design, 2, 2, each(Orderings.all))
}

// Whether a failure's trace shows what its fault says.
fn is_borne_out(failure: reentry.Failure<Machine>) -> Bool {
  var calls = 0, replies = List<Reply<Int>>(), own_reply: Reply<Int>? = none
  for event in failure.trace {
    if event is :called(_) { calls += 1 }
    :returned(reply, _) = event else continue
    replies.push(reply)
    if calls > failure.calls.size and own_reply is none { own_reply = reply }
  }

  match failure.fault {
    :not_refused => own_reply != :refused
    :not_deferred => own_reply != :deferred
    :not_allowed => own_reply is some(:refused | :deferred)
    :bad_refusal => replies.has(:refused)
    :bad_deferral => replies.has(:deferred)
    :no_ordering => true
    :stopped(_) | :stopped_under_policy(_) | :not_repeatable => false
  }
}

fn expect_blame_as_in_model(design: Design, flaw: Flaw, depth: Small, given_calls: Small?) {
  calls = given_calls else max(depth, 2)
  var model = Model { design, flaw, depth, calls, orderings: :linearizable }
  for outer in ops { model.visit(outer, [], true) }

  report = check(design, Options { depth, calls: given_calls, budget: 1_000_000 }, flaw)
  expect report.left_over == model.left_over
  for pair in report.pairs() {
    key = (pair.outer, pair.attempt)
    expect pair.tried == (model.tried.get(key) else 0)

    // A pair that's safe counts as needing more calls than there are.
    reported = pair.failure?.calls.size else calls + 1
    expect reported <= (model.fewest_failing_calls.get(key) else calls + 1)
    expect reported >= (model.fewest_suspect_calls.get(key) else calls + 1)
    if pair.failure is some(failure) {
      expect failure.calls.last()?.operation == pair.attempt
      expect is_borne_out(failure)
    }
  }
}

test "a broken refusal or deferral is reported wherever it shows, and no other call is blamed" (
  design: Design,
  flaw: Flaw,
  depth: Small,
  calls: Small?,
) {
  expect_blame_as_in_model(design, flaw, depth, calls)
}

// Generated designs seldom put a slip inside a call that fails. Here a 1 inside a 0 always does,
// since it loads a value that's half changed.
test "the same goes for each slip under each policy, where an allowed call fails too" {
  flaw = Flaw { slip: each(Slip.all), op: 0, depth: each(1, 2) }
  (zero_in_zero, zero_in_one) = (each(Treatment.all), each(Treatment.all))
  (one_in_zero, one_in_one) = (each(Treatment.all), each(Treatment.all))
  design = Design {
    bodies: [[:increment, :increment], [:load, :call_out]],
    treatments: [
      zero_in_zero,
      one_in_zero,
      zero_in_zero,
      one_in_zero,
      zero_in_one,
      one_in_one,
      zero_in_one,
      one_in_one,
    ],
  }

  expect_blame_as_in_model(design, flaw, 3, none)
}

test "no run of any kind has a call that's too deep, or too many calls" (
  design: Design,
  flaw: Flaw?,
  depth: Small,
  calls: Small?,
) {
  machine = Machine { design, flaw, max_depth: depth, max_calls: calls else max(depth, 2) }
  report = reentry.check(machine, ops, ops, treatment(_, _, _, design), Options { depth, calls })

  // A panic in any run fails the test, even though the check carries on.
  expect report.tried() > 0
}

test "a budget is spent in full, and never changes a verdict except to undecided" (
  design: Design,
  budget: u8,
) {
  whole = check(design, Options {})
  cut = check(design, Options { budget })
  expect cut.tried() == min(whole.tried(), budget)
  expect (cut.left_over.over_budget > 0) == (budget < whole.tried())
  expect cut.tried() + cut.left_over.over_budget <= whole.tried()
  for at, pair in cut.pairs() {
    expect pair.verdict() == :undecided or pair.verdict() == whole.pairs()[at].verdict()
  }
}

test "max_yields only changes a pair's failure to one that names it" {
  sim.allow_panics(999)
  (max_yields, orderings) = (each(1..=3), each(Orderings.all))

  // The outer operation yields just once, so that it never fails alone.
  design = Design {
    bodies: [[:increment], [:call_out, each(Instruction.all), :call_out]],
    treatments: [each(Treatment.all); 8],
  }

  (machine, policy) = (Machine { design }, treatment(_, _, _, design))
  options = Options { depth: 1, calls: 2, orderings }
  free = reentry.check(machine, [0], ops, policy, options)
  limited = reentry.check(machine, [0], ops, policy, Options { ..options, max_yields })
  for at, pair in limited.pairs() {
    expect pair.failure?.fault == :stopped(:too_many_yields)
      or pair.failure?.fault == free.pairs()[at].failure?.fault
  }
}

test "the injections are as many as the trees that they form" {
  // With one yield in each call, those of n calls are the ordered trees of n + 1 nodes, which the
  // Catalan numbers count, with a choice of two operations at each node.
  design = Design { bodies: [[], [:call_out]], treatments: [:allow; 8] }
  expect check(design, Options { depth: 4 }).tried() == 1 * 4 + 2 * 8 + 5 * 16 + 14 * 32
}
