// A NaN isn't equal to itself, so a run that shows one can't be compared with another.

import reentry { Component, FailsAlone, Fault, Options, Reply, Treatment }

type Op = publish | clear | mean
type Place = answer | callback | view | view_while_publishing

// This keeps its policy. Once it has been cleared, its mean is NaN.
type Gauge {
  treatment: Treatment,
  shown_in: Place = :answer,
  count: Int = 1,
  publishing: Int = 0,
  is_due: Bool = false,
}

Gauge is Component {
  fn run(edit self, operation: Op, yield: fn(edit Gauge, F64)) -> Reply<F64> {
    match operation {
      :publish => {
        @publishing += 1
        yield(edit self, @mean_in(:callback))
        @publishing -= 1
        if @publishing == 0 and replace(edit @is_due, false) { @count = 0 }
      }
      :clear if @publishing == 0 or @treatment == :allow => @count = 0
      :clear if @treatment == :refuse => return :refused
      :clear => {
        @is_due = true
        return :deferred
      }
      :mean => return if @publishing > 0 { :refused } else { :done(@mean_in(:answer)) }
    }

    :done(0.0)
  }

  fn observe(self) -> F64 {
    @mean_in(:view) + if @publishing > 0 { @mean_in(:view_while_publishing) } else { 0.0 }
  }
}

fn Gauge.mean_in(self, place: Place) -> F64 {
  if place == @shown_in { 0.0 / F64(@count) } else { 0.0 }
}

fn policy(_running: Op, _callback: F64, attempt: Op, treatment: Treatment) -> Treatment {
  match attempt {
    :publish => :allow
    :clear => treatment
    :mean => :refuse
  }
}

fn faults(gauge: Gauge, depth: Size, calls: Size? = none) -> List<Fault> {
  attempts: List<Op> = [:publish, :clear, :mean]
  options = Options { depth, calls }
  reentry.check(gauge, [:publish], attempts, policy(_, _, _, gauge.treatment), options)
    .pairs()
    .filter_map(pair => pair.failure?.fault)
}

test "a deferral isn't called broken because a later answer is NaN" {
  expect faults(Gauge { treatment: :defer }, 1, calls: 1) == [:not_repeatable]
}

test "wherever a NaN shows, a component that keeps its policy isn't said to break it" {
  gauge = Gauge { treatment: each(Treatment.all), shown_in: each(Place.all) }

  // An ordinary clear shows this one, before anything is injected.
  if gauge.shown_in == :view {
    expect faults(gauge, 1) fails FailsAlone { operation: "publish", fault: :not_repeatable }
    return
  }

  found = faults(gauge, each(1..=3))
  expect found.all(fault => fault == :not_repeatable)
  expect found.is_empty() == (gauge.treatment == :refuse)
}

test "a NaN that only a set-up's call answers doesn't fail the check" {
  (gauge, allow) = (Gauge { treatment: :allow }, policy(_, _, _, :allow))
  report =
    reentry.check(gauge, [:publish], [:publish], allow, Options { setup: 2 }, [:clear, :mean])
  expect report.is_safe() and report.setups?.made == 6
}

type DialOp = turn | spin | peek

// A peek is deferred during a turn. During a spin it's allowed, and answers NaN.
type Dial { running: DialOp? = none }

Dial is Component {
  fn run(edit self, operation: DialOp, yield: fn(edit Dial, Int)) -> Reply<F64> {
    if @running is some(outer) {
      return if outer == :turn { :deferred } else { :done(0.0 / 0.0) }
    }

    if operation != :peek {
      @running = operation
      yield(edit self, 0)
      @running = none
    }

    :done(0.0)
  }

  fn observe(self) -> Int { 0 }
}

fn dial_policy(running: DialOp, _callback: Int, _attempt: DialOp) -> Treatment {
  if running == :turn { :defer } else { :allow }
}

test "a NaN that a call shows inside one operation isn't held against it inside another" {
  report = reentry.check(Dial {}, [:turn, :spin], [:peek], dial_policy)
  expect report.pairs().map(pair => pair.failure?.fault) == [none, Fault.not_repeatable]
}
