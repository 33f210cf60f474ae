// Holding a call back may leave something behind that no ordinary call shows, and that does its
// harm the next time a call is held back. So such an injection is repeated: in its own operation,
// however many calls it has, and inside the other listed calls.

import reentry { Component, Failure, LeftOver, Options, Reply, Report, Treatment }
import sim
import ./helpers { defer_all, verdicts }

type NotifierOp = notify | add

type Residue =
  | nothing
  // The deferred calls stay in their queue, which is only read when another has joined it.
  | its_queue
  // The next nested call is let in, gets the other treatment, or adds 100.
  | an_open_guard
  | the_other_treatment
  | a_debt

// `notify` yields 0 and then 1, and holds a call back during just one of those.
type Notifier {
  treatment: Treatment,
  leaves: Residue,
  guarded_listener: Int = 0,
  total: Int = 0,
  is_guarded: Bool = false,
  is_dirty: Bool = false,
  queued: Int = 0,
  left: Residue = :nothing,
}

Notifier is Component {
  fn run(edit self, operation: NotifierOp, yield: fn(edit Notifier, Int)) -> Reply<Int> {
    if operation == :add { return @add() }
    for listener in 0..2 {
      @is_guarded = listener == @guarded_listener
      yield(edit self, listener)
    }

    @is_guarded = false
    if replace(edit @is_dirty, false) {
      @total += @queued
      @left = @leaves
      if @left != :its_queue { @queued = 0 }
    }

    :done(0)
  }

  fn observe(self) -> Int { @total }
}

fn Notifier.add(edit self) -> Reply<Int> {
  if not @is_guarded or @left == :an_open_guard {
    @total += 1
    return :done(0)
  }

  @is_dirty = true
  if @left == :a_debt { @total += 100 }
  if (@treatment == :refuse) != (@left == :the_other_treatment) { return :refused }
  @queued += 1
  :deferred
}

fn notifier_policy(
  _running: NotifierOp,
  listener: Int,
  _attempt: NotifierOp,
  notifier: Notifier,
) -> Treatment {
  if listener == notifier.guarded_listener { notifier.treatment } else { :allow }
}

fn notifier_failure(notifier: Notifier) -> Failure<Notifier>? {
  reentry.check(notifier, [:notify], [:add], notifier_policy(_, _, _, notifier)).pairs()[0].failure
}

test "a deferred call that's made again along with the next one is reported" {
  found = notifier_failure(Notifier { treatment: :defer, leaves: :its_queue })
    else panic("the pair is safe")
  expect found.fault == :bad_deferral
  expect found.trace.last() == :returned(:done(0), 3)
  expect found.expected.last() == :returned(:done(0), 2)
}

test "a refusal or a deferral is safe only if it leaves nothing for the next nested call" {
  (treatment, leaves) = (each(Treatment.defer, :refuse), each(Residue.all))
  found = notifier_failure(Notifier { treatment, leaves, guarded_listener: each(0, 1) })
  if leaves == :nothing or (leaves == :its_queue and treatment == :refuse) {
    expect found is none
  } else {
    expect found?.fault == if treatment == :defer { :bad_deferral } else { :bad_refusal }
    expect found?.calls.size == 1
  }
}

type Op = notify | peek | add(Int) | clear

table policy(running: Op, listener: Int, attempt: Op) -> Treatment {
  _ | _ | :peek   => :allow
  _ | _ | :add(_) => :defer
  _ | _ | _       => :refuse
}

// It keeps its first pending call in a slot, and later ones in a list that it never empties.
type SlotCounter {
  total: Int = 0,
  is_notifying: Bool = false,
  slot: Int? = none,
  overflow: List<Int> = [],
}

SlotCounter is Component {
  fn run(edit self, operation: Op, yield: fn(edit SlotCounter, Int)) -> Reply<Int> {
    if operation is :add(amount) { return @add(amount) }
    size_before = @overflow.size
    @is_notifying = true
    yield(edit self, 0)
    @is_notifying = false
    @total += @slot.take() else 0
    if @overflow.size > size_before { @total += @overflow.sum() }
    :done(0)
  }

  fn observe(self) -> Int { @total }
}

fn SlotCounter.add(edit self, amount: Int) -> Reply<Int> {
  if not @is_notifying {
    @total += amount
    return :done(0)
  }

  if @slot is none { @slot = amount } else { @overflow.push(amount) }
  :deferred
}

test "a second deferred call that takes effect again in the repeat is reported" {
  report = reentry.check(SlotCounter {}, [:notify], [:add(1)], policy)
  found = report.pairs()[0].failure else panic("the pair isn't unsafe")
  expect found.fault == :bad_deferral and found.calls.size == 2
  expect found.trace[6] == :returned(:done(0), 2)
  expect found.trace.last() == :returned(:done(0), 5)
  expect found.expected.last() == :returned(:done(0), 4)
}

// It keeps the policy, unless two notifies in a row get the same calls, and those are one of its
// `triggers`. Then it adds 1 too many, or panics in the last call if that `is_fatal`. So only a
// faithful repeat of that injection shows the fault.
type Trap {
  triggers: List<List<Op>>,
  is_fatal: Bool = false,
  // How often a peek yields until the first notify has ended, and how often after that.
  peek_yields: (Int, Int) = (0, 0),
  has_notified: Bool = false,
  total: Int = 0,
  is_notifying: Bool = false,
  heard: List<Op> = [],
  heard_before: List<Op> = [],
}

Trap is Component {
  fn run(edit self, operation: Op, yield: fn(edit Trap, Int)) -> Reply<Int> {
    if @is_notifying { @heard.push(operation) }
    if @is_fatal and @is_sprung() { panic("the trap is sprung") }
    match operation {
      :peek => @peek(yield)
      :add(_) if @is_notifying => return :deferred
      _ if @is_notifying => return :refused
      :add(amount) => @total += amount
      :clear => @total = 0
      :notify => @notify(yield)
    }

    :done(0)
  }

  fn observe(self) -> Int { @total }
}

fn Trap.peek(edit self, yield: fn(edit Trap, Int)) {
  for _ in 0..if @has_notified { @peek_yields.1 } else { @peek_yields.0 } { yield(edit self, 1) }
}

fn Trap.notify(edit self, yield: fn(edit Trap, Int)) {
  @heard_before = replace(edit @heard, [])
  @is_notifying = true
  yield(edit self, 0)
  (@is_notifying, @has_notified) = (false, true)
  @total += @heard.sum(call => if call is :add(amount) { amount } else { 0 })
  if @is_sprung() { @total += 1 }
}

fn Trap.is_sprung(self) -> Bool { @heard == @heard_before and @triggers.has(@heard) }

// Returns the failure of the pair whose attempt is the last of `calls`.
fn trap_failure(trap: Trap, calls: [Op]) -> Failure<Trap>? {
  report = reentry.check(trap, [:notify], calls, policy, Options { depth: 1, calls: calls.size })
  report.pair(:notify, calls[calls.size - 1])?.failure
}

fn expect_reported(trap: Trap, calls: [Op]) {
  found = trap_failure(trap, calls) else panic("the pair isn't unsafe")
  expect found.calls.map(call => call.operation) == calls

  is_refusal = calls.last_where(call => call != :peek) == :clear
  expect found.fault == if is_refusal { :bad_refusal } else { :bad_deferral }
}

fn each_attempt() -> Op { each(Op.peek, :add(1), :clear) }

test "an injection is repeated just when one of its calls is refused or deferred, whichever it is" {
  calls = List.filled_by(each(1..=4), _ => each_attempt())
  trap = Trap { triggers: [calls], peek_yields: (each(0..=2), each(0..=2)) }
  if calls.all(call => call == :peek) {
    expect trap_failure(trap, calls) is none
  } else {
    expect_reported(trap, calls)
  }
}

test "a long injection is repeated too" {
  calls = List.filled(each(5, 9, 17, 100), each(Op.add(1), :clear))
  expect_reported(Trap { triggers: [calls] }, calls)
}

test "an injection is repeated even if it fails without its last call" {
  calls = each<List<Op>>([:add(1), :clear], [:clear, :add(1)])
  expect_reported(Trap { triggers: [[calls[0]], calls] }, calls)
}

test "a deferred call is repeated, though the call before it only yields the first time" {
  calls: List<Op> = [:peek, :add(1)]
  expect_reported(Trap { triggers: [calls], peek_yields: (1, 0) }, calls)
}

test "a repeated call stays at depth 1, though the call before it only yields the second time" {
  calls: List<Op> = [:peek, :add(1)]
  found = trap_failure(Trap { triggers: [calls], peek_yields: (0, 1) }, calls)
    else panic("the pair isn't unsafe")
  expect found.trace[9..13]
    == [:called(:peek), :yielded(1, 1), :returned(:done(0), 1), :called(:add(1))]
}

test "a call whose callback doesn't come in the repeat is made after the call that it was inside" {
  trap = Trap { triggers: [[:peek, :add(1)]], peek_yields: (1, 0) }
  report = reentry.check(trap, [:notify], [:peek, :add(1)], policy)
  found = report.pair(:notify, :add(1))?.failure else panic("the pair isn't unsafe")
  expect found.calls.map(call => (Int(call.depth), call.operation)) == [(1, :peek), (2, :add(1))]
  expect found.trace[10..13] == [:called(:peek), :returned(:done(0), 1), :called(:add(1))]
}

test "a repeat that's stopped shows the call that it was in, though that came at another event" {
  sim.allow_panics(1)
  calls: List<Op> = [:peek, :add(1)]
  trap = Trap { triggers: [calls], is_fatal: true, peek_yields: each((0, 1), (1, 0)) }
  expect trap_failure(trap, calls)?.trace.last() == :called(:add(1))
}

type BillingOp = put(Int) | charge(Int)

// It only yields for a new key, and only reads its queue when a charge has just joined it. So a
// charge that stays there only takes effect again inside another operation.
type BillingCache {
  empties_its_queue: Bool,
  keys: List<Int> = [1, 2],
  total: Int = 0,
  is_putting: Bool = false,
  has_news: Bool = false,
  queue: List<Int> = [],
}

BillingCache is Component {
  fn run(edit self, operation: BillingOp, yield: fn(edit BillingCache, Int)) -> Reply<Int> {
    match operation {
      :put(key) => if not @keys.has(key) { @put(key, yield) }
      :charge(amount) if @is_putting => {
        @queue.push(amount)
        @has_news = true
        return :deferred
      }
      :charge(amount) => @total += amount
    }

    :done(0)
  }

  fn observe(self) -> (List<Int>, Int) { (@keys, @total) }
}

fn BillingCache.put(edit self, key: Int, yield: fn(edit BillingCache, Int)) {
  oldest = @keys.remove(0)
  @keys.push(key)
  @is_putting = true
  yield(edit self, oldest)
  @is_putting = false
  if not replace(edit @has_news, false) { return }
  @total += @queue.sum()
  if @empties_its_queue { @queue.clear() }
}

fn check_cache(operations: [BillingOp], empties_its_queue: Bool) -> Report<BillingCache> {
  reentry.check(BillingCache { empties_its_queue }, operations, [:charge(1)], defer_all)
}

test "a deferred call that takes effect again inside another operation is reported" {
  report = check_cache([:put(3), :put(4)], empties_its_queue: false)
  expect report.tried() == 4 and report.left_over == LeftOver { over_calls: 2 }
  expect verdicts(report) == [:unsafe, :unsafe]
  for found in report.pairs().filter_map(pair => pair.failure) {
    expect found.fault == :bad_deferral and found.calls.size == 1
    expect found.trace.last() is some(:returned(_, (_, 3)))
    expect found.expected.last() is some(:returned(_, (_, 2)))
  }
}

test "a cache that empties its queue is safe, with the same counts" {
  report = check_cache([:put(3), :put(4)], empties_its_queue: true)
  expect verdicts(report) == [:safe, :safe]
  expect report.tried() == 4 and report.left_over == LeftOver { over_calls: 2 }
}

test "nothing can show if nothing that's listed yields again" {
  expect check_cache([:put(3)], empties_its_queue: false).is_safe()
}

type JobNumber = Int where 0 <= it < 3
type ShopOp = job(JobNumber) | bill

// What becomes of a bill at one of a job's yields. If it `lingers`, it's held back and then kept.
type Station = lets_in | holds_back | lingers
type Stations = List<Station> where it.size <= 4
data Job { stations: Stations, yields_just_once: Bool }

type Room = Int where 0 <= it <= 2

// In each job, the first `room` bills that would linger are spared. When another does, all those
// that lingered in earlier jobs are added to the total.
data Plan { jobs: [Job; 3], room: Room }

type Shop {
  plan: Plan,
  treatment: Treatment,
  total: Int = 0,
  done: List<JobNumber> = [],
  station: Station? = none,
  due: Int = 0,
  lingering: Int = 0,
  lingered: Int = 0,
}

Shop is Component {
  fn run(edit self, operation: ShopOp, yield: fn(edit Shop, Int)) -> Reply<Int> {
    :job(number) = operation else return @bill()
    if @station is not none { return :refused }
    job = @plan.jobs[number]
    if job.yields_just_once and @done.has(number) { return :done(0) }
    @done.push(number)
    for at, station in job.stations {
      @station = station
      yield(edit self, at)
    }

    @station = none
    kept = max(replace(edit @lingering, 0) - @plan.room, 0)
    @total += replace(edit @due, 0) + if kept > 0 { @lingered } else { 0 }
    @lingered += kept
    :done(0)
  }

  fn observe(self) -> Int { @total }
}

fn Shop.bill(edit self) -> Reply<Int> {
  if @station is none or @station == :lets_in {
    @total += 1
    return :done(0)
  }

  if @station == :lingers { @lingering += 1 }
  if @treatment == :refuse { return :refused }
  @due += 1
  :deferred
}

fn shop_policy(running: ShopOp, at: Int, attempt: ShopOp, shop: Shop) -> Treatment {
  (:job(number), :bill) = (running, attempt) else return :refuse
  if shop.plan.jobs[number].stations[at] == :lets_in { :allow } else { shop.treatment }
}

// The last job is only listed as an attempt.
fn Shop.check(self) -> Report<Shop> {
  options = reentry.Options { calls: @plan.room + 1 }
  reentry.check(self, [:job(0), :job(1)], [:bill, :job(2)], shop_policy(_, _, _, self), options)
}

// Does a job, and makes just too many bills for the room at one of its yields. Returns how many.
fn Shop.bill_during(edit self, number: JobNumber, chosen: Int) -> Int {
  var bills = 0
  _ = @run(:job(number), (edit shop, at) => {
    while at == chosen and bills <= shop.plan.room {
      _ = shop.run(:bill, (edit _, _) => {})
      bills += 1
    }
  })

  bills
}

// Tries each yield of this job, followed by each yield of each job.
fn Shop.can_overcharge_after(self, first: JobNumber) -> Bool {
  for first_at in 0..4 {
    for second in 0..3 {
      for second_at in 0..4 {
        var shop = copy self
        bills = shop.bill_during(first, first_at) + shop.bill_during(second, second_at)
        if shop.total != bills { return true }
      }
    }
  }

  false
}

test "a pair is unsafe just if the same calls overcharge at some yield of some later call" (
  plan: Plan,
) {
  shop = Shop { plan, treatment: :defer }
  report = shop.check()
  for number in 0..2 {
    expect report.pair(:job(number), :bill)?.failure?.fault
      == if shop.can_overcharge_after(number) { reentry.Fault.bad_deferral } else { none }
  }
}

// It has four yields the first time, and a bill only lingers at one of them.
fn job_lingering_at(chosen: Int) -> Job {
  stations = List.filled_by(4, at => if at == chosen { Station.lingers } else { :holds_back })
  Job { stations, yields_just_once: true }
}

fn shop_lingering_at(
  first_at: Int,
  second: JobNumber,
  second_at: Int,
  treatment: Treatment,
) -> Shop {
  var jobs = [Job { stations: [], yields_just_once: true }; 3]
  (jobs[0], jobs[second]) = (job_lingering_at(first_at), job_lingering_at(second_at))
  Shop { plan: Plan { jobs, room: each(0, 1) }, treatment }
}

test "that holds when just one yield of each will do, in an operation or in an attempt" {
  report = shop_lingering_at(each(0..4), each(1, 2), each(0..4), :defer).check()
  expect report.pair(:job(0), :bill)?.failure?.fault == :bad_deferral
}

test "a refused call is reported if it takes effect at the same yield of another call" {
  at = each(0..4)
  report = shop_lingering_at(at, each(1, 2), at, :refuse).check()
  expect report.pair(:job(0), :bill)?.failure?.fault == :bad_refusal
}

type LedgerOp = first | second | bill

// `first` and `second` each yield twice, but only the first time, and defer any bill. If it
// `overcharges`, one that's billed by both callbacks adds the bills of each earlier one that was.
type Ledger {
  overcharges: Bool,
  total: Int = 0,
  done: List<LedgerOp> = [],
  is_busy: Bool = false,
  due: Int = 0,
  kept: Int = 0,
}

Ledger is Component {
  fn run(edit self, operation: LedgerOp, yield: fn(edit Ledger, Int)) -> Reply<Int> {
    match operation {
      :bill if @is_busy => {
        @due += 1
        return :deferred
      }
      :bill => @total += 1
      :first | :second => if not @done.has(operation) { @post(operation, yield) }
    }

    :done(0)
  }

  fn observe(self) -> Int { @total }
}

fn Ledger.post(edit self, operation: LedgerOp, yield: fn(edit Ledger, Int)) {
  @done.push(operation)
  @is_busy = true
  yield(edit self, 1)
  from_first_callback = @due
  yield(edit self, 2)
  @is_busy = false
  bills = replace(edit @due, 0)
  @total += bills
  if @overcharges and 0 < from_first_callback < bills {
    @total += @kept
    @kept += bills
  }
}

test "calls from several callbacks are repeated at the same yields of another operation" {
  overcharges = each(true, false)
  report = reentry.check(Ledger { overcharges }, [:first, :second], [:bill], defer_all)
  expect report.tried() == 10 and report.left_over == LeftOver { over_calls: 8 }
  expect verdicts(report) == if overcharges { [:unsafe, :unsafe] } else { [:safe, :safe] }
  for found in report.pairs().filter_map(pair => pair.failure) {
    expect found.fault == :bad_deferral
    expect found.calls.map(call => call.callback) == [1, 2]
    expect found.trace.last() == :returned(:done(0), 6)
    expect found.expected.last() == :returned(:done(0), 4)
  }
}
