// A deferred call that stays in its queue may only take effect again inside another operation.

import reentry { Component, LeftOver, Reply, Report, Treatment }
import ./helpers { defer_all, verdicts }

type CacheOp = put(Int) | charge(Int)

// It only yields for a new key, and only reads its queue when a charge has just joined it.
type Cache {
  empties_its_queue: Bool,
  keys: List<Int> = [1, 2],
  total: Int = 0,
  is_putting: Bool = false,
  has_news: Bool = false,
  queue: List<Int> = [],
}

Cache is Component {
  fn run(edit self, operation: CacheOp, yield: fn(edit Cache, Int)) -> Reply<Int> {
    match operation {
      :put(key) => if not @keys.has(key) { @put(key, yield) }
      :charge(amount) if @is_putting => {
        @queue.push(amount)
        @has_news = true
        return :deferred
      }
      :charge(amount) => @total += amount
    }

    :done(0)
  }

  fn observe(self) -> (List<Int>, Int) { (@keys, @total) }
}

fn Cache.put(edit self, key: Int, yield: fn(edit Cache, Int)) {
  oldest = @keys.remove(0)
  @keys.push(key)
  @is_putting = true
  yield(edit self, oldest)
  @is_putting = false
  if not replace(edit @has_news, false) { return }
  @total += @queue.sum()
  if @empties_its_queue { @queue.clear() }
}

fn check_cache(operations: [CacheOp], empties_its_queue: Bool) -> Report<Cache> {
  reentry.check(Cache { empties_its_queue }, operations, [:charge(1)], defer_all)
}

test "a deferred call that takes effect again inside another operation is reported" {
  report = check_cache([:put(3), :put(4)], empties_its_queue: false)
  expect report.tried() == 4 and report.left_over == LeftOver { over_calls: 2 }
  expect verdicts(report) == [:unsafe, :unsafe]
  for found in report.pairs().filter_map(pair => pair.failure) {
    expect found.fault == :bad_deferral and found.calls.size == 1
    expect found.trace.last() is some(:returned(_, (_, 3)))
    expect found.expected.last() is some(:returned(_, (_, 2)))
  }
}

test "a cache that empties its queue is safe, with the same counts" {
  report = check_cache([:put(3), :put(4)], empties_its_queue: true)
  expect verdicts(report) == [:safe, :safe]
  expect report.tried() == 4 and report.left_over == LeftOver { over_calls: 2 }
}

test "nothing can show if nothing that's listed yields again" {
  expect check_cache([:put(3)], empties_its_queue: false).is_safe()
}

type JobNumber = Int where 0 <= it < 3
type ShopOp = job(JobNumber) | bill

// What becomes of a bill at one of a job's yields. If it `lingers`, it's held back and then kept.
type Station = lets_in | holds_back | lingers
type Stations = List<Station> where it.size <= 4
data Job { stations: Stations, yields_just_once: Bool }

type Room = Int where 0 <= it <= 2

// In each job, the first `room` bills that would linger are spared. When another does, all those
// that lingered in earlier jobs are added to the total.
data Plan { jobs: [Job; 3], room: Room }

type Shop {
  plan: Plan,
  treatment: Treatment,
  total: Int = 0,
  done: List<JobNumber> = [],
  station: Station? = none,
  due: Int = 0,
  lingering: Int = 0,
  lingered: Int = 0,
}

Shop is Component {
  fn run(edit self, operation: ShopOp, yield: fn(edit Shop, Int)) -> Reply<Int> {
    :job(number) = operation else return @bill()
    if @station is not none { return :refused }
    job = @plan.jobs[number]
    if job.yields_just_once and @done.has(number) { return :done(0) }
    @done.push(number)
    for at, station in job.stations {
      @station = station
      yield(edit self, at)
    }

    @station = none
    kept = max(replace(edit @lingering, 0) - @plan.room, 0)
    @total += replace(edit @due, 0) + if kept > 0 { @lingered } else { 0 }
    @lingered += kept
    :done(0)
  }

  fn observe(self) -> Int { @total }
}

fn Shop.bill(edit self) -> Reply<Int> {
  if @station is none or @station == :lets_in {
    @total += 1
    return :done(0)
  }

  if @station == :lingers { @lingering += 1 }
  if @treatment == :refuse { return :refused }
  @due += 1
  :deferred
}

fn shop_policy(running: ShopOp, at: Int, attempt: ShopOp, shop: Shop) -> Treatment {
  (:job(number), :bill) = (running, attempt) else return :refuse
  if shop.plan.jobs[number].stations[at] == :lets_in { :allow } else { shop.treatment }
}

// The last job is only listed as an attempt.
fn Shop.check(self) -> Report<Shop> {
  options = reentry.Options { calls: @plan.room + 1 }
  reentry.check(self, [:job(0), :job(1)], [:bill, :job(2)], shop_policy(_, _, _, self), options)
}

// Does a job, and makes just too many bills for the room at one of its yields. Returns how many.
fn Shop.bill_during(edit self, number: JobNumber, chosen: Int) -> Int {
  var bills = 0
  _ = @run(:job(number), (edit shop, at) => {
    while at == chosen and bills <= shop.plan.room {
      _ = shop.run(:bill, (edit _, _) => {})
      bills += 1
    }
  })

  bills
}

// Tries each yield of this job, followed by each yield of each job.
fn Shop.can_overcharge_after(self, first: JobNumber) -> Bool {
  for first_at in 0..4 {
    for second in 0..3 {
      for second_at in 0..4 {
        var shop = copy self
        bills = shop.bill_during(first, first_at) + shop.bill_during(second, second_at)
        if shop.total != bills { return true }
      }
    }
  }

  false
}

test "a pair is unsafe just if the same calls overcharge at some yield of some later call" (
  plan: Plan,
) {
  shop = Shop { plan, treatment: :defer }
  report = shop.check()
  for number in 0..2 {
    expect report.pair(:job(number), :bill)?.failure?.fault
      == if shop.can_overcharge_after(number) { reentry.Fault.bad_deferral } else { none }
  }
}

// It has four yields the first time, and a bill only lingers at one of them.
fn job_lingering_at(chosen: Int) -> Job {
  stations = List.filled_by(4, at => if at == chosen { Station.lingers } else { :holds_back })
  Job { stations, yields_just_once: true }
}

fn shop_lingering_at(
  first_at: Int,
  second: JobNumber,
  second_at: Int,
  treatment: Treatment,
) -> Shop {
  var jobs = [Job { stations: [], yields_just_once: true }; 3]
  (jobs[0], jobs[second]) = (job_lingering_at(first_at), job_lingering_at(second_at))
  Shop { plan: Plan { jobs, room: each(0, 1) }, treatment }
}

test "that holds when just one yield of each will do, in an operation or in an attempt" {
  report = shop_lingering_at(each(0..4), each(1, 2), each(0..4), :defer).check()
  expect report.pair(:job(0), :bill)?.failure?.fault == :bad_deferral
}

test "a refused call is reported if it takes effect at the same yield of another call" {
  at = each(0..4)
  report = shop_lingering_at(at, each(1, 2), at, :refuse).check()
  expect report.pair(:job(0), :bill)?.failure?.fault == :bad_refusal
}
