import sim
import tasks
import ./component { Reply }

type Op = a | b | c | refuses | refuses_after_a_b | defers | panics | yields_thrice | sleeps

// Its state is the calls that it has carried out.
type Diary { entries: List<Op> = [] }

Diary is Component {
  fn run(edit self, operation: Op, yield: fn(edit Diary, Int)) -> Reply<Int> {
    match operation {
      :a | :b | :c => yield(edit self, 0)
      :refuses => return :refused
      :refuses_after_a_b => if @entries == [:a, :b] { return :refused }
      :defers => return :deferred
      :panics => panic("the diary is torn")
      :yields_thrice => for _ in 0..3 { yield(edit self, 0) }
      :sleeps => _ = tasks.sleep(2s)
    }

    @entries.push(operation)
    :done(0)
  }

  fn observe(self) -> Int { @entries.size }
}

const limits = RunLimits { yields_per_call: 2, time: 1s }

// Makes every set-up, and returns the calls that the component got in each.
fn make_all(calls: [Op], max_length: Size) -> List<Text> {
  var setups = Setups<Diary>.new(Diary {}, calls, max_length), made = List<Text>()
  while not setups.is_finished() {
    entries = setups.make_next(limits)?.entries else panic("a set-up was skipped")
    expect setups.calls_of(setups.made) == entries
    made.push(entries.map(entry => "{entry}").join(""))
  }

  made
}

test "shorter set-ups come first, and those of one length are in the list's order" {
  expect make_all([:b, :a], 3).join(" ") == "b a bb ba ab aa bbb bba bab baa abb aba aab aaa"
  expect make_all([:a, :b, :c], 2).join(" ") == "a b c aa ab ac ba bb bc ca cb cc"
}

test "a call may be used repeatedly, and the limits on yields are for each call" {
  expect make_all([:a], 4) == ["a", "aa", "aaa", "aaaa"]
}

test "there are no set-ups without calls, or without room for one" {
  expect make_all([], 3).is_empty() and make_all([:a], 0).is_empty()
}

test "those left over are one call longer than one that was made, and within the length" {
  var setups = Setups<Diary>.new(Diary {}, [:a, :b, :c], 2)
  var counts: List<Int> = [setups.left_over()]
  for _ in 0..12 {
    _ = setups.make_next(limits)
    counts.push(setups.left_over())
  }

  expect counts == [3, 5, 7, 9, 8, 7, 6, 5, 4, 3, 2, 1, 0]
}

fn letters_used(diary: Diary) -> (Bool, Bool) { (diary.entries.has(:a), diary.entries.has(:b)) }

// Makes every set-up, and returns the calls of each, in brackets if it reached nothing new, with
// how many were then left over.
fn make_skipping(calls: [Op], max_length: Size) -> Text {
  var setups = Setups<Diary, (Bool, Bool)>.new(Diary {}, calls, max_length, letters_used)
  var made = List<Text>()
  while not setups.is_finished() {
    reached = setups.make_next(limits)
    entries = setups.calls_of(setups.made)
    if reached is some(diary) { expect diary.entries == entries }
    name = entries.map(entry => "{entry}").join("")
    made.push(
      if reached is none { "[{name}]{setups.left_over()}" } else { "{name}{setups.left_over()}" }
    )
  }

  expect setups.skipped() == made.count(one => one.starts_with("["))
  made.join(" ")
}

test "a set-up that reaches nothing new is made, but isn't extended, and leaves none over" {
  expect make_skipping([:a, :b], 50) == "a3 b4 [aa]3 ab4 [ba]3 [bb]2 [aba]1 [abb]0"
}

test "the starting state isn't new, and nor is one that a set-up of the greatest length left" {
  expect make_skipping([:c], 50) == "[c]0"
  expect make_skipping([:c, :b, :a], 2) == "[c]2 b4 a6 [bc]5 [bb]4 ba3 [ac]2 [ab]1 [aa]0"
}

test "a first call that's stopped, refused or deferred fails as an outer operation would" {
  (operation, fault) = each(
    (Op.refuses, Fault.not_allowed),
    (:defers, :not_allowed),
    (:panics, :stopped(:panicked)),
    (:yields_thrice, :stopped(:too_many_yields)),
    (:sleeps, :stopped(:out_of_time)),
  )

  if operation is :panics | :yields_thrice { sim.allow_panics(1) }
  expect make_all([:a, operation], 2) fails FailsAlone(error)
    and error == FailsAlone { operation: "{operation}", fault }
}

test "a later call that goes wrong fails with the calls before it, in order" {
  expect make_all([:refuses_after_a_b, :b, :a], 3) fails FailsAfterSetup {
    setup: ["a", "b"],
    operation: "refuses_after_a_b",
    fault: :not_allowed,
  }
}

test "a cancel isn't blamed on the call that was waiting" {
  expect tasks.limit_waits(250ms, () => make_all([:sleeps], 1)) fails Canceled {}
}
