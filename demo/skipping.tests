import system { FakeLog, FakeStdout }

test "the example decides every pair" {
  var stdout = FakeStdout.new()
  code = with Console = edit stdout, Log = FakeLog.new() { main() }
  expect code == 0
  expect stdout.out.utf8_lossy().starts_with("""
    attempt  during emit
    on(1)    safe
    on(2)    safe
    on(3)    safe
    off(1)   UNSAFE
    off(2)   UNSAFE
    emit     safe

    Tried 2,652 injections. Left over: 0 past the budget, 1278 past the depth and 31788 past the number of calls.
    Made 60 set-ups, of which 45 reached nothing new. Left over: 0 past the budget.

    """)
}

test "without skipping, the budget leaves four pairs undecided" {
  report = reentry.check(Emitter {}, [:emit], calls, policy, reentry.Options { setup: 3 }, calls)
  expect report.pairs().count(pair => pair.verdict() == :undecided) == 4
}
