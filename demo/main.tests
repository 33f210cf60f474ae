import system { FakeLog, FakeStdout }

test "the demo finds the skipped listener, and passes the mended emitter" {
  var stdout = FakeStdout.new()
  code = with Console = edit stdout, Log = FakeLog.new() { main() }
  expect code == 0
  expect stdout.out.utf8_lossy() == """
    An emitter that lets every call in:

    attempt           during emit
    count             safe
    emit              safe
    subscribe(cat)    safe
    unsubscribe(ann)  UNSAFE

    Tried 76 injections. Left over: 0 past the budget, 32 past the depth and 656 past the number of calls.

    unsubscribe(ann) during emit: no permitted ordering of ordinary calls gives these results
      emit
        yields ann, state [ann, bob]
          unsubscribe(ann)  <- this call
            returns 2, state [bob]
        returns 1, state [bob]

    One that defers changes, and refuses a second emit:

    attempt           during emit
    count             safe
    emit              safe
    subscribe(cat)    safe
    unsubscribe(ann)  safe

    Tried 312 injections. Left over: 0 past the budget, 0 past the depth and 1280 past the number of calls.

    """
}
