// Prints a report: the table, the counts, and the trace of each failure.

part of report

Report<C: Component> is Shown {
  fn text(self) -> Text {
    var sections: List<Text> = [@table_text(), @counts_text()]
    for pair in @pairs() {
      if pair.failure is some(failure) { sections.push(failure_text(pair, failure)) }
    }

    sections.join("\n\n")
  }
}

// There are usually more attempts than outer operations, so they go down the page.
fn Report.table_text(self) -> Text {
  var lines: List<List<Text>> = [["attempt"]]
  for row in @rows {
    for at, pair in row {
      if at == 0 { lines[0].push("during {pair.outer}") }
      if at + 1 == lines.size { lines.push(["{pair.attempt}"]) }
      lines[at + 1].push(if pair.verdict() == :unsafe { "UNSAFE" } else { pair.verdict().name })
    }
  }

  unicode.format_table(lines, []).trim_end()
}

fn Report.counts_text(self) -> Text {
  setups = @setups else return @injections_text()
  skipped = @skipped_setups.map(count => ", of which {count.with_commas()} reached nothing new")
  "{@injections_text()}\nMade {setups.made.with_noun("set-up", "set-ups")}{skipped else ""}. "
    + "Left over: {setups.left_over} past the budget."
}

fn Report.injections_text(self) -> Text {
  LeftOver { over_depth, over_calls, over_budget } = @left_over
  "Tried {@tried().with_noun("injection", "injections")}. Left over: {over_budget} past the budget, "
    + "{over_depth} past the depth and {over_calls} past the number of calls."
}

fn failure_text<C: Component>(pair: Pair<C>, failure: Failure<C>) -> Text {
  var lines: List<Text> = ["{pair.attempt} during {pair.outer}: {failure.fault}"]
  if not failure.setup.is_empty() {
    lines.push("Set up by: {failure.setup.map(call => "{call}").join(", ")}")
  }

  lines.append(trace_lines(failure.trace, failure.calls.size))
  if not failure.expected.is_empty() {
    lines.push("Expected:")
    lines.append(trace_lines(failure.expected, none))
  }

  lines.join("\n")
}

// Indents each call by its depth, and marks the one with this number, where the outer call is 0.
fn trace_lines<C: Component>(trace: [Event<C>], marked_call: Int?) -> List<Text> {
  var lines = List<Text>(), depth = 0, calls = 0
  for event in trace {
    match event {
      :called(operation) => {
        mark = if marked_call == calls { "  <- this call" } else { "" }
        lines.push("  {"    ".repeat(depth)}{operation}{mark}")
        calls += 1
        depth += 1
      }
      :yielded(callback, view) =>
        lines.push("{"    ".repeat(depth)}yields {callback}, state {view}")
      :returned(reply, view) => {
        ending = match reply {
          :done(answer) => "returns {answer}"
          :deferred => "is deferred"
          :refused => "is refused"
        }

        lines.push("{"    ".repeat(depth)}{ending}, state {view}")
        depth -= 1
      }
    }
  }

  if depth > 0 { lines.push("  (stopped at some point after this)") }
  lines
}
