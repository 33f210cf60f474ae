// A slow model of a check of one machine. It calls nothing of the package's: it lists injections by
// recursion, and tries every permutation.

import reentry { Component, LeftOver, Orderings, Reply }
import ./machine { Design, Flaw, Machine, Op, Record, ops }

type Sight = call(Op) | callback(Int, Int) | reply(Reply<Int>, Int)

// At each opportunity, outside code takes the next choice: make a call, or return if it's none.
// The last choice is a call, and `spares_the_last` takes the machine's flaw away for that one.
type Outside {
  choices: List<Op?>,
  spares_the_last: Bool = false,
  depths: List<Int> = [],
  seen: List<Sight> = [],
  seen_before_the_last: List<Sight> = [],
}

fn Outside.call(edit self, edit machine: Machine, op: Op, depth: Int) {
  if @depths.size == @choices.size {
    @seen_before_the_last = @seen
    if @spares_the_last { machine.flaw = none }
  }

  @seen.push(:call(op))
  reply = machine.run(op, (edit inner, callback) => {
    @seen.push(:callback(callback, inner.value))
    loop {
      @depths.push(depth + 1)
      if @depths.size > @choices.size { return }
      choice = @choices[@depths.size - 1] else return
      @call(edit inner, choice, depth + 1)
    }
  })

  @seen.push(:reply(reply, machine.value))
}

fn permutations(records: [Record]) -> List<List<Record>> {
  first = records.first() else return [[]]
  permutations(records[1..])
    .flat_map(rest => List.filled_by(rest.size + 1, at => rest[..at] + [first] + rest[at..]))
}

fn may_come_before(earlier: Record, later: Record, orderings: Orderings) -> Bool {
  match orderings {
    :linearizable => earlier.began < later.ended
    :outer_first => earlier.began < later.began
    :any_order => earlier.began < later.ended or not earlier.was_deferred
  }
}

fn explains(order: [Record], start: Int, actual: Machine, orderings: Orderings) -> Bool {
  var machine = Machine { design: actual.design, value: start }
  for at, record in order {
    if not order[at + 1..].all(later => may_come_before(record, later, orderings)) { return false }
    answer = machine.execute(record.op, false, (edit _, _) => {})
    if machine.log[at].callbacks != record.callbacks { return false }

    // No caller gets a deferred call's answer.
    if answer != record.answer and not record.was_deferred { return false }
  }

  machine.value == actual.value
}

pub data Model {
  design: Design,
  flaw: Flaw? = none,
  // The machine's value as the outer operation begins.
  start: Int = 1,
  depth: Int,
  calls: Int,
  orderings: Orderings,
  tried: Map<(Op, Op), Int> = Map(),
  // For each pair, the fewest calls in an injection that has to be reported, and in one that may
  // be.
  fewest_failing_calls: Map<(Op, Op), Int> = Map(),
  fewest_suspect_calls: Map<(Op, Op), Int> = Map(),
  left_over: LeftOver = LeftOver {},
}

fn Model.play(self, outer: Op, take outside: Outside, flaw: Flaw?) -> (Machine, Outside) {
  var machine = Machine { design: @design, flaw, value: @start }
  outside.call(edit machine, outer, 0)
  (machine, outside)
}

fn keep_fewest(edit fewest_calls: Map<(Op, Op), Int>, pair: (Op, Op), calls: Int) {
  edit fewest = fewest_calls.get_or_insert(pair, calls)
  fewest = min(fewest, calls)
}

pub fn Model.visit(edit self, outer: Op, choices: [Op?], passed_before: Bool) {
  (machine, outside) = @play(outer, Outside { choices }, @flaw)
  (sound, due) = @play(outer, Outside { choices }, none)
  keeps_policy = outside.seen == due.seen
  passes = keeps_policy
    and permutations(sound.log).any(order => explains(order, @start, sound, @orderings))
  calls = choices.count(choice => choice is not none)
  if choices.last() is some(some(attempt)) {
    @tried.increment((outer, attempt))
    (_, spared) = @play(outer, Outside { choices, spares_the_last: true }, @flaw)
    slip_shows = not keeps_policy and outside.seen != spared.seen

    // Once an earlier slip has shown, NOTES.md only holds a call to its own reply.
    is_on_course = outside.seen_before_the_last == due.seen_before_the_last
    has_wrong_reply = machine.last_slip is some(:lets_it_in | :swaps_the_treatments)

    // An earlier slip may also have put another operation in charge, with nothing to show for it.
    is_disguised = is_on_course and machine.last_treatments != sound.last_treatments
    is_certain = not is_disguised and (is_on_course or not has_wrong_reply)
    if (passed_before and not passes) or (slip_shows and is_certain) {
      keep_fewest(edit @fewest_failing_calls, (outer, attempt), calls)
    }

    if not passes and (passed_before or slip_shows or is_disguised or machine.last_overtook) {
      keep_fewest(edit @fewest_suspect_calls, (outer, attempt), calls)
    }
  }

  for at in choices.size..outside.depths.size {
    for attempt in ops {
      if outside.depths[at] > @depth {
        @left_over.over_depth += 1
      } else if calls == @calls {
        @left_over.over_calls += 1
      } else {
        var longer = copy choices
        longer.grow_to(at, none)
        longer.push(attempt)
        @visit(outer, longer, passes)
      }
    }
  }
}
