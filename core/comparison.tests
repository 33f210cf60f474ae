import ./buses { Bus }

test "runs that ran out of time only have to agree as far as both got, and through the reply" {
  events: List<Event<Bus>> = [
    :called(:emit),
    :yielded(1, []),
    :called(:count),
    :returned(:refused, []),
    :yielded(2, []),
  ]
  whole = Outcome<Bus>.stopped(:out_of_time, events)
  expect strict.compare_outcomes(:stopped(:out_of_time, events[..4]), whole, 4) is none
  expect strict.compare_outcomes(:stopped(:out_of_time, events[..3]), whole, 4) is not none
  expect strict.compare_outcomes(
    :stopped(:out_of_time, events[..4] + [Event<Bus>.yielded(2, [9])]),
    whole,
    4,
  ) is not none
  expect strict.compare_outcomes(:stopped(:panicked, events[..4]), whole, 4) is not none
}

test "only the tolerant comparison lets NaNs match, and then the rest has to print the same" {
  nan = 0.0 / 0.0
  expect not strict.values_match((nan, 1), (nan, 1))
  expect nan_tolerant.values_match((nan, 1), (nan, 1))
  expect not nan_tolerant.values_match((nan, 1), (nan, 2))
  expect not nan_tolerant.values_match((nan, 1), (0.0, 1))
}
