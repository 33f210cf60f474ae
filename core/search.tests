import ./buses { Bus, Op, emit_with }
import ./play { play }

// Searches a bus with one listener, and returns each injection as its calls' places and operations.
fn explore(bounds: Bounds, attempts: [Op]) -> (List<Text>, LeftOver) {
  var search = Search(bounds, 1, attempts.size), tried = List<Text>()
  while search.current() is some(plan) {
    calls = plan.steps.map(step => (step.at, attempts[step.attempt]))
    var opportunities = List<Opportunity>()
    _ = play(
      Bus { style: :snapshot, listeners: [1] },
      emit_with(calls),
      none,
      (found, _) => opportunities.push(found),
    )
    if not calls.is_empty() { tried.push(calls.map(((at, op)) => "{op}@{at}").join(" ")) }
    search.advance(plan, opportunities)
  }

  (tried, search.left_over)
}

test "calls are injected inside one another and after one another, fewest first" {
  (tried, _) = explore(Bounds { depth: 2, calls: 2, budget: 99 }, [:emit, :count])
  expect tried == [
    "emit@2",
    "count@2",
    "emit@2 emit@4",
    "emit@2 count@4",
    "emit@2 emit@5",
    "emit@2 count@5",
    "count@2 emit@4",
    "count@2 count@4",
  ]
}

test "what's left over is counted by the bound that ruled it out" {
  (tried, left_over) = explore(Bounds { depth: 1, calls: 2, budget: 3 }, [:emit, :count])
  expect tried == ["emit@2", "count@2", "emit@2 emit@5"]
  expect left_over == LeftOver { over_depth: 4, over_calls: 2, over_budget: 3 }
  expect left_over.total() == 9
}

test "a smaller budget tries the first injections of a larger one" {
  budget = each(0..=9)
  (all, _) = explore(Bounds { depth: 2, calls: 2, budget: 99 }, [:emit, :count])
  (tried, left_over) = explore(Bounds { depth: 2, calls: 2, budget }, [:emit, :count])
  expect tried == all.first_items(budget)
  expect (left_over.over_budget > 0) == (budget < all.size)
}
