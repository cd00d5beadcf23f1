import batch_out { Limits, Run }
import ./helpers { Lookup, Service, plan_of }
import ./shop { answers, calls, run_of, says }

test "the first round's calls are the plan's batches" (lookups: List<Lookup>) {
  plan = plan_of(lookups)
  expect Run<Lookup, Service, Int, Text>(plan, attempts: 1).calls() == plan.batches()
}

test "a run with nothing to send is finished from the start" {
  expect run_of([], attempts: 1).is_finished()

  run = run_of([1], attempts: 1, limits: Limits { max_size: 0 })
  expect run.is_finished()
  expect run.report().outcomes == [:too_large]
}

test "requests without a reply are packed again, until they've used their attempts" {
  var run = run_of([1, 2, 3, 4, 2], attempts: 2, limits: Limits { max_count: 2 })
  run = run.next(answers([1, 3]))
  expect calls(run) == [[2, 4]] and not run.is_finished()
  expect run.report().outcomes
    == [:answered(10), :unanswered, :answered(30), :unanswered, :unanswered]

  run = run.next(answers([4]))
  expect run.is_finished()
  expect run.report().outcomes
    == [:answered(10), :given_up, :answered(30), :answered(40), :given_up]
}

test "the rules for replies hold across rounds, and after a request is given up" {
  var run = run_of([1, 2, 3], attempts: 1).next([says(9, 90), says(1, 10), says(2, 20)])
  run = run.next([says(2, 21), says(1, 10), says(8, 80), says(3, 30), says(9, 90)])
  expect run.is_finished()
  expect run.report().outcomes == [:answered(10), :conflict, :answered(30)]
  expect run.report().conflicting == [says(2, 20), says(2, 21)]
  expect run.report().unexpected == answers([9, 8, 9])
}
