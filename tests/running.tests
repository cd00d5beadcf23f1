import batch_out { FailedCall, Limits, Plan, RoundError, Run }
import ./helpers/lookups { Lookup, Service, lookup_plan }
import ./helpers/shop { answers, calls, run_of, says, unavailable }

test "the first round's calls are the plan's batches" (lookups: List<Lookup>) {
  plan = lookup_plan(lookups)
  expect Run<Lookup, Service, Int, Text>(plan, attempts: 1).calls() == plan.batches()
}

test "a run with nothing to send is finished from the start" {
  expect run_of([], attempts: 1).is_finished()

  run = run_of([1], attempts: 1, limits: Limits { max_size: 0 })
  expect run.is_finished()
  expect run.report().outcomes == [:too_large]
}

test "requests without a reply are packed again, until they've used their attempts" {
  var run = run_of([1, 2, 3, 4, 2], attempts: 2, limits: Limits { max_count: 2 })
  run = run.next(answers([1, 3]), [])
  expect calls(run) == [[2, 4]] and not run.is_finished()
  expect run.report().outcomes
    == [:answered(10), :unanswered, :answered(30), :unanswered, :unanswered]

  run = run.next(answers([4]), [])
  expect run.is_finished()
  expect run.report().outcomes
    == [:answered(10), :given_up(none), :answered(30), :answered(40), :given_up(none)]
}

test "the rules for replies hold across rounds, and after a request is given up" {
  var run = run_of([1, 2, 3], attempts: 1).next([says(9, 90), says(1, 10), says(2, 20)], [])
  run = run.next([says(2, 21), says(1, 10), says(8, 80), says(3, 30), says(9, 90)], [])
  expect run.is_finished()
  expect run.report().outcomes == [:answered(10), :conflict, :answered(30)]
  expect run.report().conflicting == [says(2, 20), says(2, 21)]
  expect run.report().unexpected == answers([9, 8, 9])
}

fn two_pairs() -> shop.NumberRun {
  run_of([1, 2, 3, 4], attempts: 3, limits: Limits { max_count: 2 })
}

fn expect_two_pairs_to_be_seen_through(first: shop.NumberRun) {
  expect calls(first) == [[1, 2], [3, 4]]
  var run = first.next(answers([3]), [FailedCall(first.calls()[0], :unavailable("timeout"))])
  expect calls(run) == [[1, 2], [4]]
  run = run.next(answers([1]), [unavailable([1, 2], "busy")])
  expect calls(run) == [[2, 4]]
  run = run.next([], [])
  expect run.is_finished()
  expect run.report().outcomes == [:answered(10), :given_up("busy"), :answered(30), :given_up(none)]
}

test "a request is given up with the reason from its latest unavailable call" {
  expect_two_pairs_to_be_seen_through(two_pairs())
}

test "a round with two failures for one call is refused, and the run goes on as it was" {
  run = two_pairs()
  again = unavailable([1, 2], each("timeout", "busy"))
  expect run.next(answers([3]), [unavailable([1, 2], "timeout"), again]) fails :failed_twice
  expect run.report().outcomes == [:unanswered, :unanswered, :unanswered, :unanswered]
  expect_two_pairs_to_be_seen_through(run)
}

test "a round with a failure for an unknown call is refused, and the run goes on as it was" {
  run = two_pairs()
  unknown = each(
    unavailable([], "timeout"),
    unavailable([1], "timeout"),
    unavailable([2, 1], "timeout"),
    unavailable([1, 2, 3], "timeout"),
    unavailable([8, 9], "timeout"),
    FailedCall { ..unavailable([1, 2], "timeout"), destination: "market" },
  )

  expect run.next(answers([3]), [unknown]) fails :unknown_call
  expect run.report().outcomes == [:unanswered, :unanswered, :unanswered, :unanswered]
  expect_two_pairs_to_be_seen_through(run)
}

test "a failure for an earlier round's call is refused, even when the run is finished" {
  run = run_of([1, 2], attempts: each(1, 2)).next(answers([2]), [])
  expect run.next([], [unavailable([1, 2], "timeout")]) fails :unknown_call
}

test "a round that's wrong in both ways has the same error in any order" {
  var failed = List.filled(2, unavailable([1, 2], "timeout"))
  failed.insert(each(0..3), unavailable([9], "timeout"))
  expect two_pairs().next([], failed) fails :unknown_call
}

test "a refused round's error says what was wrong" {
  run = run_of([1, 2, 3], attempts: 2, limits: Limits { max_count: 2 })
  failed = unavailable([1, 2], "timeout")
  expect run.next([], [failed, failed]) fails RoundError(error)
    and "{error}" == "two failures were reported for one call"
  expect run.next([], [FailedCall { ..failed, destination: "market" }]) fails RoundError(error)
    and "{error}" == "a failure was reported for something that isn't one of this round's calls"
}

test "a run keeps its plan's order of destinations, and a retry has an order of its own" {
  plan =
    Plan([1, 2, 3], n => n, n => if n == 2 { "market" } else { "shop" }, _ => 1, _ => Limits {})
  retry = plan.reassemble(answers([1])).retry
  expect retry.batches().map(batch => (batch.destination, batch.requests()))
    == [("market", [2]), ("shop", [3])]

  run = shop.NumberRun(plan, attempts: 2).next(answers([1]), [])
  expect run.calls().map(call => (call.destination, call.requests()))
    == [("shop", [3]), ("market", [2])]
}
