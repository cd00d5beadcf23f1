import batch_out { Limits, Plan, Run }
import ./helpers/shop {
  NumberRun, after_round, answers, calls, rejected, run_of, says, unavailable,
}

fn after_rejecting_multiples(run: NumberRun, of: Int) -> NumberRun {
  after_round(run, is_bad: n => n % of == 0, value_of: n => n * 10)
}

test "a rejected call is halved until the bad request is alone, and late replies still count" {
  var run = run_of([1, 2, 3, 4, 5, 3], attempts: 1)
  expect calls(run) == [[1, 2, 3, 4, 5]]
  run = after_rejecting_multiples(run, of: 3)
  expect calls(run) == [[1, 2, 3], [4, 5]]
  run = after_rejecting_multiples(run, of: 3)
  expect calls(run) == [[1, 2], [3]]
  run = after_rejecting_multiples(run, of: 3)
  expect run.is_finished()
  expect run.report().outcomes == [
    :answered(10),
    :answered(20),
    :rejected("bad id"),
    :answered(40),
    :answered(50),
    :rejected("bad id"),
  ]

  run = run.next([says(3, 30), says(1, 11), says(9, 90)], [])
  expect run.is_finished()
  expect run.report().outcomes
    == [:conflict, :answered(20), :answered(30), :answered(40), :answered(50), :answered(30)]
  expect run.report().conflicting == [says(1, 10), says(1, 11)]
  expect run.report().unexpected == [says(9, 90)]
}

test "a split uses no attempt, and its halves are never joined with anything" {
  shop.expect_twelve_to_be_seen_through(between: run => run)
}

test "destinations keep the plan's order, and a request that's left alone gets a call of its own" {
  requests: List<(Int, Text)> = [(1, "b"), (2, "a"), (2, "b"), (3, "b")]
  plan = Plan(
    requests,
    identity: request => request.0,
    destination: request => request.1,
    size: request => if request.0 == 3 { 9 } else { 1 },
    limits: _ => Limits { max_size: 5 },
  )

  var run = Run<(Int, Text), Text, Int, Int>(plan, attempts: 2)
  run = run.next([says(1, 10, "b"), says(3, 30, "b")], [rejected([1, 2], "no", "b")])
  expect run.report().outcomes == [:answered(10), :unanswered, :unanswered, :too_large]
  expect run.calls().map(call => (call.destination, call.items.map(item => item.id)))
    == [("b", [2]), ("a", [2])]

  run = run.next([says(2, 20, "a")], [rejected([2], "still no", "b")])
  expect run.is_finished()
  expect run.report().outcomes == [:answered(10), :answered(20), :rejected("still no"), :too_large]
  expect run.report().unexpected == [says(3, 30, "b")]
}

test "ten bad ids in ten thousand are found in seven rounds" {
  numbers = List.filled_by(10_000, i => i + 1)
  var run = run_of(numbers, attempts: 3, limits: Limits { max_count: 100 }), sizes = List<Int>()
  while not run.is_finished() {
    sizes.push(run.calls().size)
    run = after_rejecting_multiples(run, of: 1000)
  }

  expect sizes == [100, 20, 20, 20, 20, 20, 20]
  outcomes = run.report().outcomes
  for at, n in numbers {
    expect outcomes[at] == if n % 1000 == 0 { :rejected("bad id") } else { :answered(n * 10) }
  }
}

test "a reply counts even if its call held nothing else and was rejected" {
  run = run_of([1], attempts: 1).next(answers([1]), [rejected([1], "no")])
  expect run.report().outcomes == [:answered(10)]
}

test "a split keeps each request's attempts, and its reason from an unavailable call" {
  var run = run_of([1, 2], attempts: 2).next([], [unavailable([1, 2], "busy")])
  run = run.next([], [rejected([1, 2], "no")])
  run = run.next([], [unavailable([2], "")])
  expect run.report().outcomes == [:given_up("busy"), :given_up("")]
}

test "a half takes its place by the first request that's left in it" {
  var run = run_of([1, 2, 3, 4, 5, 6, 7, 8, 9], attempts: 9, limits: Limits { max_count: 3 })
  run = run.next(answers([2, 3, 9]), [rejected([4, 5, 6], "no")])
  run = run.next([], [rejected([1, 7, 8], "no")])
  expect calls(run) == [[1, 7], [4, 5], [6], [8]]
  expect calls(run.next(answers([1]), [])) == [[4, 5], [6], [7], [8]]
}
