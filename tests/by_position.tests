import batch_out { FailedCall, Limits, Place, Plan, WrongLength, replies_to }
import ./helpers/shop { answers, batches, calls, plan_of, run_of, says }

fn values(numbers: [Int]) -> List<Place<Int>> { numbers.map(n => :value(n)) }

test "each value answers the request in its place, and the replies are in the call's order" {
  plan = plan_of([3, 1, 3, 2])
  expect batches(plan) == [[3, 1, 2]]

  replies = replies_to(plan.batches()[0], values([30, 10, 20]))
  expect replies == [says(3, 30), says(1, 10), says(2, 20)]
  expect plan.reassemble(replies).outcomes
    == [:answered(30), :answered(10), :answered(30), :answered(20)]
}

test "replies have their call's destination, and a request that's too large has no place" {
  requests: List<(Int, Text)> = [(1, "b"), (1, "a"), (3, "b"), (2, "b")]
  plan = Plan(
    requests,
    identity: request => request.0,
    destination: request => request.1,
    size: request => if request.0 == 3 { 9 } else { 1 },
    limits: _ => Limits { max_size: 5 },
  )

  [for_b, for_a] = plan.batches() else panic("there should be two batches")
  report = plan.reassemble(replies_to(for_a, values([7])) + replies_to(for_b, values([10, 20])))
  expect report.outcomes == [:answered(10), :answered(7), :too_large, :answered(20)]
  expect report.unexpected.is_empty()
}

test "a request whose place is blank is sent again, until it has used its attempts" {
  var run = run_of([1, 2, 3, 4], attempts: 2, limits: Limits { max_count: 2 })
  expect calls(run) == [[1, 2], [3, 4]]
  replies = replies_to(run.calls()[0], [Place.value(10), :blank])
    + replies_to(run.calls()[1], [:blank, Place.value(40)])
  run = run.next(replies, [])
  expect calls(run) == [[2, 3]]

  run = run.next(replies_to(run.calls()[0], [Place.value(20), :blank]), [])
  expect run.is_finished()
  expect run.report().outcomes == [:answered(10), :answered(20), :given_up(none), :answered(40)]
}

test "a late list answers the call that it was for, and can agree or conflict with other replies" {
  var run = run_of([1, 2, 3], attempts: 2)
  first_call = run.calls()[0]
  run = run.next([says(1, 10)], [FailedCall(first_call, :unavailable("timeout"))])
  expect calls(run) == [[2, 3]]

  on_time = replies_to(run.calls()[0], values([20, 30]))
  late = replies_to(first_call, values([10, 21, 30]))
  run = if each(true, false) {
    run.next(on_time + late, [])
  } else {
    run.next(on_time, []).next(late, [])
  }

  expect run.is_finished()
  expect run.report().outcomes == [:answered(10), :conflict, :answered(30)]
  expect run.report().conflicting == [says(2, 20), says(2, 21)]
}

test "a rejected call's list counts, and its blanks are split" {
  var run = run_of([1, 2, 3], attempts: 1)
  call = run.calls()[0]
  replies = replies_to(call, [Place.value(10), :blank, :blank])
  run = run.next(replies, [FailedCall(call, :rejected("bad id"))])
  expect run.report().outcomes == [:answered(10), :unanswered, :unanswered]
  expect calls(run) == [[2], [3]]
}

test "a value that means not found is an answer, and a blank isn't" {
  plan = plan_of([1, 2, 3])
  places: List<Place<Int?>> = [:value(10), :value(none), :blank]
  report = plan.reassemble(replies_to(plan.batches()[0], places))
  expect report.outcomes == [:answered(10), :answered(none), :unanswered]
  expect batches(report.retry) == [[3]]
}

test "a blank makes no conflict with a value that comes before or after it" {
  plan = plan_of([1, 2, 3])
  call = plan.batches()[0]
  report = plan.reassemble(
    replies_to(call, [Place.value(10), :blank, :blank])
      + replies_to(call, [:blank, Place.value(20), :blank])
      + answers([3])
  )

  expect report.outcomes == [:answered(10), :answered(20), :answered(30)]
  expect report.conflicting.is_empty() and report.unexpected.is_empty()
}

test "a list that's too short or too long is refused, even if it's all blank" {
  length = each(0, 1, 2, 4, 5)
  places = List.filled(length, each(Place<Int>.value(10), Place<Int>.blank))
  expect replies_to(plan_of([1, 2, 3]).batches()[0], places) fails WrongLength {
    requests: 3,
    places: length,
  }
}

expect "{WrongLength { requests: 3, places: 2 }}" == "the list's length is 2, but its call's is 3"
