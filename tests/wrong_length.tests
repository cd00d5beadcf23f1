// Follows README.md's advice for a list of the wrong length.
import batch_out { Batch, FailedCall, Limits, Place, replies_to }
import ./helpers/shop { NumberReply, NumberRun, calls, run_of, says }

data Listed { call: Batch<Int, Text, Int>, values: List<Int> }

fn Listed.replies(self) -> List<NumberReply> { replies_to(@call, @values.map(n => Place.value(n))) }

fn next_as_advised(run: NumberRun, lists: [Listed], late_lists: [Listed] = []) -> NumberRun {
  var replies = List<NumberReply>(), failed = List<FailedCall<Text, Int>>()
  for list in lists {
    replies.append(list.replies()) catch _ {
      failed.push(FailedCall(list.call, :rejected("wrong length")))
    }
  }

  for list in late_lists {
    replies.append(list.replies() catch _ { continue })
  }

  run.next(replies, failed)
}

// The shop answers with ten times each number, but leaves some out of any list.
fn lists_for(run: NumberRun, left_out: [Int]) -> List<Listed> {
  run.calls().map(call => Listed {
    call,
    values: call.requests().filter(n => not left_out.has(n)).map(n => n * 10),
  })
}

test "a request that's left out of every list is found, and its neighbors are answered" {
  var run = run_of([1, 2, 3, 4], attempts: 3), rounds = List<List<List<Int>>>()
  while not run.is_finished() {
    rounds.push(calls(run))
    run = next_as_advised(run, lists_for(run, left_out: [3]))
  }

  expect rounds == [[[1, 2, 3, 4]], [[1, 2], [3, 4]], [[3], [4]]]
  expect run.report().outcomes
    == [:answered(10), :answered(20), :rejected("wrong length"), :answered(40)]
}

test "a late list of the wrong length doesn't get its round refused" {
  var run = run_of([1, 2, 3], attempts: 3)
  late = Listed { call: run.calls()[0], values: [10, 20] }
  run = run.next([says(1, 10)], [])
  expect calls(run) == [[2, 3]]

  run = next_as_advised(run, lists_for(run, left_out: []), [late])
  expect run.is_finished()
  expect run.report().outcomes == [:answered(10), :answered(20), :answered(30)]
}

type OneToTwenty = Int where 1 <= it <= 20

test "whatever a service leaves out, only that is lost, even if its old lists keep coming" (
  numbers: List<OneToTwenty>,
  left_out: List<OneToTwenty>,
  max_count: OneToTwenty,
  attempts: OneToTwenty,
) {
  var run = run_of(numbers.map(n => Int(n)), attempts, Limits { max_count })
  var earlier = List<Listed>()
  while not run.is_finished() {
    lists = lists_for(run, left_out.map(n => Int(n)))
    run = next_as_advised(run, lists, late_lists: earlier)
    earlier.extend(lists)
  }

  outcomes = run.report().outcomes
  for at, n in numbers {
    expect outcomes[at]
      == if left_out.has(n) { :rejected("wrong length") } else { :answered(n * 10) }
  }
}
