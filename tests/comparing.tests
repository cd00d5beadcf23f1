import batch_out { Limits, Plan }
import ./helpers/shop { NumberReply, plan_of, says }

const pairs = Limits { max_count: 2 }

data Noted { id: Int, note: Text }

// A Path has no `==`.
data Upload { id: Int, file: Path }

fn noted_plan(notes: [(Int, Text)]) -> Plan<Noted, Text, Int> {
  requests = notes.map(((id, note)) => Noted { id, note })
  Plan(requests, request => request.id, _ => "shop", _ => 1, _ => pairs)
}

fn replies(values: [(Int, Int)]) -> List<NumberReply> {
  values.map(((id, value)) => says(id, value))
}

test "equal plans have the same request in each position" {
  expect plan_of([1, 2, 1], pairs) == plan_of([1, 2, 1], pairs)
  expect plan_of([1, 2, 1], pairs) != plan_of([2, 1, 1], pairs)
  expect plan_of([1, 2, 1], pairs) != plan_of([1, 2], pairs)
}

test "plans for no requests are equal, whatever their limits" {
  expect plan_of([], pairs) == plan_of([], Limits { max_count: 3 })
}

test "limits and sizes tell plans apart, even if their calls are the same" {
  expect plan_of([1, 2], pairs) != plan_of([1, 2], Limits { max_count: 3 })
  expect plan_of([1, 2], pairs) != plan_of([1, 2], pairs, size: 2)
}

test "only the first of a request's repeats tells plans apart" {
  a_then_b = noted_plan([(1, "a"), (1, "b")])
  a_then_c = noted_plan([(1, "a"), (1, "c")])
  b_then_a = noted_plan([(1, "b"), (1, "a")])
  expect a_then_b == a_then_c
  expect b_then_a != a_then_b and b_then_a != a_then_c
}

test "a retry that has made no progress equals its plan" {
  plan = plan_of([1, 2, 1, 3], pairs)
  expect plan.reassemble(replies([(1, 5)])).retry == plan_of([2, 3], pairs)
  expect plan.reassemble(replies([])).retry == plan
}

test "reports are equal just when all their parts are" {
  plan = plan_of([1, 2, 1, 3], pairs)
  report = plan.reassemble(replies([(1, 5), (2, 6)]))
  expect report == plan.reassemble(replies([(2, 6), (1, 5)]))
  expect report != plan.reassemble(replies([(1, 5), (2, 7)]))
  expect report != plan.reassemble(replies([(1, 5), (2, 6), (9, 0)]))

  // These differ only in their conflicting replies, and then only in their retries.
  expect plan.reassemble(replies([(1, 5), (1, 6)])) != plan.reassemble(replies([(1, 5), (1, 7)]))
  expect plan_of([1], pairs).reassemble(replies([])) != plan_of([2], pairs).reassemble(replies([]))
}

test "requests that can't be compared can still be planned and reassembled" {
  uploads = [Upload { id: 1, file: "tea.png" }, Upload { id: 2, file: "jam.png" }]
  plan = Plan(uploads, upload => upload.id, _ => "shop", _ => 1, _ => pairs)
  report = plan.reassemble(replies([(1, 5)]))
  expect report.outcomes == [:answered(5), :unanswered]
  expect report.retry.batches().flat_map(batch => batch.requests()).map(upload => upload.id) == [2]
}
