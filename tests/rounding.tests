// Passes saved plans through a store that treats JSON as JavaScript and jq 1.6 do.
import batch_out { Limits, Plan, Reply }
import bytes { Bytes }
import json { Json }
import ./helpers/old_forms { in_each_form }
import ./helpers/shop { NumberPlan, batches, plan_of }
import ./helpers/store { stored, through_store }

// A 64-bit float holds every whole number up to this one, which is 2^53 - 1.
const max_exact = 9_007_199_254_740_991

test "a plan with one limit left out comes back from the store" {
  plan = plan_of([1, 2, 1, 3], each(Limits { max_count: 2 }, Limits { max_size: 2 }))
  expect stored(plan) == plan
  expect batches(stored(plan)) == [[1, 2], [3]]
}

test "a plan with both limits left out comes back from the store, and refuses nothing" {
  plan = plan_of([1, 2, 1, 3], Limits {}, size: each(1, max_exact))
  expect stored(plan) == plan
  expect stored(plan).too_large().is_empty()
  expect batches(stored(plan)) == [[1, 2, 3]]
}

data Job is Json { round: Int, plan: NumberPlan }

test "a retry comes back from the store in the caller's own record" {
  limits = Limits { max_count: 2 }
  report =
    plan_of([1, 2, 1, 3], limits).reassemble([Reply { destination: "shop", id: 1, value: 5 }])
  job = json.decode<Job>(through_store(json.encode(Job { round: 2, plan: report.retry })))
  expect job == Job { round: 2, plan: plan_of([2, 3], limits) }
  expect batches(job.plan) == [[2, 3]]
}

test "the caller's larger numbers read back exactly if nothing rounds them" {
  max_size = 9_007_199_254_740_993
  plan = Plan([1, 2], n => n, _ => "shop", n => max_size + n - 1, _ => Limits { max_size })
  loaded = each(
    json.decode<NumberPlan>(json.encode(plan)),
    bytes.try_decode<NumberPlan>(bytes.encode(plan)) else panic("it was refused"),
  )

  expect loaded == plan
  expect batches(loaded) == [[1]]
  expect loaded.too_large().map(address => address.id) == [2]
}

// The caller's numbers are drawn from all that a float holds exactly. There are few hosts and ids,
// so that repeats and replies to them are common.
type Exact = Int where -max_exact <= it <= max_exact
type ExactAmount = Int where 0 <= it <= max_exact
type ExactCount = Int where 1 <= it <= max_exact
type ZeroToTwo = Int where 0 <= it <= 2

data Request is Json { host: ZeroToTwo, id: ZeroToTwo, size: ExactAmount, payload: Exact }

// A none is a limit that's left out.
data GivenLimits { count: ExactCount?, size: ExactAmount? }

fn limits_from(given: GivenLimits) -> Limits {
  var limits = Limits {}
  if given.count is some(count) { limits.max_count = count }
  if given.size is some(size) { limits.max_size = size }
  limits
}

test "if the caller's numbers are under 2^53, any plan comes back from the store the same" (
  requests: List<Request>,
  given: [GivenLimits; 3],
  answers: List<(ZeroToTwo, ZeroToTwo, Bool)>,
) {
  first = Plan(
    requests,
    identity: request => "{request.id}",
    destination: request => "{request.host}",
    size: request => request.size,
    limits: host => limits_from(given[host.to_int() else panic("it isn't a host")]),
  )

  replies: List<Reply<Text, Text, Bool>> =
    answers.map(((host, id, value)) => Reply { destination: "{host}", id: "{id}", value })
  plan = each(first, first.reassemble(replies.first_items(1)).retry)
  text = in_each_form(json.encode(plan))
  loaded = json.decode<Plan<Request, Text, Text>>(through_store(text))
  expect loaded == plan
  expect loaded.batches() == plan.batches() and loaded.too_large() == plan.too_large()
  expect loaded.reassemble(replies) == plan.reassemble(replies)
}
