// The caller's values have to come back from a store that sorts members and rounds numbers.
import batch_out { Address, Batch, FailedCall, Limits, Plan, Reply, Run }
import json { Json }
import time
import ./helpers/shop { plan_of }
import ./helpers/store { stored, tree_of }

type Amount8 = Decimal(8)
type Amount18 = Decimal(18)

// Runs 1 and 2, with one reply. That comes again after the run has been through the store.
fn answer_after_store<Value: Json + Owned + Copy + Equal>(id: Int, value: Value) -> Value {
  replies: List<Reply<Text, Int, Value>> = [Reply { destination: "shop", id, value }]
  run = Run<Int, Text, Int, Value>(plan_of([1, 2]), attempts: 3).next(replies, [])
  loaded = stored(run)
  expect loaded == run
  expect loaded.calls().map(call => call.requests()) == [[3 - id]]

  report = loaded.next(replies, []).report()
  expect report.conflicting.is_empty()
  :answered(answer) = report.outcomes[id - 1] else panic("it isn't answered")
  answer
}

test "a reply that's a JSON tree keeps its members' order and its numbers' spelling" {
  text = each(`{"name":"tea","cents":250}`, `{"price":2.50}`)
  expect answer_after_store(1, tree_of(text)).json() == text
}

test "a request that's a JSON tree keeps its members' order" {
  text = `{"name":"tea","cents":250}`
  plan = Plan([tree_of(text)], _ => 1, _ => "shop", _ => 1, _ => Limits {})
  expect stored(plan) == plan
  expect stored(plan).batches().map(call => call.requests().map(one => one.json())) == [[text]]
}

test "a reply that's a decimal keeps all its places" {
  expect "{answer_after_store<Amount8>(2, 987654321.12345678)}" == "987654321.12345678"
  expect "{answer_after_store<Amount18>(2, 0.123456789012345678)}" == "0.123456789012345678"
}

test "decimals that would round to one number stay two requests" {
  amounts: List<Amount8> = [987654321.12345678, 987654321.12345679]
  plan = Plan(amounts, amount => amount, _ => "shop", _ => 1, _ => Limits {})
  expect stored(plan) == plan
  expect stored(plan).batches().map(call => call.requests()) == [amounts]
}

// A store would change each of these, if it could see them.
data Ident is Json { fine: Amount18, large: Int }

data Payload is Json {
  key: Ident,
  float: F64,
  ordered: Map<Text, Int>,
  wait: time.Seconds,
  tree: json.Tree,
  raw: json.RawJson,
}

data Drawn { key: Ident, float: F64, ordered: Map<Text, Int>, micros: i32 }

fn payload_of(drawn: Drawn) -> Payload {
  Payload {
    key: drawn.key,
    float: drawn.float,
    ordered: drawn.ordered,
    wait: time.Seconds(1us * (Int(drawn.micros).abs() * 10_000_001)),
    tree: tree_of(json.encode(drawn.key)),
    raw: json.encode_raw(drawn.ordered),
  }
}

type PayloadRun = Run<Payload, Ident, Ident, Payload>

data Seen is Json {
  addresses: List<Address<Ident, Ident>>,
  calls: List<Batch<Payload, Ident, Ident>>,
  replies: List<Reply<Ident, Ident, Payload>>,
}

fn Seen.new(run: PayloadRun) -> Seen {
  Seen { addresses: run.plan.addresses, calls: run.calls(), replies: run.replies }
}

test "no store changes a request, id, destination or value, in any part of a run" (
  requests: List<(Drawn, Ident)>,
  values: List<Drawn>,
) {
  payloads = requests.map(request => payload_of(request.0))
  destinations = Map.of(requests, request => (request.0.key, request.1))
  plan = Plan(payloads, one => one.key, one => destinations[one.key], _ => 1, _ => Limits {})

  // Every other request gets a reply. Any replies that are left over are unexpected.
  var replies = List<Reply<Ident, Ident, Payload>>()
  for at, value in values {
    address = plan.addresses.get(at * 2) else Address { destination: value.key, id: value.key }
    replies.push(Reply {
      destination: address.destination,
      id: address.id,
      value: payload_of(value),
    })
  }

  first = PayloadRun(plan, attempts: 3)
  run = first.next(replies, first.calls().map(call => FailedCall(call, :rejected("no"))))

  loaded = stored(run)

  // This asks more than `==`, which ignores a Map's order and a zero's sign, and is false for a
  // NaN.
  expect json.encode_deep(Seen(loaded)) == json.encode_deep(Seen(run))
  expect loaded == run or run != copy run
}
