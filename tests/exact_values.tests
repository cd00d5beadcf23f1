// The caller's values have to come back from a store that sorts members and rounds numbers.
import batch_out { Limits, Plan, Reply, Run }
import json { Json }
import ./rounding { through_store }

type Amount8 = Decimal(8)
type Amount18 = Decimal(18)

fn tree(text: Str) -> json.Tree { json.Tree.read_json(text) else panic("it isn't JSON") }

fn stored<T: Json + Owned>(value: T) -> T { json.decode<T>(through_store(json.encode_deep(value))) }

// Runs 1 and 2, with one reply. That comes again after the run has been through the store.
fn answer_after_store<Value: Json + Owned + Copy + Equal>(id: Int, value: Value) -> Value {
  replies: List<Reply<Text, Int, Value>> = [Reply { destination: "shop", id, value }]
  plan = Plan([1, 2], n => n, _ => "shop", _ => 1, _ => Limits {})
  run = Run<Int, Text, Int, Value>(plan, attempts: 3).next(replies, [])
  loaded = stored(run)
  expect loaded == run
  expect loaded.calls().map(call => call.requests()) == [[3 - id]]

  report = loaded.next(replies, []).report()
  expect report.conflicting.is_empty()
  :answered(answer) = report.outcomes[id - 1] else panic("it isn't answered")
  answer
}

test "a reply that's a JSON tree keeps its members' order and its numbers' spelling" {
  text = each(`{"name":"tea","cents":250}`, `{"price":2.50}`)
  expect answer_after_store(1, tree(text)).json() == text
}

test "a request that's a JSON tree keeps its members' order" {
  text = `{"name":"tea","cents":250}`
  plan = Plan([tree(text)], _ => 1, _ => "shop", _ => 1, _ => Limits {})
  expect stored(plan) == plan
  expect stored(plan).batches().map(call => call.requests().map(one => one.json())) == [[text]]
}

test "a reply that's a decimal keeps all its places" {
  expect "{answer_after_store<Amount8>(2, 987654321.12345678)}" == "987654321.12345678"
  expect "{answer_after_store<Amount18>(2, 0.123456789012345678)}" == "0.123456789012345678"
}

test "decimals that would round to one number stay two requests" {
  amounts: List<Amount8> = [987654321.12345678, 987654321.12345679]
  plan = Plan(amounts, amount => amount, _ => "shop", _ => 1, _ => Limits {})
  expect stored(plan) == plan
  expect stored(plan).batches().map(call => call.requests()) == [amounts]
}
