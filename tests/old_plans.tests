// Opens plans that earlier versions saved.
import batch_out { Limits, Plan }
import bytes
import json
import ./helpers/old_data {
  from_hex, one_request_json, one_request_limits, two_destinations_hex, two_destinations_json,
}
import ./helpers/shop { NumberPlan, plan_of }
import ./helpers/store { stored, through_store }

// This is the plan that `two_destinations_json` holds.
fn users_then_orders() -> NumberPlan {
  Plan(
    [2, 1, 3, 10],
    identity: n => n,
    destination: n => if n < 10 { "users" } else { "orders" },
    size: _ => 1,
    limits: _ => Limits { max_count: 2 },
  )
}

// Sorting matters in plain JSON, where text destinations and ids are the names of members.
test "destinations keep their order, however the plan was saved" {
  plan = users_then_orders()
  loaded = each(
    plan,
    bytes.try_decode<NumberPlan>(bytes.encode(plan)) else panic("new bytes were refused"),
    from_hex<NumberPlan>(two_destinations_hex),
    json.decode<NumberPlan>(json.encode(plan)),
    json.decode<NumberPlan>(two_destinations_json),
    json.decode<NumberPlan>(through_store(json.encode(plan))),
    json.decode<NumberPlan>(through_store(two_destinations_json, only_sorts: true)),
  )

  expect loaded == plan
  expect loaded.batches().map(batch => (batch.destination, batch.requests()))
    == [("users", [2, 1]), ("users", [3]), ("orders", [10])]
}

// JavaScript and jq 1.6 write the largest Int like this.
test "an earlier version's plan is refused, and not misread, if a store has rounded its limits" {
  rounded = two_destinations_json.replace("{Int.max_value()}", "9223372036854776000")
  expect json.decode<NumberPlan>(rounded) fails json.Error { .. }
}

test "a plan from an earlier version opens, and once it's saved again it can go through the store" {
  plan = plan_of([1], Limits { max_count: 2 })
  loaded = json.decode<NumberPlan>(one_request_json)
  expect loaded == plan
  expect stored(loaded) == plan
}

test "a damaged plan from an earlier version is refused" {
  damaged = each(
    one_request_json.replace(one_request_limits, ""),
    one_request_json.replace(`count":2`, `count":0`),
  )
  expect json.decode<NumberPlan>(damaged) fails json.Error { .. }
}
