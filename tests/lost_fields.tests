// Read as saved data, or strictly, a plan or a run never opens without a field that it was saved
// with.
import batch_out { FailedCall, Limits, Plan, Reply, Run }
import json { Json }
import ./helpers/old_forms { in_each_form }
import ./helpers/shop { NumberPlan, batches, plan_of }
import ./helpers/store { through_store }

data Ask is Json { item: Text, currency: Text = "USD" }

// These are an Ask in two other programs, as after a rollback.
data BareAsk is Json { item: Text }
data RetiredAsk { item: Text }
RetiredAsk is Json { removed = ["currency"] }

const tea_in_euros = Ask { item: "tea", currency: "EUR" }

fn expect_refusal<T: Json + Owned>(saved: Str) {
  expect json.decode_saved<T>(saved) fails json.Error { .. }
  expect json.decode_strict<T>(saved) fails json.Error { .. }
}

test "a request's field isn't dropped, unless its type lists that field as removed" {
  plan = Plan([tea_in_euros], ask => ask.item, _ => "shop", _ => 1, _ => Limits {})
  saved = through_store(json.encode(plan))
  expect json.decode_saved<Plan<Ask, Text, Text>>(saved) == plan
  expect_refusal<Plan<BareAsk, Text, Text>>(saved)

  retired = json.decode_saved<Plan<RetiredAsk, Text, Text>>(saved)
  expect retired.batches().map(call => call.requests()) == [[RetiredAsk { item: "tea" }]]
}

test "nor is a field of a reply's value" {
  plan = plan_of([1, 2])
  reply = Reply<Text, Int, Ask> { destination: "shop", id: 1, value: tea_in_euros }
  run = Run<Int, Text, Int, Ask>(plan, attempts: 3).next([reply], [])
  expect json.decode_saved<Run<Int, Text, Int, Ask>>(json.encode(run)) == run
  expect_refusal<Run<Int, Text, Int, BareAsk>>(json.encode(run))
}

test "nor is a field of an id" {
  plan = Plan([1], _ => tea_in_euros, _ => "shop", _ => 1, _ => Limits {})
  expect json.decode_saved<Plan<Int, Text, Ask>>(json.encode(plan)) == plan
  expect_refusal<Plan<Int, Text, BareAsk>>(json.encode(plan))
}

test "nor is a field of a destination" {
  plan = Plan([1], n => n, _ => tea_in_euros, _ => 1, _ => Limits {})
  expect json.decode_saved<Plan<Int, Ask, Int>>(json.encode(plan)) == plan
  expect_refusal<Plan<Int, BareAsk, Int>>(json.encode(plan))
}

test "a limit whose name is misspelled isn't taken for one that was left out" {
  saved = json.encode(plan_of([1, 2, 3], Limits { max_count: 2 }))
  plan = json.decode_strict<NumberPlan>(saved)
  expect batches(plan) == [[1, 2], [3]]
  expect_refusal<NumberPlan>(saved.replace("max_count", "max_cuont"))
}

test "a limit that has been deleted counts as left out" {
  plan = plan_of([1, 2, 3], Limits { max_count: 2 })
  saved = json.encode(plan).replace(`\"max_count\":2`, "")
  loaded = json.decode_strict<NumberPlan>(saved)
  expect loaded != plan
  expect batches(loaded) == [[1, 2, 3]]
}

data RawAsk is Json { raw: json.RawJson, currency: Text = "USD" }
data BareRawAsk is Json { raw: json.RawJson }

test "raw JSON that repeats a name doesn't hide a field that would be dropped" {
  ask = RawAsk { raw: json.decode<json.RawJson>(`{"a":1,"a":2}`), currency: "EUR" }
  saved = json.encode(Plan([ask], _ => 1, _ => "shop", _ => 1, _ => Limits {}))
  expect_refusal<Plan<BareRawAsk, Text, Int>>(saved)
  expect_refusal<Plan<RawAsk, Text, Int>>(saved.replace(`\"size`, `\"size\":1,\"size`))
}

// README.md gives the next two as limits.
test "the ordinary reader skips an unknown member beside a plan's parts, but not inside them" {
  plan = Plan([tea_in_euros], ask => ask.item, _ => "shop", _ => 1, _ => Limits {})
  expect json.decode<Plan<Ask, Text, Text>>(with_extra_member(json.encode(plan), at: 0)) == plan
  expect json.decode<Plan<BareAsk, Text, Text>>(json.encode(plan)) fails json.Error { .. }
}

type Finite = F64 where it.is_finite()

test "a NaN is accepted by every reader, unless its type rules it out" {
  saved = json.encode(Plan([0.0 / 0.0], _ => 1, _ => "shop", _ => 1, _ => Limits {}))
  plan = json.decode<Plan<F64, Text, Int>>(saved, accepts_non_finite: each(true, false))
  expect plan.batches().size == 1
  expect json.decode<Plan<Finite, Text, Int>>(saved) fails json.Error { .. }
}

type Wrapping = loose | boxed(Ask)
data Order is Json { ask: Ask, spare: Ask?, wrapping: Wrapping }
type OrderRun = Run<Order, Ask, Ask, Order>

// There are few of each, so that repeats and replies to them are common.
type ZeroToTwo = Int where 0 <= it <= 2
data Drawn { item: ZeroToTwo, shop: ZeroToTwo, has_extras: Bool }

fn ask_of(n: ZeroToTwo) -> Ask { Ask { item: "{n}", currency: "EUR" } }

fn order_of(drawn: Drawn) -> Order {
  ask = ask_of(drawn.item)
  if not drawn.has_extras { return Order { ask, spare: none, wrapping: :loose } }
  Order { ask, spare: ask_of(drawn.shop), wrapping: :boxed(ask) }
}

fn order_run(requests: [Drawn], answers: [Drawn], are_rejected: Bool) -> OrderRun {
  plan = Plan(
    requests.map(order_of),
    identity: order => order.ask,
    destination: order => order.spare else tea_in_euros,
    size: _ => 1,
    limits: shop => if shop == tea_in_euros { Limits {} } else { Limits { max_count: 2 } },
  )

  replies: List<Reply<Ask, Ask, Order>> = answers.map(drawn => Reply {
    destination: ask_of(drawn.shop),
    id: ask_of(drawn.item),
    value: order_of(drawn),
  })

  first = OrderRun(plan, attempts: 3)
  failed = first.calls().filter(_ => are_rejected).map(call => FailedCall(call, :rejected("no")))
  first.next(replies, failed)
}

// Adds a member to the object that opens at this offset, which may be inside a part's string.
fn with_extra_member(saved: Str, at: Size) -> Text {
  rest = saved[at + 1..]
  name = if rest.starts_with(`"`) { `"extra"` } else { `\"extra\"` }
  saved[..at + 1] + name + ":1" + (if rest.starts_with("}") { "" } else { "," }) + rest
}

test "a run is refused if any object in it has a member that nothing would keep" (
  requests: [Drawn; 3],
  answers: [Drawn; 2],
  are_rejected: Bool,
) {
  run = order_run(requests, answers, are_rejected)
  saved = in_each_form(json.encode(run))
  expect json.decode_saved<OrderRun>(saved) == run and json.decode_strict<OrderRun>(saved) == run
  for at, byte in saved.bytes {
    if byte == '{' { expect_refusal<OrderRun>(with_extra_member(saved, at)) }
  }
}
