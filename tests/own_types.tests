// A plan or a run in JSON has to treat the caller's types as the caller's own record would.
import batch_out { Limits, Plan, Reply, Run }
import format
import json { Json }
import ./helpers/old_forms { in_each_form }
import ./helpers/store { through_store }

fn plan_holding<Request: Owned + Copy>(request: Request) -> Plan<Request, Text, Int> {
  Plan([copy request], _ => 1, _ => "shop", _ => 1, _ => Limits {})
}

fn run_holding<T: Owned + Copy>(value: T) -> Run<T, Text, Int, T> {
  Run<T, Text, Int, T>(plan_holding(value), 1)
    .next([Reply { destination: "shop", id: 1, value }], [])
}

fn expect_to_come_back<T: Json + Owned + Copy + Equal>(value: T) {
  saved = through_store(json.encode_deep(run_holding(value)))
  expect json.decode<Run<T, Text, Int, T>>(saved) == run_holding(value)
  expect json.decode_strict<Run<T, Text, Int, T>>(saved) == run_holding(value)
}

// This can't be saved as bytes.
data Loose is Json { name: Text, rest: json.Unknown }

test "optional values, nulls, odd texts and types that only have JSON come back" {
  expect_to_come_back<Int??>(each<Int??>(none, some(none), some(some(1))))
  expect_to_come_back<json.Tree?>(each<json.Tree?>(none, some(:null)))
  expect_to_come_back<Text>(each("", `"\n\`, "\n\u{0}é", "[1]"))
  expect_to_come_back(json.decode<Loose>(`{"name":"tea","size":1}`))
}

// A service's own JSON may be like this, though `json.decode_strict` refuses it.
test "raw JSON that repeats a name comes back" {
  run = run_holding(json.decode<json.RawJson>(`{"a":1,"a":2}`))
  saved = through_store(json.encode(run))
  expect json.decode<Run<json.RawJson, Text, Int, json.RawJson>>(saved) == run
  expect json.decode_saved<Run<json.RawJson, Text, Int, json.RawJson>>(saved) == run
}

type Query = word | inside(List<Query>)

test "a run that's too deep to read back isn't written" {
  var query = Query.word, deepest = 0
  for depth in 0..300 {
    saved = json.encode_deep(run_holding(query)) catch _ { break }
    expect json.decode<Run<Query, Text, Int, Query>>(saved) == run_holding(query)
    deepest = depth
    query = :inside([query])
  }

  expect 100 <= deepest < 299
}

data Task is Json { subtasks: Run<Int, Text, Int, Task>? }

test "a value can hold a run of such values" {
  plan = plan_holding(1)
  reply = Reply<Text, Int, Task> { destination: "shop", id: 1, value: Task { subtasks: none } }
  task = Task { subtasks: Run<Int, Text, Int, Task>(plan, 1).next([reply], []) }
  expect json.decode<Task>(json.encode_deep(task)) == task
}

data InDollars { price: u32 }
pub InDollars is Json

pub data InCents { price: Int }

pub InCents is Json {
  version = 2
  fn upgrade(take old: InDollars) -> InCents { InCents { price: Int(old.price) * 100 } }
}

data Job<T: Owned + Copy> { run: Run<T, Text, Int, T> }
Job<T: Json> is Json { is_saved = true }

test "a request or a value of an earlier version is upgraded, and a current one isn't" {
  current = Job { run: run_holding(InCents { price: 300 }) }
  earlier = Job { run: run_holding(InDollars { price: 3 }) }
  saved = in_each_form(each(json.encode(earlier), json.encode(current)))
  expect json.decode_saved<Job<InCents>>(through_store(saved)) == current
}

test "a version that's newer than the program's is refused" {
  saved = in_each_form(json.encode(Job { run: run_holding(InCents { price: 300 }) }))
  expect json.decode<Job<InDollars>>(saved) fails json.Error { .. }
}

// A list of two could be mistaken for a key and its value.
test "destinations that are lists come back in every form" (names: List<List<Int>>) {
  plan = Plan(names, _ => 1, name => copy name, _ => 1, _ => Limits {})
  expect json.decode<Plan<List<Int>, List<Int>, Int>>(in_each_form(json.encode(plan))) == plan
}

pub type Secret { text: Text }
pub Secret is format.Confidential

// A server writes its replies in this way.
test "a confidential request can be written where any other record could hold it" {
  plan = plan_holding(Secret { text: "tea" })
  expect json.decode<Plan<Secret, Text, Int>>(json.any_encode(plan)) == plan
}

type Tagged = running(Run<Int, Text, Int, Int>) | done
Tagged is Json { tag = :member("kind") }

test "a run can be what a tagged case holds" {
  tagged = Tagged.running(run_holding(1))
  expect json.decode<Tagged>(through_store(json.encode(tagged))) == tagged
}
