import batch_out { Limits, Plan, Reply }
import bytes { Bytes }
import json { Json }
import ./helpers/lookups { Lookup, Service, lookup_plan, order, reply, user }
import ./helpers/old_forms { in_each_form }
import ./helpers/store { through_store }

type LookupPlan = Plan<Lookup, Service, Int>

test "a plan that's read back is the same plan" (lookups: List<Lookup>) {
  plan = lookup_plan(lookups)
  expect json.decode<LookupPlan>(json.encode(plan)) == plan
  expect bytes.try_decode<LookupPlan>(bytes.encode(plan)) == plan
}

test "a plan that's read back makes the same calls, and takes the replies" {
  plan = lookup_plan([order(9), user(3), user(1), user(3), user(2), user(4, size: 11)])
  loaded = json.decode<LookupPlan>(json.encode(plan))
  expect loaded.batches() == plan.batches()
  expect loaded.reassemble([reply(user(3), "Cy")]) == plan.reassemble([reply(user(3), "Cy")])
}

data Job is Json, Bytes { round: Int, plan: LookupPlan }

test "a plan can be copied into the caller's own record, and be saved and compared with it" {
  plan = lookup_plan([user(1), order(2), user(1)])
  job = Job { round: 1, plan: copy plan }
  expect job.plan == plan
  expect json.decode<Job>(json.encode(job)) == job
  expect bytes.try_decode<Job>(bytes.encode(job)) == job
}

const address = `{"destination":"users","id":1}`
const entry = `[1,{"request":{"service":"users","id":1,"size":1,"note":""},"size":1}]`
const limits = `{"max_count":2,"max_size":10}`

// Earlier versions didn't quote a plan's parts, or else quoted a Map's keys and values in turn.
type Form = current | in_turn | plain

fn saved(addresses: Str, limits_json: Str, entries: Str, form: Form = :current) -> Text {
  queue = `"users",{"limits":` + limits_json + `,"entries":[` + entries + "]}"
  if form is :plain {
    return `{"addresses":[` + addresses + `],"queues":[[` + queue + "]]}"
  }

  queues = if form is :in_turn { "[{queue}]" } else { "[[{queue}]]" }
  json.object().put("addresses", "[{addresses}]").put("queues", queues).finish()
}

test "the saved form stays the same, so that plans from an earlier version can be read" {
  expect json.encode(lookup_plan([user(1), user(1)])) == saved("{address},{address}", limits, entry)
}

test "a limit that's left out is left out of the saved form" {
  (given, written) = each(
    (Limits { max_count: 2 }, `{"max_count":2}`),
    (Limits { max_size: 10 }, `{"max_size":10}`),
    (Limits {}, "\{}"),
  )

  plan = Plan([user(1)], lookup => lookup.id, lookup => lookup.service, _ => 1, _ => given)
  expect json.encode(plan) == saved(address, written, entry)
  expect json.encode(given) == written
}

test "the limits of a destination that a saved plan doesn't use don't tell it apart" {
  loaded = json.decode<LookupPlan>(saved("", limits, "", form: each(Form.all)))
  expect loaded == lookup_plan([]) and lookup_plan([]) == loaded
}

test "a saved plan whose parts don't agree is refused" {
  form = each(Form.all)
  damaged = each(
    saved(address, limits, "", form),
    saved("", limits, entry, form),
    saved(address + "," + address.replace("users", "orders"), limits, entry, form),
    saved(address, limits, "{entry},{entry}", form),
    saved(address, limits.replace("2", "0"), entry, form),
    saved(address, limits, entry.replace(`},"size":1`, `},"size":-1`), form),
  )

  expect json.decode<LookupPlan>(damaged) fails json.Error { .. }
}

// If these were given defaults, a batch could be over its destination's limits.
test "a saved plan that has lost a size or a destination's limits is refused" {
  form = each(Form.all)
  whole = saved(address, limits, entry, form)
  expect json.decode<LookupPlan>(whole) == lookup_plan([user(1)])

  damaged = each(
    saved(address, limits, entry.replace(`},"size":1`, "}"), form),
    whole.replace("limits", "lost"),
  )

  expect json.decode<LookupPlan>(damaged) fails json.Error { .. }
}

test "quoted queues are refused unless they have one queue for each destination" {
  queue = `{"limits":` + limits + `,"entries":[` + entry + "]}"
  queues = each(
    `[["users",` + queue + `],["users",` + queue + "]]",
    `[["users",` + queue + `],["orders"]]`,
    `[["users",` + queue + "]",
    `["users",` + queue + `,"users",` + queue + "]",
    `["users",` + queue + `,"orders"]`,
    `["users",` + queue,
    `["users",` + queue + "]]",
    "",
  )

  damaged = json.object().put("addresses", "[{address}]").put("queues", queues).finish()
  expect json.decode<LookupPlan>(damaged) fails json.Error { path: "queues", .. }
}

test "a plan with a NaN in a request reads back and makes its calls, but equals no plan" {
  plan = Plan([0.0 / 0.0], _ => 1, _ => "shop", _ => 1, _ => Limits {})
  loaded = json.decode<Plan<F64, Text, Int>>(json.encode(plan))
  expect loaded.batches().flat_map(batch => batch.requests()) is [request] and request.is_nan()
  expect loaded != plan and plan != copy plan
}

test "text ids stay in their batches when a plan's members are sorted" {
  words: List<Text> = ["tea", "jam", "bread"]
  plan = Plan(words, word => word, _ => "shop", _ => 1, _ => Limits { max_count: 2 })
  text = in_each_form(json.encode(plan))
  loaded = json.decode<Plan<Text, Text, Text>>(through_store(text))
  expect loaded == plan
  expect loaded.batches().map(batch => batch.requests()) == [["tea", "jam"], ["bread"]]
}

// There are few values of each, so that repeats, conflicts and requests that are too large are
// common.
type ZeroToThree = Int where 0 <= it <= 3

data Page is Json, Bytes { host: ZeroToThree, path: ZeroToThree, size: ZeroToThree }

type PagePlan = Plan<Page, Text, Text>

test "a plan that's read back equals the original, and does the same" (
  pages: List<Page>,
  answers: List<(Page, Bool)>,
) {
  first = Plan(
    pages,
    identity: page => "{page.path}",
    destination: page => "{page.host}",
    size: page => page.size,
    limits: _ => Limits { max_count: 2, max_size: 2 },
  )

  replies: List<Reply<Text, Text, Bool>> =
    answers.map(((page, value)) => Reply { destination: "{page.host}", id: "{page.path}", value })
  plan = each(first, first.reassemble(replies.first_items(1)).retry)
  loaded = each(
    bytes.try_decode<PagePlan>(bytes.encode(plan)) else panic("it was refused"),
    json.decode<PagePlan>(json.encode(plan)),
    json.decode<PagePlan>(through_store(in_each_form(json.encode(plan)))),
  )

  expect loaded == plan
  expect loaded.batches() == plan.batches() and loaded.too_large() == plan.too_large()
  expect loaded.reassemble(replies) == plan.reassemble(replies)
}
