import batch_out { Plan }
import bytes { Bytes }
import json { Json }
import ./helpers { Lookup, Service, order, plan_of, reply, user }

type LookupPlan = Plan<Lookup, Service, Int>

test "a plan that's read back is the same plan" (lookups: List<Lookup>) {
  plan = plan_of(lookups)
  expect json.decode<LookupPlan>(json.encode(plan)) == plan
  expect bytes.try_decode<LookupPlan>(bytes.encode(plan)) == plan
}

test "a plan that's read back makes the same calls, and takes the replies" {
  plan = plan_of([order(9), user(3), user(1), user(3), user(2), user(4, size: 11)])
  loaded = json.decode<LookupPlan>(json.encode(plan))
  expect loaded.batches() == plan.batches()
  expect loaded.reassemble([reply(user(3), "Cy")]) == plan.reassemble([reply(user(3), "Cy")])
}

data Job is Json, Bytes { round: Int, plan: LookupPlan }

test "a plan can be copied into the caller's own record, and be saved and compared with it" {
  plan = plan_of([user(1), order(2), user(1)])
  job = Job { round: 1, plan: copy plan }
  expect job.plan == plan
  expect json.decode<Job>(json.encode(job)) == job
  expect bytes.try_decode<Job>(bytes.encode(job)) == job
}

const address = `{"destination":"users","id":1}`
const entry = `[1,{"request":{"service":"users","id":1,"size":1,"note":""},"size":1}]`
const limits = `{"max_count":2,"max_size":10}`

fn saved(addresses: Str, limits_json: Str, entries: Str) -> Text {
  queue = `{"limits":` + limits_json + `,"entries":[` + entries + "]}"
  `{"addresses":[` + addresses + `],"queues":[["users",` + queue + "]]}"
}

test "the saved form stays the same, so that plans from an earlier version can be read" {
  expect json.encode(plan_of([user(1), user(1)])) == saved("{address},{address}", limits, entry)
}

test "the limits of a destination that a saved plan doesn't use don't tell it apart" {
  loaded = json.decode<LookupPlan>(saved("", limits, ""))
  expect loaded == plan_of([]) and plan_of([]) == loaded
}

test "a saved plan whose parts don't agree is refused" {
  damaged = each(
    saved(address, limits, ""),
    saved("", limits, entry),
    saved(address + "," + address.replace("users", "orders"), limits, entry),
    saved(address, limits, "{entry},{entry}"),
    saved(address, limits.replace("2", "0"), entry),
    saved(address, limits, entry.replace(`},"size":1`, `},"size":-1`)),
  )

  expect json.decode<LookupPlan>(damaged) fails json.Error { .. }
}
