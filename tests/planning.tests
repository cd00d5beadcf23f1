import batch_out { Address, Amount, Limits, Plan }
import ./helpers/lookups { Lookup, Service, ids_by_batch, lookup_plan, order, user }

test "no requests make no calls" {
  plan = lookup_plan([])
  expect plan.batches().is_empty() and plan.too_large().is_empty()
}

test "repeats are sent once, and each destination has its own batches and limits" {
  plan = lookup_plan([order(5), user(3), user(1), order(4), user(3), order(6), user(2), order(5)])
  expect ids_by_batch(plan) == [(:orders, [5, 4, 6]), (:users, [3, 1]), (:users, [2])]
}

test "the same id at two destinations is two requests" {
  expect ids_by_batch(lookup_plan([user(7), order(7)])) == [(:users, [7]), (:orders, [7])]
}

test "the first of a request's repeats is the one that's measured and sent" {
  first = Lookup { ..user(1), note: "first" }
  plan = lookup_plan([first, Lookup { ..user(1, size: 99), note: "second" }])
  expect plan.batches().map(batch => batch.requests()) == [[first]]
  expect plan.too_large().is_empty()
}

test "an identity can be a tuple or a record" {
  lookups = [user(1), Lookup { ..user(1), note: "in French" }, user(1)]
  by_tuple = Plan(lookups, lookup => (lookup.id, lookup.note), _ => "shop", _ => 1, _ => Limits {})
  by_record = Plan(lookups, lookup => lookup, _ => "shop", _ => 1, _ => Limits {})
  expect by_tuple.batches().map(batch => batch.requests()) == [[lookups[0], lookups[1]]]
  expect by_record.batches().map(batch => batch.requests()) == [[lookups[0], lookups[1]]]
}

test "a plan has the address of each request, in its position" {
  expect lookup_plan([user(1), order(2), user(1)]).addresses.map(at => (at.destination, at.id))
    == [(:users, 1), (:orders, 2), (:users, 1)]
}

test "a request that's too large for its own destination is reported once, and isn't sent" {
  plan = lookup_plan([user(1, size: 11), order(1, size: 11), user(1, size: 11), user(2, size: 10)])
  expect plan.too_large() == [Address { destination: :users, id: 1 }]
  expect ids_by_batch(plan) == [(:users, [2]), (:orders, [1])]
}

test "a limit that's left out ends no batch" {
  numbers = List.filled_by(20_000, n => n)
  limits = each(Limits {}, Limits { max_count: 20_000 }, Limits { max_size: 20_000_000_000_000 })
  plan = Plan(numbers, n => n, _ => "shop", _ => 1_000_000_000, _ => limits)
  expect plan.batches().map(batch => batch.items.size) == [20_000]
}

test "sizes and limits aren't asked for twice" {
  var measured = List<Int>(), asked = List<Service>()
  _ = Plan(
    [user(1), user(2), user(1), order(3), order(3)],
    identity: lookup => lookup.id,
    destination: lookup => lookup.service,
    size: lookup => {
      measured.push(lookup.id)
      lookup.size
    },
    limits: service => {
      asked.push(service)
      Limits {}
    },
  )

  expect measured == [1, 2, 3] and asked == [:users, :orders]
}

data UnknownHost { name: Text }

fn plan_pages(pages: [Text]) -> Plan<Text, Text, Text> {
  Plan(
    pages,
    identity: page => page,
    destination: page => page.cut('/').0,
    size: page => page.size,
    limits: host => if host == "wiki" { Limits {} } else { fail UnknownHost { name: host } },
  )
}

test "a failure in one of the caller's functions is passed back" {
  expect plan_pages(["wiki/a", "wiki/b"]).batches().size == 1
  expect plan_pages(["wiki/a", "blog/b"]) fails UnknownHost { name: "blog" }
}

data Refused { step: Text }

fn unless_refused(step: Str, refused: Str, n: Amount) -> Amount {
  if step == refused and n == 2 { fail Refused { step } }
  n
}

test "any of the four functions can fail, even after other requests have been planned" {
  refused = each("identity", "destination", "size", "limits")
  numbers: List<Amount> = [1, 2, 3]
  expect Plan(
    numbers,
    identity: n => unless_refused("identity", refused, n),
    destination: n => unless_refused("destination", refused, n),
    size: n => unless_refused("size", refused, n),
    limits: n => Limits { max_size: unless_refused("limits", refused, n) },
  ) fails Refused(failure) and failure.step == refused
}

test "a size limit of zero still has room for requests of size zero" {
  limits = Limits { max_count: 2, max_size: 0 }
  plan = Plan([1, 2, 3, 4], n => n, _ => "shop", n => if n == 2 { 1 } else { 0 }, _ => limits)
  expect plan.batches().map(batch => batch.requests()) == [[1, 3], [4]]
  expect plan.too_large() == [Address { destination: "shop", id: 2 }]
}

test "with no limits, a batch ends where its size would pass the largest Int" {
  sizes: List<Amount> = [Int.max_value(), 0, 1]
  plan = Plan([1, 2, 3], n => n, _ => "shop", n => sizes[n - 1], _ => Limits {})
  expect plan.batches().map(batch => batch.requests()) == [[1, 2], [3]]
  expect plan.too_large().is_empty()
}

test "requests that are too large are listed in the order that they first appear" {
  plan = Plan(
    [1, 2, 3, 2],
    identity: n => n,
    destination: n => if n == 2 { "market" } else { "shop" },
    size: n => n,
    limits: _ => Limits { max_size: 1 },
  )

  expect plan.batches().map(batch => (batch.destination, batch.requests())) == [("shop", [1])]
  expect plan.too_large().map(at => (at.destination, at.id)) == [("market", 2), ("shop", 3)]
}
