// Compares the package with a slow, plain version of the spec, which shares none of its code.
import batch_out { Limits, Outcome, Plan, Reply }
import random

// There are few values of each, so that repeats, strays, conflicts and exact fits are common.
pub type Host = north | south | east
pub type ZeroToFive = Int where 0 <= it <= 5

pub data Request { host: Host, id: ZeroToFive, size: ZeroToFive }
pub data Capacity { count: Int, size: ZeroToFive } where 1 <= count <= 4

pub type Answer = Reply<Host, ZeroToFive, Bool>

pub fn real_plan(
  requests: [Request],
  capacities: [Capacity; 3],
) -> Plan<Request, Host, ZeroToFive> {
  Plan(
    requests,
    identity: request => request.id,
    destination: request => request.host,
    size: request => request.size,
    limits: host => Limits {
      max_count: capacities[Int(host)].count,
      max_size: capacities[Int(host)].size,
    },
  )
}

// The requests that don't repeat an earlier one.
pub fn firsts(requests: [Request]) -> List<Request> {
  var found = List<Request>()
  for request in requests {
    if not found.any(other => other.host == request.host and other.id == request.id) {
      found.push(request)
    }
  }

  found
}

fn is_sent(host: Host, id: ZeroToFive, requests: [Request], capacities: [Capacity; 3]) -> Bool {
  first =
    requests.first_where(request => request.host == host and request.id == id) else return false
  first.size <= capacities[Int(host)].size
}

// For each host, repeatedly takes the longest run of requests that it accepts.
pub fn model_batches(
  requests: [Request],
  capacities: [Capacity; 3],
) -> List<(Host, List<Request>)> {
  var batches = List<(Host, List<Request>)>()
  for host in Set.of(requests.map(request => request.host)) {
    capacity = capacities[Int(host)]
    var left =
      firsts(requests).filter(request => request.host == host and request.size <= capacity.size)
    while not left.is_empty() {
      var count = min(left.size, capacity.count)
      while left[..count].sum(request => Int(request.size)) > capacity.size { count -= 1 }
      batches.push((host, copy left[..count]))
      left.remove_range(0, count)
    }
  }

  batches
}

pub fn model_outcome(
  host: Host,
  id: ZeroToFive,
  requests: [Request],
  capacities: [Capacity; 3],
  replies: [Answer],
) -> Outcome<Bool> {
  if not is_sent(host, id, requests, capacities) { return :too_large }
  values =
    replies.filter(reply => reply.destination == host and reply.id == id).map(reply => reply.value)
  if values.is_empty() { return :unanswered }
  if values.has(true) and values.has(false) { :conflict } else { :answered(values[0]) }
}

test "batches agree with the model" (requests: List<Request>, capacities: [Capacity; 3]) {
  plan = real_plan(requests, capacities)
  expect plan.batches().map(batch => (batch.destination, batch.requests()))
    == model_batches(requests, capacities)

  too_large = firsts(requests).filter(request => request.size > capacities[Int(request.host)].size)
  expect plan.too_large().map(address => (address.destination, address.id))
    == too_large.map(request => (request.host, request.id))
}

test "reports agree with the model" (
  requests: List<Request>,
  capacities: [Capacity; 3],
  replies: List<Answer>,
  seed: u64,
) {
  plan = real_plan(requests, capacities)
  report = plan.reassemble(replies)
  outcomes =
    requests.map(request => model_outcome(request.host, request.id, requests, capacities, replies))
  expect report.outcomes == outcomes
  expect report.unexpected
    == replies.filter(reply => not is_sent(reply.destination, reply.id, requests, capacities))
  expect report.conflicting == replies.filter(
    reply => model_outcome(reply.destination, reply.id, requests, capacities, replies) is :conflict
  )

  unanswered = requests.filter(
    request => model_outcome(request.host, request.id, requests, capacities, replies) is :unanswered
  )
  expect report.retry == real_plan(unanswered, capacities)
  expect report.retry.batches().map(batch => (batch.destination, batch.requests()))
    == model_batches(unanswered, capacities)

  var shuffled = copy replies, rng = random.new(seed)
  rng.shuffle(edit shuffled)
  expect plan.reassemble(shuffled).outcomes == outcomes
}

// All that counts when plans are compared: for each position, its first request and its limits.
fn model_plan(requests: [Request], capacities: [Capacity; 3]) -> List<(Request, Capacity)> {
  requests.flat_map(
    request => firsts(requests)
      .filter(first => first.host == request.host and first.id == request.id)
      .map(first => (first, capacities[Int(first.host)]))
  )
}

// Unrelated plans are seldom equal, so the second is the first with one thing changed.
test "plans are equal just when the model's are" (
  before: List<Request>,
  request: Request,
  after: List<Request>,
  capacities: [Capacity; 3],
  other: Request,
  capacity: Capacity,
) {
  requests = before + [request] + after
  var changed = copy requests, changed_capacities = capacities
  match each(0..5) {
    0 => changed[before.size].host = other.host
    1 => changed[before.size].id = other.id
    2 => changed[before.size].size = other.size
    3 => changed.swap(0, before.size)
    else => changed_capacities[Int(other.host)] = capacity
  }

  expect (real_plan(requests, capacities) == real_plan(changed, changed_capacities))
    == (model_plan(requests, capacities) == model_plan(changed, changed_capacities))
}

test "retrying against services that answer one request a call ends with every answer" (
  requests: List<Request>,
  capacities: [Capacity; 3],
) {
  plan = real_plan(requests, capacities)
  var replies = List<Reply<Host, ZeroToFive, Text>>(), pending = plan
  for _ in requests {
    for batch in pending.batches() {
      id = batch.items[batch.items.size - 1].id
      replies.push(Reply { destination: batch.destination, id, value: "{batch.destination} {id}" })
    }

    pending = plan.reassemble(replies).retry
  }

  expect pending.is_empty()
  expect replies.size == firsts(requests).size - plan.too_large().size
  for at, outcome in plan.reassemble(replies).outcomes {
    Request { host, id, .. } = requests[at]
    expect outcome
      == if is_sent(host, id, requests, capacities) { :answered("{host} {id}") } else { :too_large }
  }
}
