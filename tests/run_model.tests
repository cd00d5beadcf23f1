// Compares a run with a slow, plain version of its rules, which keeps each half as a list.
import batch_out { Batch, FailedCall, Failure, Place, Run, RunOutcome, replies_to }
import bytes { Bytes }
import json { Json }
import random
import ./helpers/store { through_store }
import ./model { Answer, Capacity, Host, Request, ZeroToFive, firsts, model_batches, model_outcome }

type Attempts = Int where 1 <= it <= 4
type RealRun = Run<Request, Host, ZeroToFive, Bool>

data Call { requests: List<Request>, is_half: Bool }

type Model {
  requests: List<Request>,
  capacities: [Capacity; 3],
  attempts: Int,
  calls: List<Call> = [],
  replies: List<Answer> = [],
  used: Map<Request, Int> = Map(),
  reasons: Map<Request, Text> = Map(),
  ended: Map<Request, RunOutcome<Bool>> = Map(),
}

fn Model.is_open(self, request: Request) -> Bool {
  not @ended.has(request)
    and not @replies.any(reply => reply.destination == request.host and reply.id == request.id)
}

fn Model.start_round(edit self, halves: [List<Request>]) {
  others = firsts(@requests)
    .filter(request => @is_open(request) and not halves.any(half => half.has(request)))

  var calls =
    model_batches(others, @capacities).map(batch => Call { requests: batch.1, is_half: false })
  for half in halves {
    requests = half.filter(request => @is_open(request))
    if not requests.is_empty() { calls.push(Call { requests, is_half: true }) }
  }

  @calls = []
  for host in Set.of(@requests.map(request => request.host)) {
    for first in firsts(@requests).filter(request => request.host == host) {
      @calls.append(calls.filter(call => call.requests[0] == first))
    }
  }
}

// There's one failure, or a none, for each call.
fn Model.end_round(edit self, replies: [Answer], failures: [Failure?]) {
  @replies.extend(replies)
  var halves = List<List<Request>>()
  for at, call in copy @calls {
    left = call.requests.filter(request => @is_open(request))
    match failures[at] {
      some(:rejected(reason)) if call.requests.size == 1 => for request in left {
        @ended[request] = :rejected(reason)
      }
      some(:rejected(_)) => {
        halves.push(copy left[..left.size.ceil_div(2)])
        halves.push(copy left[left.size.ceil_div(2)..])
      }
      else => {
        if call.is_half { halves.push(left) }
        for request in left {
          if failures[at] is some(:unavailable(reason)) { @reasons[request] = reason }
          @used.increment(request)
          if @used[request] == @attempts { @ended[request] = :given_up(@reasons.get(request)) }
        }
      }
    }
  }

  @start_round(halves)
}

fn Model.outcome(self, request: Request) -> RunOutcome<Bool> {
  first = @requests.filter(other => other.host == request.host and other.id == request.id)[0]
  match model_outcome(request.host, request.id, @requests, @capacities, @replies) {
    :answered(value) => :answered(value)
    :conflict => :conflict
    :too_large => :too_large
    :unanswered => @ended.get(first) else :unanswered
  }
}

fn draw_reply(edit rng: random.Rng) -> Answer {
  Answer { destination: Host.all[rng.below(3)], id: rng.below(6), value: rng.below(5) == 0 }
}

fn draw_place(edit rng: random.Rng) -> Place<Bool> {
  if rng.below(2) == 0 { :blank } else { :value(rng.below(5) == 0) }
}

// The first value answers the first request, and the rest answer the rest.
fn model_replies(requests: [Request], places: [Place<Bool>]) -> List<Answer> {
  request = requests.first() else return []
  rest = model_replies(requests[1..], places[1..])
  :value(value) = places[0] else return rest
  [Answer { destination: request.host, id: request.id, value }] + rest
}

fn draw_failure(edit rng: random.Rng) -> Failure? {
  match rng.below(4) {
    0 => none
    1 => :unavailable("busy {rng.below(100)}")
    else => :rejected("bad {rng.below(100)}")
  }
}

data Job is Json, Bytes { run: RealRun }

fn expect_agreement(
  requests: [Request],
  capacities: [Capacity; 3],
  attempts: Attempts,
  seed: u64,
  lists_per_round: Size = 0,
) {
  plan = model.real_plan(requests, capacities)
  var run: RealRun = Run(plan, attempts), slow = Model { requests, capacities, attempts }
  var rng = random.new(seed)
  slow.start_round([])

  var max_rounds = Int(attempts)
  while 2.pow(max_rounds - attempts) < firsts(requests).size { max_rounds += 1 }

  var calls_so_far = List<Batch<Request, Host, ZeroToFive>>()

  // The last rounds only bring late replies.
  for round in 0..max_rounds + 2 {
    calls = run.calls()
    expect calls.map(call => call.requests()) == slow.calls.map(call => call.requests)
    expect round < max_rounds or run.is_finished()

    var replies = List.filled_by(rng.below(4), _ => draw_reply(edit rng))
    var slow_replies = copy replies

    // A list may be for a call that fails, that has had a list already, or that's long past.
    calls_so_far.extend(calls)
    for _ in 0..lists_per_round {
      call = rng.choice(calls_so_far) else break
      places = call.items.map(_ => draw_place(edit rng))
      replies.append(replies_to(call, places))
      slow_replies.append(model_replies(call.requests(), places))
    }

    expect replies == slow_replies

    failures = calls.map(_ => draw_failure(edit rng))
    var failed = List<FailedCall<Host, ZeroToFive>>()
    for at, call in calls { failed.push(FailedCall(call, failures[at] else continue)) }

    in_order = run.next(replies, failed)
    rng.shuffle(edit failed)
    run = run.next(replies, failed)
    expect run == in_order

    slow.end_round(slow_replies, failures)
    expect run.report().outcomes == requests.map(request => slow.outcome(request))
    expect run.report().unexpected == plan.reassemble(slow.replies).unexpected
    expect run.report().conflicting == plan.reassemble(slow.replies).conflicting

    expect bytes.try_decode<Job>(bytes.encode(Job { run })) == Job { run }
    run = json.decode<Job>(through_store(json.encode(Job { run }))).run
    expect run == in_order
  }
}

test "runs agree with the model, in any order of failures, and when saved after each round" (
  requests: List<Request>,
  capacities: [Capacity; 3],
  attempts: Attempts,
  seed: u64,
) {
  expect_agreement(requests, capacities, attempts, seed)
}

test "runs agree with the model when lists of values are mixed with other replies" (
  requests: List<Request>,
  capacities: [Capacity; 3],
  attempts: Attempts,
  seed: u64,
) {
  expect_agreement(requests, capacities, attempts, seed, lists_per_round: 2)
}

// Drawn sizes seldom leave room for a call that can be split twice.
test "runs with full calls agree with the model" (attempts: Attempts, seed: u64) {
  var requests = Host.all.flat_map(host => List.filled_by(6, id => Request { host, id, size: 1 }))
  var rng = random.new(seed)
  rng.shuffle(edit requests)
  expect_agreement(
    requests,
    [Capacity { count: 4, size: 5 }; 3],
    attempts,
    seed,
    lists_per_round: each(0, 2),
  )
}
