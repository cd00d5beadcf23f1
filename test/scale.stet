// Runs long lists of the shapes that would be slowest if any step took quadratic time, which at
// this length would be many minutes.
import batch_out {
  Address, Count, FailedCall, Limits, Outcome, Place, Plan, Reply, Run, RunOutcome, replies_to,
}
import json { Json }

const length = 200_000

type NumberPlan = Plan<Int, Int, Int>
type TextPlan = Plan<Int, Text, Text>
type NumberRun = Run<Int, Int, Int, Int>

data WrongAnswer { shape: Text }

// Request n has the id n % ids, and goes to that id's destination. Only even ids get a reply.
fn time_plan(shape: Str, ids: Count, destinations: Count, max_count: Count) {
  started = Clock.monotonic()
  requests = List.filled_by(length, n => n)
  plan: NumberPlan = Plan(
    requests,
    identity: n => n % ids,
    destination: n => n % ids % destinations,
    size: _ => 1,
    limits: _ => Limits { max_count },
  )

  var replies = List<Reply<Int, Int, Int>>()
  for batch in plan.batches() {
    for item in batch.items {
      if item.id % 2 == 0 {
        replies.push(Reply { destination: batch.destination, id: item.id, value: -item.id })
      }
    }
  }

  replies.reverse()
  report = json.decode<NumberPlan>(json.encode(plan)).reassemble(replies)
  expected: List<Outcome<Int>> =
    requests.map(n => if n % ids % 2 == 0 { :answered(-(n % ids)) } else { :unanswered })
  asked_again = report.retry.batches().sum(batch => batch.items.size)
  if report.outcomes != expected or asked_again != ids / 2 { fail WrongAnswer { shape } }
  Console.print("{shape}: {Clock.monotonic() - started}")
}

fn time_conflict() {
  started = Clock.monotonic()
  plan: NumberPlan = Plan(List.filled(length, 0), n => n, _ => 0, _ => 1, _ => Limits {})
  report = plan.reassemble(List.filled_by(length, value => Reply { destination: 0, id: 0, value }))
  if report.outcomes.count(outcome => outcome is :conflict) != length
      or report.conflicting.size != length {
    fail WrongAnswer { shape: "one conflict" }
  }

  Console.print("one request whose replies all differ: {Clock.monotonic() - started}")
}

// The plain JSON that earlier versions wrote.
data PlainPlan is Json { addresses: List<Address<Text, Text>>, queues: Map<Text, PlainQueue> }
data PlainQueue { limits: Limits, entries: Map<Text, PlainEntry> = Map() }
data PlainEntry { request: Int, size: Int }

fn plain_json(plan: TextPlan, limits: Limits) -> Text {
  var queues = Map<Text, PlainQueue>()
  for batch in plan.batches() {
    edit queue = queues.get_or_insert(batch.destination, PlainQueue { limits })
    for item in batch.items {
      queue.entries[item.id] = PlainEntry { request: item.request, size: item.size }
    }
  }

  json.encode(PlainPlan { addresses: plan.addresses, queues })
}

// Text destinations and ids are the names of its members, so sorting moves nearly all of them.
fn time_sorted(shape: Str, destinations: Count) {
  started = Clock.monotonic()
  plan: TextPlan = Plan(
    List.filled_by(length, n => length - n),
    identity: n => "{n}",
    destination: n => "{n % destinations}",
    size: _ => 1,
    limits: _ => Limits { max_count: 100 },
  )

  for saved in [json.encode(plan), plain_json(plan, Limits { max_count: 100 })] {
    loaded = json.decode<TextPlan>(json.sort_keys(saved) else fail WrongAnswer { shape })
    if loaded != plan or loaded.batches() != plan.batches() { fail WrongAnswer { shape } }
  }

  Console.print("{shape}: {Clock.monotonic() - started}")
}

// Every call is unavailable once, and is then rejected. An even id is answered once it's alone.
fn time_failing_run(shape: Str, destinations: Count, max_count: Count) {
  started = Clock.monotonic()
  requests = List.filled_by(length, n => n)
  plan: NumberPlan =
    Plan(requests, n => n, n => n % destinations, _ => 1, _ => Limits { max_count })

  var run = NumberRun(plan, attempts: 2), rounds = 1
  run = run.next([], run.calls().map(call => FailedCall(call, :unavailable("busy"))))
  run = json.decode<NumberRun>(json.encode(run))
  while not run.is_finished() {
    calls = run.calls()
    replies = calls
      .filter(call => call.items.size == 1 and call.items[0].id % 2 == 0)
      .map(call => Reply { destination: call.destination, id: call.items[0].id, value: 1 })
    run = run.next(replies, calls.map(call => FailedCall(call, :rejected("no"))).reversed())
    rounds += 1
  }

  expected: List<RunOutcome<Int>> =
    requests.map(n => if n % 2 == 0 { :answered(1) } else { :rejected("no") })
  if run.report().outcomes != expected { fail WrongAnswer { shape } }
  Console.print("{shape}, {rounds} rounds: {Clock.monotonic() - started}")
}

// Each call is answered with a list, in which an odd request's place is blank.
fn time_by_position(shape: Str, max_count: Count) {
  started = Clock.monotonic()
  requests = List.filled_by(length, n => n)
  plan: NumberPlan = Plan(requests, n => n, _ => 0, _ => 1, _ => Limits { max_count })

  var replies = List<Reply<Int, Int, Int>>()
  for call in plan.batches() {
    places = call.requests().map(n => if n % 2 == 0 { Place.value(-n) } else { :blank })
    replies.append(replies_to(call, places))
  }

  expected: List<Outcome<Int>> =
    requests.map(n => if n % 2 == 0 { :answered(-n) } else { :unanswered })
  if plan.reassemble(replies).outcomes != expected { fail WrongAnswer { shape } }
  Console.print("{shape}: {Clock.monotonic() - started}")
}

fn main() {
  time_plan("many repeats", ids: 1000, destinations: 5, max_count: 100)
  time_plan("one huge batch", ids: length, destinations: 1, max_count: length)
  time_plan("a batch each", ids: length, destinations: 1, max_count: 1)
  time_plan("a destination each", ids: length, destinations: length, max_count: 100)
  time_conflict()
  time_sorted("sorted ids", destinations: 1)
  time_sorted("sorted destinations", destinations: length)
  time_failing_run("one huge call fails", destinations: 1, max_count: length)
  time_failing_run("a call each fails", destinations: 1, max_count: 1)
  time_failing_run("a destination each fails", destinations: length, max_count: 100)
  time_by_position("one huge list", max_count: length)
  time_by_position("a list each", max_count: 1)
}
