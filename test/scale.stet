// Runs long lists of the shapes that would be slowest if any step took quadratic time, which at
// this length would be many minutes.
import batch_out { Count, Limits, Outcome, Plan, Reply }
import json

const length = 200_000

type NumberPlan = Plan<Int, Int, Int>
type TextPlan = Plan<Int, Text, Text>

data WrongAnswer { shape: Text }

// Request n has the id n % ids, and goes to that id's destination. Only even ids get a reply.
fn run(shape: Str, ids: Count, destinations: Count, max_count: Count) {
  started = Clock.monotonic()
  requests = List.filled_by(length, n => n)
  plan: NumberPlan = Plan(
    requests,
    identity: n => n % ids,
    destination: n => n % ids % destinations,
    size: _ => 1,
    limits: _ => Limits { max_count },
  )

  var replies = List<Reply<Int, Int, Int>>()
  for batch in plan.batches() {
    for item in batch.items {
      if item.id % 2 == 0 {
        replies.push(Reply { destination: batch.destination, id: item.id, value: -item.id })
      }
    }
  }

  replies.reverse()
  report = json.decode<NumberPlan>(json.encode(plan)).reassemble(replies)
  expected: List<Outcome<Int>> =
    requests.map(n => if n % ids % 2 == 0 { :answered(-(n % ids)) } else { :unanswered })
  asked_again = report.retry.batches().sum(batch => batch.items.size)
  if report.outcomes != expected or asked_again != ids / 2 { fail WrongAnswer { shape } }
  Console.print("{shape}: {Clock.monotonic() - started}")
}

fn run_conflict() {
  started = Clock.monotonic()
  plan: NumberPlan = Plan(List.filled(length, 0), n => n, _ => 0, _ => 1, _ => Limits {})
  report = plan.reassemble(List.filled_by(length, value => Reply { destination: 0, id: 0, value }))
  if report.outcomes.count(outcome => outcome is :conflict) != length
      or report.conflicting.size != length {
    fail WrongAnswer { shape: "one conflict" }
  }

  Console.print("one request whose replies all differ: {Clock.monotonic() - started}")
}

// Text destinations and ids are the names of JSON's members, so sorting moves nearly all of them.
fn run_sorted(shape: Str, destinations: Count) {
  started = Clock.monotonic()
  plan: TextPlan = Plan(
    List.filled_by(length, n => length - n),
    identity: n => "{n}",
    destination: n => "{n % destinations}",
    size: _ => 1,
    limits: _ => Limits { max_count: 100 },
  )

  sorted = json.sort_keys(json.encode(plan)) else fail WrongAnswer { shape }
  loaded = json.decode<TextPlan>(sorted)
  if loaded != plan or loaded.batches() != plan.batches() { fail WrongAnswer { shape } }
  Console.print("{shape}: {Clock.monotonic() - started}")
}

fn main() {
  run("many repeats", ids: 1000, destinations: 5, max_count: 100)
  run("one huge batch", ids: length, destinations: 1, max_count: length)
  run("a batch each", ids: length, destinations: 1, max_count: 1)
  run("a destination each", ids: length, destinations: length, max_count: 100)
  run_conflict()
  run_sorted("sorted ids", destinations: 1)
  run_sorted("sorted destinations", destinations: length)
}
