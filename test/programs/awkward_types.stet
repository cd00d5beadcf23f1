// Uses the package with types and functions for which some of its claims are false.
import local/batch_out { FailedCall, Limits, Place, Plan, Reply, Run, replies_to }

type Query = word(Text) | both(List<Query>)
data Search { query: Query, boost: F64, filters: Map<Text, Int> }

// This `==` isn't transitive, so the claims about conflicts are false for it.
type Roughly { hits: u8 }

Roughly is Equal {
  fn equals(self, other: Self) -> Bool { (Int(@hits) - Int(other.hits)).abs() <= 1 }
}

fn main() {
  search = Search { query: :both([:word("tea")]), boost: 0.0 / 0.0, filters: Map() }
  var measured = 0
  plan = Plan(
    [search, search],
    identity: each_search => each_search.query,
    destination: _ => Random.below(1),
    size: _ => {
      measured += 1
      measured
    },
    // This has a guard that can't be proved.
    limits: shard => Limits { max_count: 10 / (1 - shard) },
  )

  replies = plan.batches().map(
    batch => Reply { destination: batch.destination, id: search.query, value: Roughly { hits: 7 } }
  )
  for outcome in plan.reassemble(replies).outcomes {
    if outcome is :answered(found) { Console.print("{found.hits}") }
  }

  // The call holds a NaN, and so doesn't equal itself, but its failure is still matched to it.
  var run = Run<Search, Int, Query, Roughly>(plan, attempts: 1)
  run = run.next([], run.calls().map(call => FailedCall(call, :rejected("no"))))
  if run.report().outcomes is [_, :rejected(reason)] { Console.print(reason) }
  run = run.next(replies, [])
  if run.report().outcomes is [_, :answered(found)] { Console.print("{found.hits}") }

  listed = replies_to(plan.batches()[0], [Place.value(Roughly { hits: 8 })])
  if plan.reassemble(listed).outcomes is [_, :answered(found)] { Console.print("{found.hits}") }
}
