// Plans and runs whose requests are whole numbers, which are their own ids and go to "shop".
import batch_out { Amount, Count, FailedCall, Limits, Plan, Reply, Run }

pub type NumberPlan = Plan<Int, Text, Int>
pub type NumberRun = Run<Int, Text, Int, Int>
pub type NumberReply = Reply<Text, Int, Int>

pub fn plan_of(numbers: [Int], limits: Limits = Limits {}, size: Amount = 1) -> NumberPlan {
  Plan(numbers, n => n, _ => "shop", _ => size, _ => limits)
}

pub fn run_of(numbers: [Int], attempts: Count, limits: Limits = Limits {}) -> NumberRun {
  Run(plan_of(numbers, limits), attempts)
}

pub fn says(id: Int, value: Int, destination: Str = "shop") -> NumberReply {
  Reply { destination, id, value }
}

pub fn answers(numbers: [Int]) -> List<NumberReply> { numbers.map(n => says(n, n * 10)) }

pub fn batches(plan: NumberPlan) -> List<List<Int>> {
  plan.batches().map(batch => batch.requests())
}

pub fn calls(run: NumberRun) -> List<List<Int>> { run.calls().map(call => call.requests()) }

pub fn unavailable(ids: [Int], reason: Str) -> FailedCall<Text, Int> {
  FailedCall { destination: "shop", ids, failure: :unavailable(reason) }
}

pub fn rejected(ids: [Int], reason: Str, destination: Str = "shop") -> FailedCall<Text, Int> {
  FailedCall { destination, ids, failure: :rejected(reason) }
}

// The shop rejects any call that holds a bad id, and answers the others. The ids needn't be
// numbers.
pub fn after_round<Id: Owned + Copy + Key>(
  run: Run<Id, Text, Id, Int>,
  is_bad: fn(Id) -> Bool,
  value_of: fn(Id) -> Int,
) -> Run<Id, Text, Id, Int> {
  var replies = List<Reply<Text, Id, Int>>(), failed = List<FailedCall<Text, Id>>()
  for call in run.calls() {
    if call.items.any(item => is_bad(item.id)) {
      failed.push(FailedCall(call, :rejected("bad id")))
    } else {
      for item in call.items {
        replies.push(Reply { destination: "shop", id: item.id, value: value_of(item.id) })
      }
    }
  }

  run.next(replies, failed)
}

// Twelve requests meet rejections and silence. After each round, the run goes through `between`.
pub fn expect_twelve_to_be_seen_through(between: fn(NumberRun) -> NumberRun) {
  var run = run_of(List.filled_by(12, i => i + 1), attempts: 3, limits: Limits { max_count: 4 })
  run = between(run.next(answers([1, 3, 4, 5, 9, 10, 12]), [rejected([5, 6, 7, 8], "bad id")]))
  expect calls(run) == [[2, 11], [6, 7], [8]]
  run = between(run.next(answers([6]), []))
  expect calls(run) == [[2, 11], [7], [8]]
  run = between(run.next([], []))
  expect calls(run) == [[7], [8]]
  run = between(run.next([], [rejected([7], "gone")]))
  expect run.is_finished()

  outcomes = run.report().outcomes
  for n in 1..=12 {
    expect outcomes[n - 1] == match n {
      7 => :rejected("gone")
      2 | 8 | 11 => :given_up(none)
      else => :answered(n * 10)
    }
  }
}
