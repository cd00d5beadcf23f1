// A library that uses all of the package.

pub module
import bytes { Bytes }
import json { Json }
import local/batch_out {
  FailedCall, Limits, Place, Plan, Reply, RoundError, Run, WrongLength, replies_to,
}

data Job is Json, Bytes { run: Run<Int, Text, Int, Int> }

pub fn calls(items: [Int]) -> List<List<Int>> {
  plan = Plan(items, n => n, _ => "shop", _ => 1, _ => Limits { max_count: 2 })
  plan.batches().map(batch => batch.requests())
}

// This reaches the rest of the package. The shop rejects any call that holds a 3.
pub fn look_up(items: [Int]) -> List<Int> fails WrongLength | RoundError | json.Error {
  plan = Plan(items, n => n, _ => "shop", _ => 1, _ => Limits {})
  if plan.is_empty() or not plan.too_large().is_empty() { return [] }

  var run = Run<Int, Text, Int, Int>(plan, attempts: 3)
  for _ in 0..10 {
    if run.is_finished() { break }
    var replies = List<Reply<Text, Int, Int>>(), failed = List<FailedCall<Text, Int>>()
    for call in run.calls() {
      if call.requests().has(3) {
        failed.push(FailedCall(call, :rejected("no")))
      } else {
        replies.append(replies_to(call, call.requests().map(n => Place.value(n *% 10))))
      }
    }

    job = json.decode<Job>(json.encode(Job { run: run.next(replies, failed) }))
    run = (bytes.try_decode<Job>(bytes.encode(job)) else return []).run
    if run.plan != plan { return [] }
  }

  run.report().outcomes.map(outcome => if outcome is :answered(price) { price } else { 0 })
}
