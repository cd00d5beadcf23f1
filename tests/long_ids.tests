// One request's id mustn't be kept again for each of its neighbors.
import batch_out { Count, FailedCall, Limits, Plan, Reply, Run }
import bytes { Bytes }
import json { Json }
import random
import ./helpers/shop { after_round }

type TextRun = Run<Text, Text, Text, Int>

fn text_run(texts: [Text], limits: Limits = Limits {}) -> TextRun {
  Run(Plan(texts, text => text, _ => "shop", _ => 1, _ => limits), attempts: 3)
}

fn sentences_with(odd_one: Str, at: Size, count: Count) -> List<Text> {
  var texts = List.filled_by(count - 1, n => "sentence {n + 1}")
  texts.insert(at, odd_one)
  texts
}

fn after_rejecting(run: TextRun, bad: Str) -> TextRun {
  after_round(run, is_bad: text => text == bad, value_of: _ => 1)
}

test "a long id costs about the same wherever it stands, and only its own request is rejected" {
  set_time_limit(120s)
  long = "x".repeat(100_000)
  var as_json = List<Int>(), as_bytes = List<Int>()
  for at in [0, 5000, 9999] {
    var run = after_rejecting(text_run(sentences_with(long, at, count: 10_000)), bad: long)
    as_json.push(json.encode(run).size)
    as_bytes.push(bytes.encode(run).size)

    while not run.is_finished() { run = after_rejecting(run, bad: long) }
    outcomes = run.report().outcomes
    expect outcomes[at] == :rejected("bad id")
    expect outcomes.count(outcome => outcome == :answered(1)) == 9999
  }

  for sizes in [as_json.sorted(), as_bytes.sorted()] { expect sizes[2] <= 2 * sizes[0] }
}

type OneToForty = Int where 1 <= it <= 40

fn draw_round(run: TextRun, edit rng: random.Rng) -> TextRun {
  var replies = List<Reply<Text, Text, Int>>(), failed = List<FailedCall<Text, Text>>()
  for call in run.calls() {
    for item in call.items {
      if rng.below(10) == 0 {
        replies.push(Reply { destination: "shop", id: item.id, value: 1 })
      }
    }

    match rng.below(4) {
      0 => {}
      1 => failed.push(FailedCall(call, :unavailable("busy")))
      else => failed.push(FailedCall(call, :rejected("no")))
    }
  }

  run.next(replies, failed)
}

// A run has the text as an address, a key and a request, and in either its progress or its reply.
const own_copies = 4

test "whatever the shop does, a longer id only adds to its own request's part of a run" (
  count: OneToForty,
  max_count: OneToForty,
  seed: u64,
) {
  var rng = random.new(seed)
  at = rng.below(count)
  var short = text_run(sentences_with("x".repeat(300), at, count), Limits { max_count })
  var long = text_run(sentences_with("x".repeat(1300), at, count), Limits { max_count })
  while not short.is_finished() {
    var same_rng = copy rng
    short = draw_round(short, edit rng)
    long = draw_round(long, edit same_rng)
    expect json.encode(long).size - json.encode(short).size <= own_copies * 1000
    expect bytes.encode(long).size - bytes.encode(short).size <= own_copies * 1000
  }
}
