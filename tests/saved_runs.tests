import batch_out { FailedCall, Limits, Plan, Reply, Run }
import bytes { Bytes }
import json { Json }
import ./helpers/old_forms { in_each_form }
import ./helpers/shop { NumberRun, answers, calls, rejected, run_of, says, unavailable }
import ./helpers/store { through_store }

data Job is Json, Bytes { name: Text, run: NumberRun }

test "a run that's saved in the caller's record after each round is equal, and goes on the same" {
  as_bytes = each(true, false)
  shop.expect_twelve_to_be_seen_through(between: run => {
    job = Job { name: "prices", run }
    loaded = if as_bytes {
      bytes.try_decode<Job>(bytes.encode(job)) else panic("it was refused")
    } else {
      json.decode<Job>(through_store(json.encode(job)))
    }

    expect loaded == job
    loaded.run
  })
}

test "a run keeps its order when a store sorts its text destinations and ids" {
  plan = Plan(["zd", "zc", "ab", "zb", "aa"], id => id, id => Text(id[..1]), _ => 1, _ => Limits {})
  first = Run<Text, Text, Text, Int?>(plan, attempts: 2)
  not_found = Reply<Text, Text, Int?> { destination: "a", id: "ac", value: none }
  run = first.next([not_found], [FailedCall(first.calls()[0], :rejected("no"))])

  text = in_each_form(json.encode(run))
  loaded = json.decode<Run<Text, Text, Text, Int?>>(through_store(text))
  expect loaded == run and loaded.report() == run.report()
  expect loaded.calls().map(call => call.requests()) == [["zd", "zc"], ["zb"], ["ab", "aa"]]
}

test "runs differ if their plans, attempts, replies or failures do" {
  first = run_of([1, 2], attempts: 3)
  runs = [
    first,
    run_of([2, 1], attempts: 3),
    run_of([1, 2], attempts: 2),
    first.next([], []),
    first.next([says(1, 10)], []),
    first.next([says(1, 11)], []),
    first.next([says(9, 90)], []),
    first.next([], [unavailable([1, 2], "busy")]),
    first.next([], [unavailable([1, 2], "timeout")]),
    first.next([], [rejected([1, 2], "busy")]),
  ]

  for run in runs { expect runs.count(other => other == run) == 1 }
}

test "a request's earlier failures don't tell runs apart once it has a reply" {
  first = run_of([1], attempts: 3)
  expect first.next([], [unavailable([1], "busy")]).next(answers([1]), [])
    == first.next(answers([1]), [])
}

// Request n has size n, so 9 is too large. The rest have been through most things that can happen.
fn troubled_run() -> NumberRun {
  limits = Limits { max_count: 3, max_size: 8 }
  var run: NumberRun = Run(Plan([1, 2, 3, 6, 7, 8, 9], n => n, _ => "shop", n => n, _ => limits), 2)
  run = run.next(answers([6]), [rejected([1, 2, 3], "no"), rejected([7], "no")])
  run.next([], [unavailable([3], "busy"), unavailable([8], "busy")])
}

test "the saved form stays the same, so that runs from an earlier version can be read" {
  progress = `[[{"destination":"shop","id":1},`
    + `{"pending":{"attempts_used":1,"half":{"number":0,"size":2}}}],`
    + `[{"destination":"shop","id":2},`
    + `{"pending":{"attempts_used":1,"half":{"number":0,"size":2}}}],`
    + `[{"destination":"shop","id":3},`
    + `{"pending":{"attempts_used":1,"reason":"busy","half":{"number":2,"size":1}}}],`
    + `[{"destination":"shop","id":7},{"rejected":"no"}],`
    + `[{"destination":"shop","id":8},{"given_up":"busy"}]]`

  expect json.encode(troubled_run())
    == json.object()
      .put("plan", troubled_run().plan)
      .put("attempts", 2)
      .put("replies", `[{"destination":"shop","id":6,"value":60}]`)
      .put("progress", progress)
      .finish()
}

fn expect_to_finish_within_its_plan(damaged: NumberRun) {
  planned = damaged.plan.batches().flat_map(batch => batch.items)
  var run = damaged
  for round in 0..damaged.attempts + 3 {
    sent = run.calls().flat_map(call => call.items)
    expect sent.all(item => planned.has(item)) and Set.of(sent).size == sent.size
    expect calls(run).all(call => 1 <= call.size <= 3 and call.sum() <= 8)
    expect run.calls().all(call => call.destination == "shop")
    run = run.next([], calls(run).filter(_ => round % 2 == 0).map(call => rejected(call, "no")))
  }

  expect run.is_finished()
  expect run.report().outcomes[6] == :too_large
}

test "with any digit changed outside its plan, a run is refused or keeps to its plan" {
  saved = json.encode(troubled_run())
  start = saved.find_bytes(`"attempts":`) else panic("it has no attempts")
  for at in start..saved.size {
    if not saved[at].is_digit() { continue }
    for number in -1..=9 {
      run = json.try_decode<NumberRun>("{saved[..at]}{number}{saved[at + 1..]}") else continue
      expect_to_finish_within_its_plan(run)
    }
  }
}

test "a run keeps to its plan even if everything has been put in one huge half" {
  huge = Int.max_value()
  start = each(`{"pending":{"half":{"number":0,`, `{"waiting":{"half":{"first":0,`)
  waiting = start + `"size":` + "{huge}" + `},"attempts_used":` + "{each(0, huge)}" + "}}"
  entries = List.filled_by(11, id => `[{"destination":"shop","id":` + "{id}}," + waiting + "]")
  (before, _) = json.encode(troubled_run()).cut_text(`"progress":`)
  expect_to_finish_within_its_plan(
    json.decode<NumberRun>(before + `"progress":[` + entries.join(",") + "]}")
  )
}

test "a saved run that has lost a part, or whose plan is damaged, is refused" {
  (whole, broken) = each(
    (`"attempts":`, `"lost":`),
    (`"attempts":2`, `"attempts":0`),
    (`"attempts":`, `"quoted_types":[],"attempts":`),
    (`"addresses":`, `"quoted_types":[],"addresses":`),
    (`"replies":`, `"lost":`),
    (`"progress":`, `"lost":`),
    ("attempts_used", "lost"),
    (`\"id\":9`, `\"id\":10`),
  )

  expect json.decode<NumberRun>(
    json.encode(troubled_run()).replace(whole, broken)
  ) fails json.Error { .. }
}

test "with any bit of its bytes flipped, a run is refused or goes on without a panic" {
  original = troubled_run()
  saved = bytes.encode(original)
  for bit in 0..saved.size * 8 {
    var damaged = copy saved
    damaged[bit / 8] ^= u8(1 << (bit % 8))
    run = bytes.try_decode<NumberRun>(damaged) else continue
    expect run.next([], []).report().outcomes.size == run.plan.addresses.size
    if run.plan == original.plan { expect_to_finish_within_its_plan(run) }
  }
}

fn run_with_one_reply() -> NumberRun {
  run_of([1, 2, 3], attempts: 2, limits: Limits { max_count: 2 }).next(answers([1]), [])
}

data Heard is Json { replies: List<Reply<Text, Int, Int>> }

test "a run's replies are written as a string, unless they're put in a List" {
  replies = run_with_one_reply().replies
  expect json.encode(replies) == `"[{\"destination\":\"shop\",\"id\":1,\"value\":10}]"`
  expect json.encode(Heard { replies }) == `{"replies":[{"destination":"shop","id":1,"value":10}]}`
}

test "a damaged part of a run is named in the error" {
  damaged = json.encode(run_with_one_reply()).replace(":10}", ":true}")
  expect json.decode_saved<NumberRun>(damaged) fails json.Error(error)
    and "{error}" == `"replies": is damaged, or was saved with other types`
}
