// Runs that an earlier version saved, which knew each half by its first request's id.
import batch_out { Run }
import bytes { Bytes }
import codec
import json { Json }
import ./helpers/store { through_store }
import ./helpers/shop { NumberRun, answers, calls, rejected, run_of }

fn from_hex<T: Bytes<bytes.Anywhere> + Owned>(hex: Str) -> T {
  bytes.try_decode<T>(codec.from_hex(hex) else panic("it isn't hex")) else panic("it was refused")
}

// A run of 1 to 5 with 2 attempts. Its first call was rejected, and then only 1 was answered.
const old_json = `{"plan":{"addresses":[{"destination":"shop","id":1},`
  + `{"destination":"shop","id":2},{"destination":"shop","id":3},{"destination":"shop","id":4},`
  + `{"destination":"shop","id":5}],"queues":{"shop":{"limits":{},`
  + `"entries":[[1,{"request":1,"size":1}],[2,{"request":2,"size":1}],[3,{"request":3,"size":1}],`
  + `[4,{"request":4,"size":1}],[5,{"request":5,"size":1}]]}}},`
  + `"attempts":2,"replies":[{"destination":"shop","id":1,"value":10}],`
  + `"progress":[[{"destination":"shop","id":2},`
  + `{"waiting":{"attempts_used":1,"half":{"first":1,"size":3}}}],[{"destination":"shop","id":3},`
  + `{"waiting":{"attempts_used":1,"half":{"first":1,"size":3}}}],[{"destination":"shop","id":4},`
  + `{"waiting":{"attempts_used":1,"half":{"first":4,"size":2}}}],[{"destination":"shop","id":5},`
  + `{"waiting":{"attempts_used":1,"half":{"first":4,"size":2}}}]]}`

const old_hex = "84731b7523d9704e8502a103d85d949161d6010a4473686f7082bea078c5624473686f708241"
  + "5fabed82ae7178ec1fffffffffffffff7f1fffffffffffffff7f6a01821837fcfa0101028218"
  + "37fcfa020103821837fcfa030104821837fcfa040105821837fcfa0501a502d85d61d6014473"
  + "686f70024473686f70034473686f70044473686f70054473686f706882d85d61d6024473686f"
  + "70c172e8831a1ec56abaa682c090fcfa010301e082d85d61d6034473686f70c172e8831a1ec5"
  + "6abaa682c090fcfa010301e082d85d61d6044473686f70c172e8831a1ec56abaa682c090fcfa"
  + "040201e082d85d61d6054473686f70c172e8831a1ec56abaa682c090fcfa040201e0"

fn each_old_run() -> NumberRun {
  opened = json.decode<NumberRun>(old_json)
  each(
    copy opened,
    from_hex<NumberRun>(old_hex),
    json.decode<NumberRun>(through_store(old_json)),
    json.decode<NumberRun>(through_store(json.encode(opened))),
    from_hex<NumberRun>(codec.hex(bytes.encode(opened))),
  )
}

test "an earlier version's run goes on to the same calls and outcomes" {
  var run = each_old_run()
  expect run == json.decode<NumberRun>(old_json)
  expect calls(run) == [[2, 3], [4, 5]]

  run = run.next(answers([4]), [])
  expect run.is_finished()
  expect run.report().outcomes
    == [:answered(10), :given_up(none), :given_up(none), :answered(40), :given_up(none)]
}

test "an earlier version's halves can be split again" {
  run = each_old_run().next([], [rejected([2, 3], "no"), rejected([4, 5], "no")])
  expect calls(run) == [[2], [3], [4], [5]]
}

test "a new half is never joined with an earlier version's" {
  // 1 and 2 are in a half of 2, and 3 to 6 are in a half of 4. Its halves are of 2 too.
  var entries = List<Text>()
  for id in 1..=6 {
    half = if id <= 2 { `{"first":1,"size":2}` } else { `{"first":3,"size":4}` }
    entries.push(
      `[{"destination":"shop","id":`
        + "{id}},"
        + `{"waiting":{"attempts_used":0,"half":`
        + "{half}}}]"
    )
  }

  order: List<Int> = each([1, 2, 3, 4, 5, 6], [3, 4, 5, 6, 1, 2])
  if each(true, false) { entries.reverse() }
  (before, _) = json.encode(run_of(order, attempts: 3)).cut_text(`"progress":`)
  run = json.decode<NumberRun>(before + `"progress":[` + entries.join(",") + "]}")
  expect calls(run.next([], [rejected([3, 4, 5, 6], "no")])).sorted() == [[1, 2], [3, 4], [5, 6]]
}

// A run of 0 to 3, whose first call was rejected. The id of 0 is none.
const none_json = `{"plan":{"addresses":[{"destination":"shop"},`
  + `{"destination":"shop","id":1},{"destination":"shop","id":2},{"destination":"shop","id":3}],`
  + `"queues":{"shop":{"limits":{},"entries":[[null,{"request":0,"size":1}],`
  + `[1,{"request":1,"size":1}],[2,{"request":2,"size":1}],[3,{"request":3,"size":1}]]}}},`
  + `"attempts":2,"replies":[],"progress":[[{"destination":"shop"},`
  + `{"waiting":{"attempts_used":0,"half":{"size":2}}}],[{"destination":"shop","id":1},`
  + `{"waiting":{"attempts_used":0,"half":{"size":2}}}],[{"destination":"shop","id":2},`
  + `{"waiting":{"attempts_used":0,"half":{"first":2,"size":2}}}],[{"destination":"shop","id":3},`
  + `{"waiting":{"attempts_used":0,"half":{"first":2,"size":2}}}]]}`

const none_hex = "84731b7523d9704e85026082bea078c5624473686f7082415fabed82ae7178ec1fffffffffff"
  + "ffff7f1fffffffffffffff7f68e0821837fcfa000101821837fcfa010102821837fcfa020103"
  + "821837fcfa0301a402d85d61d6e04473686f70014473686f70024473686f70034473686f7068"
  + "82d85d61d6e04473686f70c172e8831a1ec56abaa682c090fcfae00200e082d85d61d6014473"
  + "686f70c172e8831a1ec56abaa682c090fcfae00200e082d85d61d6024473686f70c172e8831a"
  + "1ec56abaa682c090fcfa020200e082d85d61d6034473686f70c172e8831a1ec56abaa682c090"
  + "fcfa020200e0"

type OptionalRun = Run<Int, Text, Int?, Int>

test "an earlier version's half is kept even if its first id is none" {
  run = each(json.decode<OptionalRun>(none_json), from_hex<OptionalRun>(none_hex))
  expect run.calls().map(call => call.requests()) == [[0, 1], [2, 3]]
}

// A run of 1, 2, 3 with a count limit of 2 and 2 attempts, as the first version that quoted its
// parts saved it. [1, 2] was rejected, and 3 was answered.
const quoted_json = `{"plan":{"addresses":"[{\"destination\":\"shop\",\"id\":1},`
  + `{\"destination\":\"shop\",\"id\":2},{\"destination\":\"shop\",\"id\":3}]",`
  + `"queues":"[\"shop\",{\"limits\":{\"max_count\":2},\"entries\":[[1,{\"request\":1,`
  + `\"size\":1}],[2,{\"request\":2,\"size\":1}],[3,{\"request\":3,\"size\":1}]]}]"},`
  + `"attempts":2,"replies":"[{\"destination\":\"shop\",\"id\":3,\"value\":30}]",`
  + `"progress":"[{\"destination\":\"shop\",\"id\":1},{\"pending\":{\"attempts_used\":0,`
  + `\"half\":{\"number\":0,\"size\":1}}},{\"destination\":\"shop\",\"id\":2},`
  + `{\"pending\":{\"attempts_used\":0,\"half\":{\"number\":1,\"size\":1}}}]"}`

const quoted_hex = "84731b7523d9704e8502a103d85d949161d603181e4473686f7082bea078c5624473686f7082"
  + "415fabed82ae7178ec1fffffffffffffff7f026601821837fcfa010102821837fcfa02010382"
  + "1837fcfa0301a302d85d61d6014473686f70024473686f70034473686f706482d85d61d60144"
  + "73686f70c183e6831a1ec56abaa682766bfcfa000100e082d85d61d6024473686f70c183e683"
  + "1a1ec56abaa682766bfcfa010100e0"

test "a run from the first version that quoted its parts goes on the same, whoever reads it" {
  var run = each(
    json.decode<NumberRun>(quoted_json),
    json.decode_strict<NumberRun>(quoted_json),
    json.decode_saved<NumberRun>(quoted_json),
    json.decode_saved<NumberRun>(through_store(quoted_json)),
    from_hex<NumberRun>(quoted_hex),
  )

  expect calls(run) == [[1], [2]]
  run = run.next(answers([1]), [])
  expect calls(run) == [[2]]
  run = run.next([], [])
  expect run.is_finished()
  expect run.report().outcomes == [:answered(10), :given_up(none), :answered(30)]
}
