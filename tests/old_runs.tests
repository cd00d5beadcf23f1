// Opens runs that earlier versions saved. Most of them know each half by its first request's id.
import batch_out { Run }
import bytes
import codec
import json
import ./helpers/old_data {
  from_hex, in_turn_hex, in_turn_json, none_id_hex, none_id_json, two_halves_hex, two_halves_json,
}
import ./helpers/shop { NumberRun, answers, calls, rejected, run_of }
import ./helpers/store { through_store }

fn each_old_run() -> NumberRun {
  opened = json.decode<NumberRun>(two_halves_json)
  each(
    copy opened,
    from_hex<NumberRun>(two_halves_hex),
    json.decode<NumberRun>(through_store(two_halves_json)),
    json.decode<NumberRun>(through_store(json.encode(opened))),
    from_hex<NumberRun>(codec.hex(bytes.encode(opened))),
  )
}

test "an earlier version's run goes on to the same calls and outcomes" {
  var run = each_old_run()
  expect run == json.decode<NumberRun>(two_halves_json)
  expect calls(run) == [[2, 3], [4, 5]]

  run = run.next(answers([4]), [])
  expect run.is_finished()
  expect run.report().outcomes
    == [:answered(10), :given_up(none), :given_up(none), :answered(40), :given_up(none)]
}

test "an earlier version's halves can be split again" {
  run = each_old_run().next([], [rejected([2, 3], "no"), rejected([4, 5], "no")])
  expect calls(run) == [[2], [3], [4], [5]]
}

test "a new half is never joined with an earlier version's" {
  // 1 and 2 are in a half of 2, and 3 to 6 are in a half of 4. Its halves are of 2 too.
  var entries = List<Text>()
  for id in 1..=6 {
    half = if id <= 2 { `{"first":1,"size":2}` } else { `{"first":3,"size":4}` }
    entries.push(
      `[{"destination":"shop","id":`
        + "{id}},"
        + `{"waiting":{"attempts_used":0,"half":`
        + "{half}}}]"
    )
  }

  order: List<Int> = each([1, 2, 3, 4, 5, 6], [3, 4, 5, 6, 1, 2])
  if each(true, false) { entries.reverse() }
  (before, _) = json.encode(run_of(order, attempts: 3)).cut_text(`"progress":`)
  run = json.decode<NumberRun>(before + `"progress":[` + entries.join(",") + "]}")
  expect calls(run.next([], [rejected([3, 4, 5, 6], "no")])).sorted() == [[1, 2], [3, 4], [5, 6]]
}

type OptionalRun = Run<Int, Text, Int?, Int>

test "an earlier version's half is kept even if its first id is none" {
  run = each(json.decode<OptionalRun>(none_id_json), from_hex<OptionalRun>(none_id_hex))
  expect run.calls().map(call => call.requests()) == [[0, 1], [2, 3]]
}

test "a run whose Maps have their keys and values in turn goes on the same, whoever reads it" {
  var run = each(
    json.decode<NumberRun>(in_turn_json),
    json.decode_strict<NumberRun>(in_turn_json),
    json.decode_saved<NumberRun>(in_turn_json),
    json.decode_saved<NumberRun>(through_store(in_turn_json)),
    from_hex<NumberRun>(in_turn_hex),
  )

  expect calls(run) == [[1], [2]]
  run = run.next(answers([1]), [])
  expect calls(run) == [[2]]
  run = run.next([], [])
  expect run.is_finished()
  expect run.report().outcomes == [:answered(10), :given_up(none), :answered(30)]
}
