// Opens two runs from old bytes, and sees each one through.
import bytes { Bytes }
import codec
import json { Json }
import local/batch_out { Reply, Run }

data Job { run: Run<Int, Text, Int, Int> }
Job is Json, Bytes { is_saved = true }

// A run of 1 to 5 with 2 attempts. Its first call was rejected, and then only 1 was answered.
const old_hex = "81076484731b7523d9704e8502a103d85d949161d6010a4473686f7082bea078c5624473686f"
  + "7082415fabed82ae7178ec1fffffffffffffff7f1fffffffffffffff7f6a01821837fcfa0101"
  + "02821837fcfa020103821837fcfa030104821837fcfa040105821837fcfa0501a502d85d61d6"
  + "014473686f70024473686f70034473686f70044473686f70054473686f706882d85d61d60244"
  + "73686f70c172e8831a1ec56abaa682c090fcfa010301e082d85d61d6034473686f70c172e883"
  + "1a1ec56abaa682c090fcfa010301e082d85d61d6044473686f70c172e8831a1ec56abaa682c0"
  + "90fcfa040201e082d85d61d6054473686f70c172e8831a1ec56abaa682c090fcfa040201e0"

// A run of 1, 2, 3 with a count limit of 2 and 2 attempts. [1, 2] was rejected, and 3 was answered.
const later_hex = "81076484731b7523d9704e8502a103d85d949161d603181e4473686f7082bea078c562447368"
  + "6f7082415fabed82ae7178ec1fffffffffffffff7f026601821837fcfa010102821837fcfa02"
  + "0103821837fcfa0301a302d85d61d6014473686f70024473686f70034473686f706482d85d61"
  + "d6014473686f70c183e6831a1ec56abaa682766bfcfa000100e082d85d61d6024473686f70c1"
  + "83e6831a1ec56abaa682766bfcfa010100e0"

// Prints each round's calls, and then the outcomes. Only the first round has a reply.
fn finish(hex: Str, answered: Int) {
  old_bytes = codec.from_hex(hex) else panic("it isn't hex")
  job = bytes.try_decode<Job>(old_bytes) else panic("the job was refused")
  if json.decode_saved<Job>(json.encode(job)) != job { panic("the job has changed") }
  Console.print("{job.run.calls().map(call => call.requests())}")

  var run = job.run.next([Reply { destination: "shop", id: answered, value: answered * 10 }], [])
  while not run.is_finished() {
    Console.print("{run.calls().map(call => call.requests())}")
    run = run.next([], [])
  }

  outcomes: List<Text> = run.report().outcomes.map(outcome => match outcome {
    :answered(value) => "{value}"
    :given_up(none) => "given up"
    else => "something else"
  })

  Console.print(outcomes.join(", "))
}

fn main() {
  finish(old_hex, answered: 4)
  finish(later_hex, answered: 1)
}
