// Prints a job as JSON and as bytes. It then opens the JSON and the bytes in its arguments, and
// prints the calls of each.
import bytes { Bytes }
import codec
import json { Json }
import local/batch_out { FailedCall, Limits, Plan, Reply, Run }

data Job { run: Run<Int, Text, Int, Int> }
Job is Json, Bytes { is_saved = true }

fn print_calls(job: Job) { Console.print("{job.run.calls().map(call => call.requests())}") }

fn main() {
  plan = Plan([1, 2, 3], n => n, _ => "shop", _ => 1, _ => Limits { max_count: 2 })
  first = Run<Int, Text, Int, Int>(plan, attempts: 2)
  reply = Reply<Text, Int, Int> { destination: "shop", id: 3, value: 30 }
  job = Job { run: first.next([reply], [FailedCall(first.calls()[0], :rejected("no"))]) }
  Console.print(json.encode(job))
  Console.print(codec.hex(bytes.encode(job)))

  [text, hex] = Env.args() else return
  print_calls(json.decode_saved<Job>("{text}"))
  saved = codec.from_hex("{hex}") else panic("it isn't hex")
  print_calls(bytes.try_decode<Job>(saved) else panic("the job was refused"))
}
