// Saves a job for one price. It then prints the calls of each job in its arguments, and of its own.
// test/versions.sh gives it price_in_dollars.stet as its part, and later price_in_cents.stet.
part price

import json { Json }
import local/batch_out { Limits, Plan }

data Job { plan: Plan<Price, Text, Int> }
Job is Json { is_saved = true }

fn print_calls(job: Job) {
  Console.print("{job.plan.batches().map(call => call.requests().map(one => one.price))}")
}

fn main() {
  job = Job { plan: Plan([three_dollars], _ => 1, _ => "shop", _ => 1, _ => Limits {}) }
  saved = json.sort_keys(json.encode(job)) else panic("it isn't JSON")
  if json.decode_saved<Job>(saved) != job { panic("the job has changed") }
  Console.print(saved)
  for text in Env.args() { print_calls(json.decode_saved<Job>("{text}")) }
  print_calls(json.decode_saved<Job>(saved))
}
