// Saves a job for tea in euros, or else prints the currencies in the job that it's given.
import json { Json }
import local/batch_out { Limits, Plan }

data Ask is Json { item: Text, currency: Text = "USD" }

data Job { plan: Plan<Ask, Text, Text> }
Job is Json { is_saved = true }

fn main() {
  if Env.args() is [saved] {
    plan = json.decode_saved<Job>("{saved}").plan
    asks = plan.batches().map(call => call.requests().map(ask => (ask.item, ask.currency)))
    Console.print("{asks}")
  } else {
    tea = Ask { item: "tea", currency: "EUR" }
    plan = Plan([tea], ask => ask.item, _ => "shop", _ => 1, _ => Limits {})
    Console.print(json.encode(Job { plan }))
  }
}
