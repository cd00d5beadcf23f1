#!/bin/sh
# Builds programs whose saved plans and runs hold records that have versions. Stet refuses a program
# unless it can see that each `upgrade` is used, and only a whole program shows that.
. test/helpers/setup.sh

enter_project_with_package
mkdir src

# Each of these declares a type of the given name.
in_dollars() { printf '%s\n' "data $1 { price: u32 }" "pub $1 is Json"; }

in_cents() {
  in_dollars "${1}V1"
  cat <<END
pub data $1 { price: Int }
pub $1 is Json {
  version = 2
  fn upgrade(take old: ${1}V1) -> $1 { $1 { price: Int(old.price) * 100 } }
}
END
}

# This program saves a job for the given price. It then prints the calls of each job in its
# arguments, and of its own.
write_program() {
  cat > src/main.stet <<END
import json { Json }
import local/batch_out { Limits, Plan }

$($1 Price)

data Job { plan: Plan<Price, Text, Int> }
Job is Json { is_saved = true }

fn print_calls(job: Job) {
  Console.print("{job.plan.batches().map(call => call.requests().map(one => one.price))}")
}

fn main() {
  job = Job { plan: Plan([Price { price: $2 }], _ => 1, _ => "shop", _ => 1, _ => Limits {}) }
  saved = json.sort_keys(json.encode(job)) else panic("it isn't JSON")
  if json.decode_saved<Job>(saved) != job { panic("the job has changed") }
  Console.print(saved)
  for text in Env.args() { print_calls(json.decode_saved<Job>("{text}")) }
  print_calls(json.decode_saved<Job>(saved))
}
END
}

write_program in_dollars 3
accept_as_in_readme
stet run src/main.stet > printed
from_version_1=$(head -n 1 printed)

unquoted='{"plan":{"addresses":[{"destination":"shop","id":1}],"queues":{"shop":{"limits":{},'
unquoted=$unquoted'"entries":[[1,{"request":{"price":3},"size":1}]]}}}}'

write_program in_cents 300
accept_as_in_readme
stet run src/main.stet -- "$from_version_1" "$unquoted" > printed
sed 1d printed > calls
expect_lines calls '[[300]]' '[[300]]' '[[300]]'

# In this program, each of four types has one place, so none can make up for another. Each run is
# written with the old type in that place, and read with the new one.
write_each_place() {
  cat > src/main.stet <<END
import json { Json }
import local/batch_out { Limits, Plan, Reply, Run }

$(for name in Request Destination Id Value; do in_cents "Priced$name"; done)

data Job<R: Owned + Copy, D: Owned + Copy + Key, I: Owned + Copy + Key, V: Owned + Copy> {
  run: Run<R, D, I, V>,
}

Job<R: Json, D: Json, I: Json, V: Json> is Json { is_saved = $1 }

// The request has used an attempt, and there's a reply from the round after.
fn job_of<R: Owned + Copy, D: Owned + Copy + Key, I: Owned + Copy + Key, V: Owned + Copy>(
  request: R,
  destination: D,
  ids: (I, I),
  value: V,
) -> Job<R, D, I, V> {
  plan = Plan([copy request], _ => copy ids.0, _ => copy destination, _ => 1, _ => Limits {})
  run = Run<R, D, I, V>(plan, attempts: 3).next([], [])
  Job { run: run.next([Reply { destination, id: ids.1, value }], []) }
}

fn check<Old: Json, New: Json + Owned + Equal>(earlier: Old, current: New) {
  for saved in [json.encode(earlier), json.encode(current)] {
    if json.decode<New>(saved) != current { panic("it wasn't upgraded just once") }
  }
}

fn main() {
  check(
    job_of(PricedRequestV1 { price: 3 }, 0, (1, 2), 10),
    job_of(PricedRequest { price: 300 }, 0, (1, 2), 10),
  )

  check(
    job_of(1, PricedDestinationV1 { price: 3 }, (1, 2), 10),
    job_of(1, PricedDestination { price: 300 }, (1, 2), 10),
  )

  check(
    job_of(1, 0, (PricedIdV1 { price: 3 }, PricedIdV1 { price: 4 }), 10),
    job_of(1, 0, (PricedId { price: 300 }, PricedId { price: 400 }), 10),
  )

  check(
    job_of(1, 0, (1, 2), PricedValueV1 { price: 3 }),
    job_of(1, 0, (1, 2), PricedValue { price: 300 }),
  )
}
END
}

rm -r saved
for is_saved in true false; do
  write_each_place $is_saved
  stet run src/main.stet
done
