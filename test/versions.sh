#!/bin/sh
# Builds programs whose saved plans and runs hold records that have versions. Stet refuses a program
# unless it can see that each `upgrade` is used, and only a whole program shows that.
set -eu

package=$PWD
project=$(mktemp -d)
trap 'rm -rf "$project"' EXIT
cd "$project"

head -n 1 "$package/package.stet" > package.stet
stet add "$package" local/batch_out
sed -n '/^```sh$/,/^```$/p' "$package/README.md" | sed '/^```/d' > accept
mkdir src

# Each of these declares a type of the given name.
in_dollars() { printf '%s\n' "data $1 { price: u32 }" "pub $1 is Json"; }

in_cents() {
  in_dollars "${1}V1"
  cat <<END
pub data $1 { price: Int }
pub $1 is Json {
  version = 2
  fn upgrade(take old: ${1}V1) -> $1 { $1 { price: Int(old.price) * 100 } }
}
END
}

# This program saves a job for the given price. It then prints the calls of each job in its
# arguments, and of its own.
write_program() {
  cat > src/main.stet <<END
import json { Json }
import local/batch_out { Limits, Plan }

$($1 Price)

data Job { plan: Plan<Price, Text, Int> }
Job is Json { is_saved = true }

fn print_calls(job: Job) {
  Console.print("{job.plan.batches().map(call => call.requests().map(one => one.price))}")
}

fn main() {
  job = Job { plan: Plan([Price { price: $2 }], _ => 1, _ => "shop", _ => 1, _ => Limits {}) }
  saved = json.sort_keys(json.encode(job)) else panic("it isn't JSON")
  if json.decode_saved<Job>(saved) != job { panic("the job has changed") }
  Console.print(saved)
  for text in Env.args() { print_calls(json.decode_saved<Job>("{text}")) }
  print_calls(json.decode_saved<Job>(saved))
}
END
}

write_program in_dollars 3
sh -eu accept
stet run src/main.stet > printed
from_version_1=$(head -n 1 printed)

unquoted='{"plan":{"addresses":[{"destination":"shop","id":1}],"queues":{"shop":{"limits":{},'
unquoted=$unquoted'"entries":[[1,{"request":{"price":3},"size":1}]]}}}}'

write_program in_cents 300
sh -eu accept
stet run src/main.stet -- "$from_version_1" "$unquoted" > printed
sed 1d printed > calls
printf '%s\n' '[[300]]' '[[300]]' '[[300]]' | diff - calls
