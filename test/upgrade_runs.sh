#!/bin/sh
# Adds the package to a program that has already saved runs. upgrade/saved_runs is what `stet accept`
# recorded for that program, with the last version that knew a half by its first id. After just the
# command in README.md, its old run has to open and go on to the same calls and outcomes.
set -eu

package=$PWD
project=$(mktemp -d)
trap 'rm -rf "$project"' EXIT
cd "$project"

head -n 1 "$package/package.stet" > package.stet
stet add "$package" local/batch_out
cp -R "$package/test/upgrade/saved_runs" saved

mkdir src
cat > src/main.stet <<'END'
import bytes { Bytes }
import codec
import json { Json }
import local/batch_out { Reply, Run }

data Job { run: Run<Int, Text, Int, Int> }
Job is Json, Bytes { is_saved = true }

// A run of 1 to 5 with 2 attempts. Its first call was rejected, and then only 1 was answered.
const old_hex = "81076484731b7523d9704e8502a103d85d949161d6010a4473686f7082bea078c5624473686f"
  + "7082415fabed82ae7178ec1fffffffffffffff7f1fffffffffffffff7f6a01821837fcfa0101"
  + "02821837fcfa020103821837fcfa030104821837fcfa040105821837fcfa0501a502d85d61d6"
  + "014473686f70024473686f70034473686f70044473686f70054473686f706882d85d61d60244"
  + "73686f70c172e8831a1ec56abaa682c090fcfa010301e082d85d61d6034473686f70c172e883"
  + "1a1ec56abaa682c090fcfa010301e082d85d61d6044473686f70c172e8831a1ec56abaa682c0"
  + "90fcfa040201e082d85d61d6054473686f70c172e8831a1ec56abaa682c090fcfa040201e0"

fn main() {
  old_bytes = codec.from_hex(old_hex) else panic("it isn't hex")
  job = bytes.try_decode<Job>(old_bytes) else panic("the job was refused")
  if json.decode_saved<Job>(json.encode(job)) != job { panic("the job has changed") }
  Console.print("{job.run.calls().map(call => call.requests())}")

  run = job.run.next([Reply { destination: "shop", id: 4, value: 40 }], [])
  given_up = run.report().outcomes.map(outcome => outcome == :given_up(none))
  Console.print("{run.is_finished()} {given_up}")
}
END

sed -n '/^```sh$/,/^```$/p' "$package/README.md" | sed '/^```/d' > upgrade
sh -eu upgrade

stet run src/main.stet > printed
printf '%s\n' '[[2, 3], [4, 5]]' 'true [false, true, true, false, true]' | diff - printed
