#!/bin/sh
# Adds the package to a program that has already saved plans. upgrade/saved is what `stet accept`
# recorded for that program: 0001 with the package's first version, 0002 when limits could be left
# out of JSON, 0003 when a plan's parts were first quoted, and 0004 when it ran the command in
# README.md for this version. From any of those points, its old plan has to open and make the same
# calls.
. test/helpers/setup.sh

enter_project_with_package

mkdir src
cat > src/main.stet <<'END'
import bytes { Bytes }
import codec
import local/batch_out { Limits, Plan }

data Job is Bytes { plan: Plan<Int, Text, Int> }

// The job below, as the package's first version saved it.
const old_hex = "81d97082bea078c56445757365727382415fabed82ae7178ec1fffffffffffffff7f02660282"
  + "1837fcfa020101821837fcfa010103821837fcfa0301466f726465727382415fabed82ae7178"
  + "ec021fffffffffffffff7f680a821837fcfa0a010b821837fcfa0b010c821837fcfa0c030d82"
  + "1837fcfa0d01a802d85d61d60245757365727301457573657273024575736572730345757365"
  + "72730a466f72646572730b466f72646572730c466f72646572730d466f7264657273"

fn main() {
  plan = Plan(
    [2, 1, 2, 3, 10, 11, 12, 13],
    identity: n => n,
    destination: n => if n < 10 { "users" } else { "orders" },
    size: n => if n == 12 { 3 } else { 1 },
    limits: name => if name == "users" { Limits { max_count: 2 } } else { Limits { max_size: 2 } },
  )

  old_bytes = codec.from_hex(old_hex) else panic("it isn't hex")
  for saved in [old_bytes, bytes.encode(Job { plan })] {
    job = bytes.try_decode<Job>(saved) else panic("the job was refused")
    if job.plan != plan { panic("the plan has changed") }
    Console.print("{job.plan.batches().map(batch => (batch.destination, batch.requests()))}")
  }
}
END

check_calls() {
  calls='[("users", [2, 1]), ("users", [3]), ("orders", [10, 11]), ("orders", [13])]'
  stet run src/main.stet > printed
  expect_lines printed "$calls" "$calls"
}

# A program that has run the command needs no other. If a plan is now read as a different value,
# even in the order of its Maps, stet refuses the program.
cp -R "$package/test/upgrade/saved" saved
check_calls

# One that's on an earlier version runs it, and gives up no data.
if readme_command | grep ':lost'; then fail 'README.md has users give up their old data'; fi

for later in 4 34 234; do
  rm saved/000["$later"]-*.saved
  accept_as_in_readme
  check_calls
done
