#!/bin/sh
# Adds the package to a program that has already saved plans. upgrade/saved is what `stet accept`
# recorded for that program with the package's first version. If a plan is now read as a different
# value, even in the order of its Maps, stet refuses the program until it gives up its old data.
set -eu

package=$PWD
project=$(mktemp -d)
trap 'rm -rf "$project"' EXIT
cd "$project"

head -n 1 "$package/package.stet" > package.stet
stet add "$package" local/batch_out

mkdir src
cat > src/main.stet <<'END'
import bytes { Bytes }
import local/batch_out { Limits, Plan }

data Job is Bytes { plan: Plan<Int, Text, Int> }

fn main() {
  saved = bytes.encode(Job { plan: Plan([1], n => n, _ => "shop", _ => 1, _ => Limits {}) })
  if bytes.try_decode<Job>(saved) is none { panic("the job was refused") }
}
END

cp -R "$package/test/upgrade/saved" saved
stet run src/main.stet
