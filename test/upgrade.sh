#!/bin/sh
# Adds the package to a program that has already saved plans. upgrade/saved is what `stet accept`
# recorded for that program: 0001 with the package's first version, 0002 when limits could be left
# out of JSON, 0003 when a plan's parts were first quoted, and 0004 when it ran the command in
# README.md for this version. From any of those points, its old plan has to open and make the same
# calls.
. test/helpers/setup.sh

enter_project_with_package
use_program old_plans

check_calls() {
  calls='[("users", [2, 1]), ("users", [3]), ("orders", [10, 11]), ("orders", [13])]'
  stet run src/main.stet > printed
  expect_lines printed "$calls" "$calls"
}

# A program that has run the command needs no other. If a plan is now read as a different value,
# even in the order of its Maps, stet refuses the program.
cp -R "$package/test/upgrade/saved" saved
check_calls

# One that's on an earlier version runs it, and gives up no data.
if readme_command | grep ':lost'; then fail 'README.md has users give up their old data'; fi

for later in 4 34 234; do
  rm saved/000["$later"]-*.saved
  accept_as_in_readme
  check_calls
done
