#!/bin/sh
# Adds the package to programs that saved plans and runs with its earlier versions. After just the
# command in README.md, their old bytes have to open and go on to the same calls and outcomes.
#
# test/recorded has each program's saved/, to which `stet accept` added an entry at each upgrade.
. test/helpers/setup.sh

# Puts the project back to when the given program had recorded only this many entries.
go_back_to() {
  use_program "$1"
  rm -rf saved
  cp -R "$package/test/recorded/$1" saved
  ls saved/*.saved | sed "1,$2d" | xargs rm -f
}

expect_old_plans_to_open() {
  calls='[("users", [2, 1]), ("users", [3]), ("orders", [10, 11]), ("orders", [13])]'
  stet run src/main.stet > printed
  expect_lines printed "$calls" "$calls"
}

expect_old_runs_to_open() {
  stet run src/main.stet > printed
  expect_lines printed '[[2, 3], [4, 5]]' '10, given up, given up, 40, given up' \
    '[[1], [2]]' '[[2]]' '10, given up, 30'
}

if readme_command | grep ':lost'; then fail 'README.md has users give up their old data'; fi
enter_project_with_package

# These entries were recorded when the package wrote:
#   1. plain JSON, with the largest Int for a limit that was left out
#   2. plain JSON, without such a limit
#   3. strings, with a Map's keys and values in turn
for entries in 1 2 3; do
  go_back_to old_plans $entries
  accept_as_in_readme
  expect_old_plans_to_open
done

# The command made the fourth entry, for the form that's written now, so it isn't needed again. If a
# plan is now read as a different value, even in the order of its Maps, stet refuses the program.
go_back_to old_plans 4
expect_old_plans_to_open

# These entries were recorded when the package wrote:
#   1. plain JSON, and knew a half by its first id
#   2. strings, with a Map's keys and values in turn
for entries in 1 2; do
  go_back_to old_runs $entries
  accept_as_in_readme
  expect_old_runs_to_open
done
