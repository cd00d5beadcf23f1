#!/bin/sh
# Adds the package to a program that has already saved runs. upgrade/saved_runs is what `stet accept`
# recorded for that program: 0001 with the last version that knew a half by its first id, and 0002
# with the first that quoted a run's parts. From either point, after just the command in README.md,
# its old runs have to open and go on to the same calls and outcomes.
. test/helpers/setup.sh

enter_project_with_package
use_program old_runs

for last in 1 2; do
  rm -rf saved
  cp -R "$package/test/upgrade/saved_runs" saved
  if [ "$last" = 1 ]; then rm saved/0002-*.saved; fi
  accept_as_in_readme

  stet run src/main.stet > printed
  expect_lines printed '[[2, 3], [4, 5]]' '10, given up, given up, 40, given up' \
    '[[1], [2]]' '[[2]]' '10, given up, 30'
done
