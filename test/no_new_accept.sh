#!/bin/sh
# Adds the package to a program that has already recorded the form that's written now. It has to
# need no `stet accept`, write what it wrote then, and open that.
#
# If this fails, an edit has reached code that users' saved/ folders hold. saving.stet explains.
. test/helpers/setup.sh

recorded=$package/test/recorded/current_job
json=$(sed -n 1p "$recorded.written")
hex=$(sed -n 2p "$recorded.written")

enter_project_with_package
use_program current_job
cp -R "$recorded" saved

stet run src/main.stet -- "$json" "$hex" > printed
expect_lines printed "$json" "$hex" '[[1], [2]]' '[[1], [2]]'

# A build passes after some edits, such as to a local's name, that a release still wants accepted.
stet accept src/main.stet
diff -r "$recorded" saved
