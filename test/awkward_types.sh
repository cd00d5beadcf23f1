#!/bin/sh
# Because of `must not panic`, a user's release checks the package's guards for their own types and
# functions. Types for which some of its claims are false mustn't stop that release.
. test/helpers/setup.sh

enter_project_with_package
use_program awkward_types

stet release
out/main > printed
expect_lines printed 7 7 no 7 8
