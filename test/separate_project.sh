#!/bin/sh
# Uses the package from a separate project. The tests in tests/ can't show that this works, since
# code inside a package may do things that its users can't, such as compare private fields.
set -eu

package=$PWD
project=$(mktemp -d)
trap 'rm -rf "$project"' EXIT
cd "$project"

# Prints one of the package's files as a user would write it.
as_user() { sed 's|^import batch_out|import local/batch_out|' "$package/$1"; }

head -n 1 "$package/package.stet" > package.stet
stet add "$package" local/batch_out

mkdir tests
as_user tests/comparing.tests > tests/comparing.tests
stet test tests
