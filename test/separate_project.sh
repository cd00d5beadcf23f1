#!/bin/sh
# Runs the README's examples, the demo's test and all of tests/ from a separate project. It isn't
# enough that they pass inside the package, where code may do things that users can't, such as
# compare private fields.
set -eu

package=$PWD
project=$(mktemp -d)
trap 'rm -rf "$project"' EXIT
cd "$project"

# Prints one of the package's files as a user would write it.
as_user() { sed 's|^import batch_out|import local/batch_out|' "$package/$1"; }

head -n 1 "$package/package.stet" > package.stet
stet add "$package" local/batch_out > added 2>&1 || { cat added; exit 1; }
if grep -i -E 'guard|panic|not proved' added; then
  echo 'stet add warns users about the package' >&2
  exit 1
fi

mkdir readme demo tests
awk '/^```/ { file = ($0 == "```stet") ? "readme/example" (++count) ".stet" : ""; next }
  file { print > file }' "$package/README.md"
stet run readme/example1.stet > printed
printf '%s\n' 'tea costs 250' 'jam was given up: no reply' '??? was rejected: bad item' \
  'tea costs 250' | diff - printed
stet run readme/example2.stet > printed
printf '%s\n' 'thé' 'no answer' 'thé' | diff - printed

for file in $(cd "$package" && echo demo/* tests/*); do as_user "$file" > "$file"; done
stet test demo
stet test tests
