#!/bin/sh
# Runs the README's examples, the demo's test and all of tests/ from a separate project. It isn't
# enough that they pass inside the package, where code may do things that users can't, such as
# compare private fields.
. test/helpers/setup.sh

# Prints one of the package's files as a user would write it.
as_user() { sed 's|^import batch_out|import local/batch_out|' "$package/$1"; }

enter_project_with_package

mkdir readme demo tests tests/helpers
awk '/^```/ { file = ($0 == "```stet") ? "readme/example" (++count) ".stet" : ""; next }
  file { print > file }' "$package/README.md"
stet run readme/example1.stet > printed
expect_lines printed 'tea costs 250' 'jam was given up: no reply' '??? was rejected: bad item' \
  'tea costs 250'
stet run readme/example2.stet > printed
expect_lines printed 'thé' 'no answer' 'thé'

for file in $(cd "$package" && echo demo/* tests/*.tests tests/helpers/*); do
  as_user "$file" > "$file"
done

stet test demo
stet test tests
