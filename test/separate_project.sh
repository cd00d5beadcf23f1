#!/bin/sh
# Runs the README's examples, the demo's test and all of tests/ from a separate project. It isn't
# enough that they pass inside the package, where code may do things that users can't, such as
# compare private fields.
. test/helpers/setup.sh

# Prints one of the package's files as a user would write it.
as_user() { sed 's|^import batch_out|import local/batch_out|' "$package/$1"; }

enter_project_with_package

mkdir readme demo tests tests/helpers

# Each of README.md's examples has to print the block of text that follows it.
awk '$0 == "```stet" { file = "readme/example" (++count) ".stet"; next }
  $0 == "```text" { file = "readme/example" count ".shown"; next }
  /^```/ { file = "" }
  file { print > file }' "$package/README.md"
for example in readme/example1 readme/example2; do
  stet run $example.stet > printed
  diff $example.shown printed
done

for file in $(cd "$package" && echo demo/* tests/*.tests tests/helpers/*); do
  as_user "$file" > "$file"
done

stet test demo
stet test tests
