#!/bin/sh
# Changes the types in a program's saved plan. Stet's check has to name a change that would lose a
# field, and the command in README.md has to accept only the others.
. test/helpers/setup.sh

# Fails unless the check names all of these fields, and `:same` isn't enough.
expect_unsafe() {
  if stet check src/main.stet > checked 2>&1; then
    fail 'the check passes a change that loses a field'
  fi

  for field in "$@"; do
    grep -q -F "\`$field\`" checked || fail "the check doesn't name $field"
  done

  if accept_as_in_readme; then fail "README.md's command accepts a change that loses a field"; fi
}

enter_project_with_package

use_program saved_asks
accept_as_in_readme
job=$(stet run src/main.stet)

use_edited_program saved_asks currency money
expect_unsafe Ask.currency

# A new field with a default is harmless.
use_edited_program saved_asks '= "USD"' '= "USD", shop: Int = 0'
accept_as_in_readme
stet run src/main.stet -- "$job" > printed
expect_lines printed '[[("tea", "EUR")]]'

rm -r saved
use_program fields_in_each_place
accept_as_in_readme

# The field is renamed, dropped and given another type, and then one with no default is added.
count=', count: Int = 0'
for changed in ', number: Int = 0' '' ', count: Text = ""'; do
  use_edited_program fields_in_each_place "$count" "$changed"
  expect_unsafe Ask.count Shop.count Code.count Answer.count
done

use_edited_program fields_in_each_place "$count" "$count, size: Int"
expect_unsafe Ask.size Shop.size Code.size Answer.size
