#!/bin/sh
# Changes the types in a program's saved plan. Stet's check has to name a change that would lose a
# field, and the command in README.md has to accept only the others.
. test/helpers/setup.sh

enter_project_with_package
mkdir src

# Fails unless the check names all of these fields, and `:same` isn't enough.
expect_unsafe() {
  if stet check src/main.stet > checked 2>&1; then
    fail 'the check passes a change that loses a field'
  fi

  for field in "$@"; do
    grep -q -F "\`$field\`" checked || fail "the check doesn't name $field"
  done

  if accept_as_in_readme; then fail "README.md's command accepts a change that loses a field"; fi
}

# Takes the name of the currency's field, and any other fields. The program saves a job for tea in
# euros, or else prints the currencies in the job that it's given.
write_program() {
  cat > src/main.stet <<END
import json { Json }
import local/batch_out { Limits, Plan }

data Ask is Json { item: Text, $1: Text = "USD"${2:-} }

data Job { plan: Plan<Ask, Text, Text> }
Job is Json { is_saved = true }

fn main() {
  if Env.args() is [saved] {
    plan = json.decode_saved<Job>("{saved}").plan
    Console.print("{plan.batches().map(call => call.requests().map(ask => (ask.item, ask.$1)))}")
  } else {
    tea = Ask { item: "tea", $1: "EUR" }
    plan = Plan([tea], ask => ask.item, _ => "shop", _ => 1, _ => Limits {})
    Console.print(json.encode(Job { plan }))
  }
}
END
}

write_program currency
accept_as_in_readme
job=$(stet run src/main.stet)

write_program money
expect_unsafe Ask.currency

write_program currency ', shop: Int = 0'
accept_as_in_readme
stet run src/main.stet -- "$job" > printed
expect_lines printed '[[("tea", "EUR")]]'

# In this program, each of four types has one place, and they all have the given fields.
write_each_place() {
  cat > src/main.stet <<END
import json { Json }
import local/batch_out { Plan, Run }

$(for name in Ask Shop Code Answer; do echo "data $name is Json { $1 }"; done)

data Job { plan: Plan<Ask, Shop, Code>, run: Run<Int, Text, Int, Answer> }
Job is Json { is_saved = true }

fn main() {
  for saved in Env.args() { Console.print(json.encode(json.decode_saved<Job>("{saved}"))) }
}
END
}

rm -r saved
write_each_place 'name: Text, count: Int = 0'
accept_as_in_readme

# The field is renamed, dropped and given another type, and then one with no default is added.
for fields in 'name: Text, number: Int = 0' 'name: Text' 'name: Text, count: Text = ""'; do
  write_each_place "$fields"
  expect_unsafe Ask.count Shop.count Code.count Answer.count
done

write_each_place 'name: Text, count: Int = 0, size: Int'
expect_unsafe Ask.size Shop.size Code.size Answer.size
