#!/bin/sh
# Builds programs whose saved plans and runs hold records that have versions. Stet refuses a program
# unless it can see that each `upgrade` is used, and only a whole program shows that.
. test/helpers/setup.sh

enter_project_with_package

use_program priced_job
cp "$programs/price_in_dollars.stet" src/price.stet
accept_as_in_readme
stet run src/main.stet > printed
in_dollars=$(head -n 1 printed)

# The same job, as the package wrote it when its JSON was plain.
unquoted='{"plan":{"addresses":[{"destination":"shop","id":1}],"queues":{"shop":{"limits":{},'
unquoted=$unquoted'"entries":[[1,{"request":{"price":3},"size":1}]]}}}}'

cp "$programs/price_in_cents.stet" src/price.stet
accept_as_in_readme
stet run src/main.stet -- "$in_dollars" "$unquoted" > printed
sed 1d printed > calls
expect_lines calls '[[300]]' '[[300]]' '[[300]]'

# The records are upgraded whether or not the job that holds the run is marked as saved.
rm -r saved src
use_program versions_in_each_place
stet run src/main.stet
use_edited_program versions_in_each_place 'is_saved = true' 'is_saved = false'
stet run src/main.stet
