#!/bin/sh
# Adds a library that uses the package to an empty project. Stet checks `must not panic` there too,
# but without the help of the package's claims.
. test/helpers/setup.sh

enter_project_with_package prices
cp "$programs/prices.stet" .

enter_new_project project
add_without_warnings ../prices local/prices
use_program uses_prices

stet run src/main.stet > printed
expect_lines printed '[[1, 2], [3]]' '[10, 20, 0, 40]'
