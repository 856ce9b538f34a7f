#!/bin/sh
# Runs the built program, $PROGRAM, on a real disk.
set -eu

baskets() { "$PROGRAM" --store shop "$@"; }

printf 'code;name;from;price\n10;Leite;1;5,49\n10;;12;4,99\n' > list.csv
test "$(baskets prices list.csv)" = '1 product priced'
