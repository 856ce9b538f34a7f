#!/bin/sh
# Joins, splits and closes baskets that are far larger than any cart, from a list of 50,000 products.
set -eu

baskets() { "$PROGRAM" --store shop "$@"; }

{
  echo 'code;name;from;price'
  seq 7890000000001 7890000050000 | awk '{ print $1 ";Produto " NR ";1;2,50\n" $1 ";;12;2,25" }'
} > list.csv
baskets prices list.csv

# No cart has a case of anything, but together they have a case of each of 2,000 products.
for till in 1 2 3; do
  { echo new; seq 7890000000001 7890000002000 | sed 's/^/4*/'; } > "scans$till"
  baskets till "$till" < "scans$till" > "screen$till" &
done
wait

{
  printf 'resume 1-1\njoin 2-1\njoin 3-1\n'
  echo "split $(seq -s ' ' 7890000000001 7890000002000)"
  printf 'join 4-1\nclose\n'
} | baskets till 4 > screen4

grep -qxF 'ok joined 3-1 into 1-1: 2000 products, R$ 54.000,00' screen4
grep -qxF 'left in 1-1: 2000 products, R$ 55.000,00' screen4
baskets show 1-1 | grep -qxF 'TOTAL R$ 54.000,00'

# The same products as one mix, each with a case of 6, whose price drops only at 36,000 units.
{
  echo 'code;name;from;price;mix;holds'
  seq 7890000000001 7890000050000 | awk '{
    print "1" $1 ";Caixa " NR ";;;;6*" $1
    print $1 ";Produto " NR ";1;2,50;tudo;\n" $1 ";;36000;2,25;;"
  }'
} > list.csv
[ "$(baskets prices list.csv)" = '100000 products priced' ]

for till in 5 6 7; do
  { echo new; seq 17890000000001 17890000002000; } | baskets till "$till" > "screen$till" &
done
wait

{
  printf 'resume 5-1\njoin 6-1\njoin 7-1\n'
  seq 17890000000001 17890000002000 | sed 's/^/unpack 2*/'
  echo close
} | baskets till 8 > screen8

grep -qxF 'ok joined 6-1 into 5-1: 2000 products, R$ 60.000,00' screen8
grep -qxF 'ok joined 7-1 into 5-1: 2000 products, R$ 81.000,00' screen8
[ "$(grep -c '^ok unpacked 2 of .* into 12 of ' screen8)" = 2000 ]
baskets show 5-1 | grep -qxF 'TOTAL R$ 81.000,00'

# Two carts of cases, each with a discount, whose sum is on the receipt.
for till in 9 10; do
  { echo new; seq 17890000000001 17890000002000; echo "discount ${till}00,50"; } |
    baskets till "$till" > "screen$till" &
done
wait

grep -qxF 'ok R$ 1.000,50 off 10-1: 2000 products, R$ 28.999,50' screen10
printf 'resume 9-1\njoin 10-1\nclose 58099\n' | baskets till 11 > screen11
baskets show 9-1 | grep -qxF 'DISCOUNT R$ 1.901,00'
