#!/bin/sh
# Runs the built program, $PROGRAM, with the kernel's own locks and signals.
set -eu

baskets() { "$PROGRAM" --store shop "$@"; }

expect() {
  [ "$1" = "$2" ] || { printf 'expected: %s\nbut got:  %s\n' "$2" "$1"; exit 1; }
}

# Starts a till that reads what's written to descriptor 3, and sets $pid.
start_till() {
  mkfifo "keys$1"
  : > "screen$1"
  "$PROGRAM" --store shop till "$1" < "keys$1" > "screen$1" &
  pid=$!
  exec 3> "keys$1"
}

wait_for_reply() {
  for _ in $(seq 300); do
    if grep -qF "$2" "screen$1"; then return; fi
    sleep 0.1
  done
  echo "till $1 never said: $2"
  exit 1
}

printf 'code;name;from;price\n10;Leite;1;5,49\n10;;12;4,99\n' > list.csv
expect "$(baskets prices list.csv)" '1 product priced'

# A till keeps its basket for as long as it lives, even if it's suspended.
start_till 1
printf 'new\n5*10\n' >&3
wait_for_reply 1 '5 in the basket'
kill -STOP "$pid"
refusal=$(baskets recover 1-1 2>&1 || echo "exit $?")
listing=$(baskets list)
kill -KILL "$pid"
wait "$pid" || true
expect "$refusal" "$(printf 'baskets: 1-1 is open at till 1\nexit 1')"
expect "$listing" '1-1  open at till 1  1 product, R$ 27,45'

expect "$(baskets list)" '1-1  abandoned by till 1  1 product, R$ 27,45'
expect "$(baskets recover 1-1 | tail -1)" 'last change: scanned 5*10'

# SIGTERM parks the basket.
start_till 2
printf 'new\n7*10\n' >&3
wait_for_reply 2 '7 in the basket'
kill -TERM "$pid"
wait "$pid"
expect "$(tail -1 screen2)" 'ok parked 2-1'

expect "$(printf 'resume 1-1\njoin 2-1\nclose\n' | baskets till 3 | tail -2)" \
  "$(printf 'TOTAL R$ 59,88\nok closed 1-1')"
expect "$(baskets list)" ''

# A store that's given to a group as README.md shows stays open to it, under a private umask.
mkdir -m 2770 group
(umask 077; "$PROGRAM" --store group/south/shop prices list.csv > /dev/null)
expect "$(stat -c %a group/south group/south/shop group/south/shop/prices.csv | paste -sd" ")" \
  '2770 2770 660'

chmod 600 shop/prices.csv
(umask 022; baskets prices list.csv > /dev/null)
expect "$(stat -c %a shop/prices.csv)" 660
