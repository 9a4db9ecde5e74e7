#!/bin/sh
# Takes an order from start to delivery with the built program, $PROGRAM, on a real disk.
set -eu

mkdir orders
printf '########\n' > region
"$PROGRAM" new orders/wood region > /dev/null

# A command whose output is lost has still been done, and exits with 3.
code=0
"$PROGRAM" advance orders/wood 2020-05-31 > /dev/full 2> /dev/null || code=$?
test $code = 3
test "$("$PROGRAM" status orders/wood)" = "2020-05-31: 0 of 8 cells covered, 8 outstanding"

# Eight desks add a cell each at the same time, and none of them may be lost.
desks=""
for column in 0 1 2 3 4 5 6 7; do
  printf 'scene s%s 2020-06-01 %s 0\nox\n' $column $column | "$PROGRAM" add orders/wood - > /dev/null &
  desks="$desks $!"
done
for desk in $desks; do wait "$desk"; done

test "$("$PROGRAM" status orders/wood)" = "2020-06-01: complete, 8 cells covered by 8 scenes"
test "$("$PROGRAM" deliver orders/wood | grep -c '^2020-06-01,s[0-7]$')" = 8
test "$(ls -A orders)" = wood
