#!/bin/sh
# Runs charts far larger than anyone would draw through the built program, $PROGRAM.
set -eu

expect_row() {
  grep -qE -- "^  $1 +$2\$" out || { echo "expected $1 to have $2, but got: $(head out)"; exit 1; }
}

# The whole passes through 100,000 hands, a hundred of them each year.
awk 'BEGIN {
  for (i = 0; i < 100000; i++) printf "[P%d]\n | %d, all\n", i, 1000 + i / 100
  print "[Last]"
}' > chart
"$PROGRAM" chart > out
expect_row Last 1
test "$(grep -c -- ' -> ' out)" = 100000

# One fork has 10,000 branches.
awk 'BEGIN {
  printf "[Ada]\n| 1900, 1/10000 of share each\n+"
  for (i = 1; i < 10000; i++) printf "-------+"
  print ""
  for (i = 0; i < 10000; i++) printf "[P%04d] ", i
  print ""
}' > chart
"$PROGRAM" chart > out
expect_row P9999 1/10000
expect_row '\(total\)' 1
"$PROGRAM" --acres 39.5 chart > out
expect_row P9999 '1/10000  0\.00395 acres'

# Each of 300 owners keeps a tenth of what they got, so the last has 9^300 / 10^300.
awk 'BEGIN {
  for (i = 0; i < 300; i++) printf "[P%d]\n | %d, 9/10 of share\n", i, 1600 + i
  print "[Last]"
}' > chart
"$PROGRAM" chart > out
expect_row Last '[0-9]{287}/10{300}'
expect_row '\(total\)' 1
"$PROGRAM" --acres 1 chart > out
expect_row Last '([0-9]{287})/10{300} +0\.0{13}\1 acres'
expect_row '\(total\)' '1 +1 acre'

# A tract's size has 10,000 places, and half of it needs one more.
printf '[Ada]\n | 1921, 1/2 of share\n[Ben]\n' > chart
zeros=$(printf '%09999d' 0)
"$PROGRAM" --acres "2.${zeros}1" chart > out
grep -qxF "  Ben      1/2  1.${zeros}05 acres" out

# Ben's name is carried down 50,000 times, and he gives on a different day at each of them. His
# last gift is dated only by its year, and has to follow all the others.
awk 'BEGIN {
  print "[Ben]"
  for (i = 0; i < 50000; i++) {
    date = sprintf("%d-%02d-%02d", 1800 + i / 336, 1 + i / 28 % 12, 1 + i % 28)
    printf " |\n +----+\n |    | %s, 1/100000 of whole\n[Ben][Dan]\n", date
  }
  print " | 1948, all\n[Cora]"
}' > chart
"$PROGRAM" chart > out
expect_row Cora 1/2
expect_row Dan 1/2

# Ben sells out and buys back 50,000 times, and his chain has every one of those deeds.
awk 'BEGIN {
  for (i = 0; i < 50000; i++) {
    year = 1000 + i / 50
    printf "[Ben Jr.]\n | %d deed (more or less), all\n[P%d]\n | %d, all\n", year, i, year
  }
  print "[Ben Jr]"
}' > chart
"$PROGRAM" chart > out
expect_row 'Ben Jr\.' 1
test "$(grep -c -- ' -> ' out)" = 100000

# Ben sells the surface and buys it back 50,000 times. He reserves the minerals at each sale, so
# each repurchase passes over them, and his chain for them has 50,000 transfers of 0.
awk 'BEGIN {
  for (i = 0; i < 50000; i++) {
    year = 1000 + i / 50
    printf "[Ben]\n | %d, all\n | reserving all in minerals\n[P%d]\n | %d, all\n", year, i, year
  }
  print "[Ben]\n | 2001, all, reserving 1/3 of share in minerals\n[Last]"
}' > chart
"$PROGRAM" chart > out
expect_row Last 1
expect_row Last 2/3
expect_row Ben 1/3
test "$(grep -c -- 'reserving 1 of the whole' out)" = 50000

# 10,000 copies of Ben join above one deed, which takes from him once.
awk 'BEGIN {
  printf "[Ben, holds all] "
  for (i = 1; i < 10000; i++) printf "[Ben] "
  printf "\n+-----------"
  for (i = 1; i < 10000; i++) printf "-----+"
  print "\n| 1960, 1/2 of share each\n[Cora]"
}' > chart
"$PROGRAM" chart > out
expect_row Cora 1/2

# Each of 50,000 owners is drawn twice, and sells out by one deed below the join.
awk 'BEGIN {
  for (i = 0; i < 50000; i++) {
    printf "[P%d]\n+--------+\n|       [P%d]\n+--------+\n| %d, all\n", i, i, 1000 + i / 50
  }
  print "[Last]"
}' > chart
"$PROGRAM" chart > out
expect_row Last 1
test "$(grep -c -- ' -> ' out)" = 50000
