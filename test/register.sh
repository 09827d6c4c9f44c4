#!/bin/sh
# Runs the built program, $PROGRAM, on registers of 100,000 lots.
set -eu

printf 'crop,method,min_distance\nsquash,bag,any\n' > table.csv

# Prints 100,000 lots, youngest first, in generations of $1 that each pool all of the one before.
# The oldest lot has the pollen $2.
generations() {
  awk -v width="$1" -v pollen="$2" 'BEGIN {
    for (i = 99999; i >= 0; i--) {
      first = i - i % width - width
      parents = first < 0 ? "-" : "N" first
      for (p = 1; first >= 0 && p < width; p++) parents = parents ",N" (first + p)
      print "squash|Delicata|2026|n" i "|" parents "|" (i == 0 ? pollen : "-") "|bag|-|pure"
    }
  }'
}

# Runs a command with the register, and expects the exit code $1.
run() {
  expected=$1
  shift
  code=0
  timeout 30 "$PROGRAM" "$@" --table table.csv --register lots > out 2> err || code=$?
  test "$code" = "$expected"
}

for width in 1 10; do
  generations "$width" - > lots
  run 0 read lots
  mv out records
  run 0 write records
  cmp out lots
  run 0 trace n99999
  test "$(wc -l < out)" -eq $((100001 - width))
  test "$(grep -c 'purity: upheld$' out)" = $((100001 - width))

  # One doubt at the very start reaches every lot that descends from it.
  generations "$width" '?Acorn' > lots
  run 1 read lots
  test "$(grep -c 'purity claim refused' err)" = $((100001 - width))
  run 0 trace n99999
  test "$(grep -c 'purity: refused$' out)" = $((100002 - 2 * width))
  test "$(grep -c 'pollen: possible Acorn;' out)" = 1
done

# No lot of a doubtful line becomes pure by dropping its parents and its pollen.
generations 1 '?Acorn' > lots
generations 100000 - > relabeled
run 1 read relabeled
test ! -s out
test "$(grep -c 'in the register claims purity, but that claim is refused$' err)" = 100000

# One lot pools all of the others.
generations 100000 - > lots
awk 'BEGIN {
  printf "squash|Delicata|2027|all|n0"
  for (i = 1; i < 100000; i++) printf ",n%d", i
  print "|-|bag|-|pure"
}' >> lots
run 0 read lots
run 0 trace all
test "$(grep -c 'purity: upheld$' out)" = 100001

# The oldest lot descends from the youngest.
generations 1 - | sed 's/|n0|-|/|n0|n99999|/' > lots
run 2 trace n5
test ! -s out
grep -q '^lots:[0-9]*: bad register: lot n[0-9]* is its own ancestor$' err

# A trace that's lost is reported.
if [ -w /dev/full ]; then
  generations 1 - > lots
  code=0
  "$PROGRAM" trace --table table.csv --register lots n99999 > /dev/full 2> err || code=$?
  test "$code" = 2
  test "$(cat err)" = 'seedlabel: standard output: the disk is full'
fi
