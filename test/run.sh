#!/bin/sh
# Runs the built program, $PROGRAM, on more lots than a seed library has, and on one huge lot.
set -eu

printf 'crop,method,min_distance\nsquash,distance,800 m\n' > table.csv

awk 'BEGIN {
  for (i = 0; i < 50000; i++) {
    print "squash|Variety " i "|2026|+Acorn,?Neighbor " i ",??|distance|" i "ft|-"
    print "squash|Variety " i "|2026|-|distance|" 800 + i "m|pure"
  }
  printf "squash|Delicata|2026|??"
  for (i = 0; i < 100000; i++) printf ",?Plot %d", i
  print "|none|-|-"
}' > labels

"$PROGRAM" read --table table.csv labels > records
"$PROGRAM" write --table table.csv < records > again
cmp labels again

# Under a stricter table, just the 200 claims from 800 m to 999 m are refused, in both directions.
printf 'crop,method,min_distance\nsquash,distance,1000 m\n' > strict.csv
expect_refusals() {
  code=0
  "$PROGRAM" "$1" --table strict.csv "$2" > out 2> err || code=$?
  test "$code" = 1
  test "$(grep -c 'needs at least 1000 m' err)" = 200
  test "$(grep -c -e '|pure$' -e '^Purity: claimed$' out)" = 49800
}

expect_refusals read labels
expect_refusals write records

# A huge name matches its look-alike, and comes back as it was typed.
awk 'BEGIN {
  printf "squash|Blue"
  for (i = 0; i < 200000; i++) printf " Hubbard"
  printf "|2026|+Blue"
  for (i = 0; i < 200000; i++) printf "\302\240 Hub\302\255bard"
  print "|distance|800m|pure"
}' > alike

"$PROGRAM" read --table table.csv alike > alike.records
"$PROGRAM" write --table table.csv alike.records | cmp alike -

# Ditto marks come back, on 100,000 lots and 100,000 times on one, and are judged in a register.
awk 'BEGIN {
  for (i = 0; i < 100000; i++) {
    print "squash|Table Queen|2026|n" i "|" (i ? "n" (i - 1) : "-") "|+=,?TABLE QUEEN,?=|distance|800m|pure"
  }
  printf "squash|Table Queen|2026|??"
  for (i = 0; i < 100000; i++) printf ",?="
  print "|none|-|-"
}' > dittos

"$PROGRAM" read --table table.csv --register dittos dittos > dittos.records
"$PROGRAM" write --table table.csv --register dittos --short dittos.records > dittos.short
cmp dittos dittos.short
"$PROGRAM" write --table table.csv --register dittos dittos.records > dittos.full
sed 's/=/Table Queen/g' dittos | cmp dittos.full -
"$PROGRAM" trace --table table.csv --register dittos n99999 > out
test "$(grep -c 'known Table Queen, possible TABLE QUEEN, possible Table Queen; purity: upheld$' out)" = 100000

# Nothing changes with a no-break space at each mark and distance, or with 200,000 empty rows.
awk '{ gsub(/=/, "=\302\240"); sub(/800m/, "800\302\240m"); print }' dittos > pasted
awk '{ for (i = 0; i < 100000; i++) print ",,"; print }' table.csv > sheet.csv
"$PROGRAM" read --table sheet.csv --register pasted pasted > pasted.records
cmp dittos.records pasted.records

# Output that's lost is reported.
if [ -w /dev/full ]; then
  code=0
  "$PROGRAM" read --table table.csv labels > /dev/full 2> err || code=$?
  test "$code" = 2
  test "$(cat err)" = 'seedlabel: standard output: the disk is full'

  # It doesn't wait for the input to end, which a scanner's or a keyboard's may never do.
  code=0
  yes 'kale|Lacinato|2025|??|none|-|-' |
    timeout 20 "$PROGRAM" read --table table.csv > /dev/full 2> err || code=$?
  test "$code" = 2
  test "$(cat err)" = 'seedlabel: standard output: the disk is full'
fi

"$PROGRAM" --help | grep -q usage
