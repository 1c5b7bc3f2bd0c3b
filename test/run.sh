#!/bin/sh
# Tests the output and exit codes of the built program, $PROGRAM. It runs in an empty folder.
set -eu

# Runs a command, saves what it prints in the files out and err, and checks its exit code.
expect_exit() {
  expected_code=$1
  shift
  code=0
  "$@" > out 2> err || code=$?
  if [ "$code" != "$expected_code" ]; then
    echo "$*: expected exit code $expected_code, but got $code: $(cat err)"
    exit 1
  fi
}

expect_text() {
  grep -qF -- "$2" "$1" || { echo "expected '$2' in $1, but got: $(cat "$1")"; exit 1; }
}

printf '%s\n' band,min_trades,min_price,tick 1,0,0,0.1 2,10,0,0.01 2,10,100,0.05 > table.csv
printf '%s\n' instrument,price,old_band,old_tick,2026-10-01,2026-10-02 \
  A,100,1,0.1,20, B,5,1,0.1,n/a,n/a > instruments.csv
cat > expected <<END
instrument  price  days  average  old_band  new_band  old_tick  new_tick
A             100     2       10         1         2       0.1      0.05
B               5     0        -         1   unrated       0.1         -
END
expect_exit 0 "$PROGRAM" instruments.csv table.csv
diff expected out

expect_exit 1 "$PROGRAM" table.csv instruments.csv
expect_text err "instruments.csv: there's no column named band"

expect_exit 2 "$PROGRAM" missing table.csv
expect_text err 'no such file or folder'

# A report that can't be written mustn't pass for a whole one.
expect_exit 3 sh -c '"$PROGRAM" instruments.csv table.csv >&-'
expect_text err 'the report is incomplete'
if [ -c /dev/full ]; then
  expect_exit 3 sh -c '"$PROGRAM" instruments.csv table.csv > /dev/full'
  expect_text err 'the disk is full'
fi

# This review gets both warnings. They come only with a whole report, and can't change it.
printf '%s\n' instrument,price,old_band,old_tick A,100,1,0.1 > listings.csv
printf '%s\n' date 2026-10-01 > days.csv
printf '%s\n' date,instrument,trades 2026-10-01,A,0 2026-10-02,A,5 > export.csv
warned='"$PROGRAM" listings.csv table.csv --calendar days.csv --trades export.csv'
expect_exit 0 sh -c "$warned"
expect_text err 'no instrument had a trade on 2026-10-01'
expect_text err '1 row with trades'
mv out expected
expect_exit 0 sh -c "$warned 2>&-"
diff expected out
if [ -c /dev/full ]; then
  expect_exit 0 sh -c "$warned 2> /dev/full"
  diff expected out
fi

expect_exit 3 sh -c "$warned >&-"
if grep warning err; then exit 1; fi

expect_exit 0 "$PROGRAM" --help
expect_text out usage
expect_text out '--calendar DAYS --trades EXPORT [--trades EXPORT]...'
expect_text out "can't be detected"
expect_text out 'former_name and renamed_on'
