#!/bin/sh
# Checks that a checker isn't kept waiting while the program is busy with a great many others.
set -e

head -c 50000000 /dev/zero > upload
crowd=$(seq -s , -f 'c%g' 1000)
reader='checker reader within 5s fails with 3 runs wc -c'
others=$(seq -f 'checker c%g within 1m fails with 3 runs true' 1000)

expect_reader_passes() {
  printf '%s\n%s\naccept if %s\n' "$@" > policy
  "$PROGRAM" policy upload > out || { grep -v ' pass$' out; exit 1; }
  grep -q 'reader  pass     50000000$' out
}

echo "A checker gets the upload in good time, whether it's the first or the last."
expect_reader_passes "$reader" "$others" "all of (reader, $crowd)"
expect_reader_passes "$others" "$reader" "all of (reader, $crowd)"

echo "So it does when checkers are mentioned twice."
expect_reader_passes "$reader" "$others" "all of (reader, $crowd, any of (reader, c1000))"

echo "So it does when it waits for a file."
waiter="checker reader within 5s fails with 3 waits 5s for a file runs sh -c 'wc -c < \$0' {upload}"
expect_reader_passes "$waiter" "$others" "all of (reader, $crowd)"

echo "A verdict on the beginning of the upload saves starting the rest."
{
  echo "checker first within 1m fails with 3 runs sh -c 'head -c 1; exit 3'"
  seq -f "checker c%g within 1m fails with 3 runs sh -c 'echo >> started; exec sleep 60'" 1000
  echo "accept if all of (first, $crowd)"
} > policy
: > started
code=0
"$PROGRAM" policy upload > out || code=$?
[ $code = 1 ]
[ "$(wc -l < started)" -lt 900 ] || { echo "$(wc -l < started) were started"; exit 1; }
