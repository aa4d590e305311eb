#!/bin/sh
# Checks that a checker isn't kept waiting while the program is busy with a great many others.
set -e

head -c 10000000 /dev/zero > upload
crowd=$(seq -s , -f 'c%g' 1000)

echo "A checker gets the upload in good time."
{
  echo "checker reader within 3s fails with 3 runs wc -c"
  seq -f 'checker c%g within 1m fails with 3 runs true' 1000
  echo "accept if all of (reader, $crowd)"
} > policy
"$PROGRAM" policy upload > out || { grep -v ' pass$' out; exit 1; }
grep -q 'reader  pass     10000000$' out
