#!/bin/sh
# Checks that the review goes on while a gigabyte is copied for a checker.
set -e

mkdir scratch
export TMPDIR=scratch
seq 1000000 > upload
truncate -s 1G upload
seq 1000000 | tail -c 1000 >> upload

# This waits until the first checker's file has been begun.
cat > watch.sh <<'END'
until [ -e scratch/*/file-0/upload ]; do sleep 0.01; done
END

echo "Another checker starts, gets input and answers, and a third times out, during the copy."
cat > policy <<'END'
checker file   within 5m   fails with 3 waits 5m for a file runs sh -c 'touch started; cmp upload $0 && cat /proc/$(cat pid)/status > status' {upload}
checker watch  within 5m   fails with 3 runs sh watch.sh
checker reader within 5m   fails with 3 after (watch) runs sh -c 'head -c 1000000 | wc -c'
checker hangs  within 10ms fails with 3 after (reader) runs sleep 60
checker last   within 5m   fails with 3 after (hangs) runs test ! -e started
accept if all of (file, watch, reader, any of (hangs, last))
END
sh -c 'echo $$ > pid; exec "$PROGRAM" policy upload' > out || { cat out; exit 1; }
grep -q 'reader  pass     1000000$' out
grep -q 'hangs  unknown  timed out after 10ms$' out
[ "$(awk '/VmHWM/ { print $2 }' status)" -lt 50000 ]
[ -z "$(ls -A scratch)" ]
rm started

echo "A checker that's dismissed during the copy never starts, and its file is given up."
cat > policy <<'END'
checker file  within 5m fails with 3 waits 5m for a file runs touch started {upload}
checker watch within 5m fails with 3 runs sh watch.sh
checker next  within 5m fails with 3 waits 5m for a file runs sh -c 'cmp upload $0 && ! cmp -s upload scratch/*/file-0/upload' {upload}
accept if all of (any of (file, watch), next)
END
"$PROGRAM" policy upload > out || { cat out; exit 1; }
[ ! -e started ]
[ -z "$(ls -A scratch)" ]

echo "A signal during the copy leaves nothing behind."
cat > policy <<'END'
checker file within 5m fails with 3 waits 5m for a file runs sh -c 'sleep 60' {upload}
accept if file
END
"$PROGRAM" policy upload > out 2> err &
program=$!
timeout 60 sh watch.sh
kill $program
code=0
wait $program || code=$?
[ $code = 143 ]
[ ! -s out ]
[ -z "$(ls -A scratch)" ]
