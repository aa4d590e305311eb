#!/bin/sh
# Checks what real checkers receive through real pipes.
set -e

head -c 20000000 /dev/urandom > upload

echo "Checkers that close their input, quit, stall or chatter don't change what the others get."
cat > policy <<'END'
checker closes  within 2m fails with 3 runs sh -c 'exec <&-; until [ -e slow.done ]; do sleep 0.1; done'
checker quits   within 2m fails with 3 runs head -c 1
checker chatter within 2m fails with 3 runs sh -c 'yes & until [ -e slow.done ]; do sleep 0.1; done'
checker echoes  within 2m fails with 3 runs tee echoes.got
checker fast    within 2m fails with 3 runs sh -c 'cat > fast.got && touch fast.done'
# This reads nothing until fast has had everything.
checker slow    within 2m fails with 3 runs sh -c 'until [ -e fast.done ]; do sleep 0.1; done; cat > slow.got && touch slow.done'
accept if all of (closes, quits, chatter, echoes, fast, slow)
END

check_copies() {
  for name in echoes fast slow; do cmp upload $name.got; done
  rm ./*.got ./*.done
}

"$PROGRAM" policy upload > out
check_copies
cat upload | "$PROGRAM" policy > out
check_copies
mkfifo pipe
cat upload > pipe &
"$PROGRAM" policy pipe > out
check_copies

echo "An empty upload ends at once."
: > upload
"$PROGRAM" policy upload > out
check_copies

echo "A checker that's stopped or timed out never sees its input end."
cat > policy <<'END'
checker stopped within 2m fails with 3 runs sh -c 'trap "" TERM; cat; touch saw-end'
checker quick   within 2m fails with 3 runs sh -c 'head -c 1; sleep 0.3'
checker late    within 1s fails with 3 runs sh -c 'trap "exit 0" TERM; cat; touch saw-end'
accept if all of (any of (stopped, quick), late)
END
exec 3<> pipe
echo "the beginning" >&3
code=0
"$PROGRAM" policy pipe > out 3>&- || code=$?
[ $code = 3 ]
grep -q 'late   unknown  timed out after 1s' out
[ ! -e saw-end ]

echo "Nor does one whose upload can't be read."
code=0
"$PROGRAM" policy . > out 2> err || code=$?
[ $code = 2 ]
[ ! -s out ]
[ ! -e saw-end ]

echo "A checker that's a gigabyte behind costs little memory."
cat > policy <<'END'
checker fast within 5m fails with 3 runs sh -c 'wc -c && touch fast.done'
checker slow within 5m fails with 3 runs sh -c 'until [ -e fast.done ]; do sleep 0.1; done; wc -c; cat /proc/$(cat pid)/status > status'
accept if all of (fast, slow)
END
head -c 1073741824 /dev/zero | sh -c 'echo $$ > pid; exec "$PROGRAM" policy' > out
[ "$(grep -c 'pass     1073741824$' out)" = 2 ]
[ "$(awk '/VmHWM/ { print $2 }' status)" -lt 50000 ]
