#!/bin/sh
# Checks that the program's own messages hold nothing up when standard error is full.
set -e

echo app > upload
cat > crash-once.sh <<'END'
test -e "$TMPDIR/tried" && exit 0
touch "$TMPDIR/tried"
exit 1
END

echo "A message arrives after all that a checker wrote."
cat > policy <<'END'
checker a within 1m fails with 3 tries 2 runs sh -c 'seq 100000 >&2; sh crash-once.sh'
accept if a
END
"$PROGRAM" policy upload 2>&1 > out | cat > err
printf 'accept\nsettled by:\n  a  pass\n' | diff out -
grep -q 'enough: a: exited with code 1; trying again$' err

echo "Nobody reads standard error for a while."
cat > policy <<'END'
checker noisy within 1m fails with 3 runs sh -c 'yes >&2'
checker flaky within 1m fails with 3 tries 2 runs sh -c 'sleep 0.2; sh crash-once.sh && sleep 60'
checker quick within 3s fails with 3 runs sleep 0.5
accept if any of (all of (noisy, flaky), quick)
END
"$PROGRAM" policy upload 2>&1 > out | { sleep 5; cp out early; cat > /dev/null; }
diff early - <<'END'
accept
settled by:
  quick  pass
not needed:
  noisy
  flaky
END

# Makes a pipe that has no room, and keeps it open as descriptor 4.
fill_pipe() {
  rm -f pipe
  mkfifo pipe
  exec 4<> pipe
  yes '' | dd of=pipe oflag=nonblock iflag=fullblock bs=4096 2> /dev/null || true
}

# Usage: expect_exit CODE ARGUMENTS. Standard error is never read.
expect_exit() {
  expected=$1
  shift
  code=0
  (exec timeout -s KILL 20 "$PROGRAM" "$@" > out 2> pipe 4>&-) || code=$?
  [ $code = $expected ] || { echo "$*: expected exit code $expected, but got $code"; exit 1; }
}

write_policy() { printf 'checker a within 1m fails with 3 tries 2 runs %s\naccept if a\n' "$1" > policy; }

echo "Whatever there is to say, the program ends though it's never read."
fill_pipe
write_policy 'sh crash-once.sh'
expect_exit 0 policy upload
[ "$(head -n 1 out)" = accept ]
expect_exit 2 missing upload
expect_exit 2 upload upload
expect_exit 2 policy missing
expect_exit 2 policy upload more
write_policy 'wc -c'
expect_exit 2 --size 100 policy upload
(export TMPDIR=missing; expect_exit 2 policy upload)
write_policy "sh -c 'kill \$(cut -d \" \" -f 4 /proc/\$PPID/stat); sleep 60'"
expect_exit 143 policy upload

# Each of these exits with 11, then 12, and so on.
echo 'echo >> $TMPDIR/tries; exit $((10 + $(wc -l < $TMPDIR/tries)))' > count.sh
names=$(seq -f 'checker-with-a-long-name-%g' 120)
{
  for name in $names; do echo "checker $name within 1m fails with 3 tries 10 runs sh count.sh"; done
  echo "checker last within 1m fails with 3 after ($(echo $names | tr ' ' ,)) runs sh -c 'touch tried; sleep 2'"
  echo "accept if any of (last, $(echo $names | tr ' ' ,))"
} > policy

expect_all_in_order() {
  [ "$(grep -c . err)" = 1080 ]
  for name in $names; do
    seq -f "enough: $name: exited with code %g; trying again" 11 19 > expected
    grep -F " $name:" err | diff expected -
  done
}

echo "More messages than a pipe can hold arrive, whole and in order, once it's read."
fill_pipe
"$PROGRAM" policy upload > out 2> pipe 4>&- &
exec 5< pipe 4>&-
timeout 60 sh -c 'until [ -e tried ]; do sleep 0.05; done'
cat <&5 > err
wait $!
expect_all_in_order

echo "In a file, they take their places among the checkers' own, and before the report."
write_policy "sh -c 'echo own >&2; sh crash-once.sh'"
"$PROGRAM" policy upload > both 2>&1
diff both - <<'END'
own
enough: a: exited with code 1; trying again
own
accept
settled by:
  a  pass
END

echo "If they can't be written at all, the decision stands."
write_policy 'sh crash-once.sh'
"$PROGRAM" policy upload > out 2>&-
"$PROGRAM" policy upload > out 2> /dev/full
exec 4<> pipe 6> pipe 4>&- 5<&-
"$PROGRAM" policy upload > out 2>&6
