#!/bin/sh
# Checks what happens when the system fails a write to a checker's input.
set -e

echo "A checker that closes its own input is no failure."
cat > policy <<'END'
checker a within 1m fails with 3 runs sh -c 'exec <&-; sleep 0.5'
checker b within 1m fails with 3 runs sh -c 'head -c 3000000 | wc -c'
accept if all of (a, b)
END
"$PROGRAM" policy /dev/zero > out
diff out - <<'END'
accept
settled by:
  a  pass
  b  pass     3000000
END

strace -o /dev/null true || { echo "strace can't be run here" > "$SKIP_FILE"; exit 0; }

# On a busy machine, the runtime also makes a few writes of its own, to wake its threads.
has_hit_wake_up() { grep INJECTED trace | grep -qF '"\1\0\0\0\0\0\0\0"'; }

# Usage: review_with_failure ERROR NUMBER. The write of that number fails with that error, or else
# the next that's to a checker.
review_with_failure() {
  rm -f *.saved *.ended
  code=0
  strace -o trace -e trace=write -e inject=write:error=$1:when=$2 "$PROGRAM" policy app > out 2> err || code=$?
  if has_hit_wake_up; then review_with_failure $1 $(($2 + 1)); fi
}

expect_no_decision() {
  [ $code = 2 ] && [ ! -s out ] || { echo "got exit code $code: $(cat out err)"; exit 1; }
  grep -qx "enough: can't deliver the upload to $1: a write to its input failed" err
}

echo "A banned app isn't accepted because its last line never came."
{ seq 200000; echo casino; } > app
cat > policy <<'END'
checker a within 1m fails with 3 runs sh -c 'if grep -q casino; then exit 3; fi'
accept if a
END
review_with_failure ENOMEM 5
expect_no_decision a

echo "Whichever write fails, and however, nobody sees the input end or is given any more."
cat > policy <<'END'
checker a within 1m fails with 3 tries 2 runs sh -c 'cat > a.saved; touch a.ended'
checker b within 1m fails with 3 tries 2 runs sh -c 'cat | setsid sh -c "cat > b.saved; touch b.ended"'
accept if all of (a, b)
END
for error in ENOMEM EIO ENOSPC EBADF EPIPE; do
  for number in 1 2 3 4 7 12 19; do
    review_with_failure $error $number
    expect_no_decision '[ab]'
    for name in a b; do
      [ ! -e $name.ended ]
      [ ! -e $name.saved ] || cmp -n "$(wc -c < $name.saved)" $name.saved app
    done
  done
done

echo "A decision stands if it's settled by the time that a write fails."
cat > policy <<'END'
checker a within 1m fails with 3 runs sh -c 'readlink /proc/$$/fd/0 > input; flock -s gate head -c 60000; touch has-read; sleep 60'
checker b within 1m fails with 3 runs sh -c 'echo $PPID > parent; flock -s gate true; exit 3'
accept if all of (a, b)
END

await() { timeout 60 sh -c "until $1; do sleep 0.05; done"; }

# While the program is paused, a makes room in its pipe, and b answers. Writes to that pipe then fail.
exec 5> gate
flock 5
"$PROGRAM" policy app > out 2> err 5>&- &
program=$!
await '[ -s parent ]'
sleep 1
kill -STOP $program
exec 5>&-
await "[ -e has-read ] && grep -q '^State:.Z' /proc/$(cat parent)/status"
strace -o trace -P "$(cat input)" -e inject=write:error=ENOMEM -p $program 2> attaching &
await '[ -s attaching ]'
kill -CONT $program
code=0
wait $program || code=$?
[ $code = 1 ] || { echo "got exit code $code: $(cat out err)"; exit 1; }
wait $! || { echo "strace can't attach to a process here" > "$SKIP_FILE"; exit 0; }
grep -q INJECTED trace
