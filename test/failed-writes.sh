#!/bin/sh
# Checks what happens when the system fails a write to a checker's input.
set -e

echo "A checker that closes its own input is no failure."
cat > policy <<'END'
checker a within 1m fails with 3 runs sh -c 'exec <&-; sleep 0.5'
checker b within 1m fails with 3 runs sh -c 'head -c 3000000 | wc -c'
accept if all of (a, b)
END
"$PROGRAM" policy /dev/zero > out
diff out - <<'END'
accept
settled by:
  a  pass
  b  pass     3000000
END

strace -o /dev/null true || { echo "strace can't be run here" > "$SKIP_FILE"; exit 0; }

# On a busy machine, the runtime also makes a few writes of its own, to wake its threads.
has_hit_wake_up() { grep INJECTED trace | grep -qF '"\1\0\0\0\0\0\0\0"'; }

# Usage: review_with_failure ERROR NUMBER. The write of that number fails with that error, or else
# the next that's to a checker.
review_with_failure() {
  rm -f *.saved *.ended
  code=0
  strace -o trace -e trace=write -e inject=write:error=$1:when=$2 "$PROGRAM" policy app > out 2> err || code=$?
  if has_hit_wake_up; then review_with_failure $1 $(($2 + 1)); fi
}

expect_no_decision() {
  [ $code = 2 ] && [ ! -s out ] || { echo "got exit code $code: $(cat out err)"; exit 1; }
  grep -qx "enough: can't deliver the upload to $1: a write to its input failed" err
}

echo "A banned app isn't accepted because its last line never came."
{ seq 200000; echo casino; } > app
cat > policy <<'END'
checker a within 1m fails with 3 runs sh -c 'if grep -q casino; then exit 3; fi'
accept if a
END
review_with_failure ENOMEM 5
expect_no_decision a

echo "Whichever write fails, and however, nobody sees the input end or is given any more."
cat > policy <<'END'
checker a within 1m fails with 3 tries 2 runs sh -c 'cat > a.saved; touch a.ended'
checker b within 1m fails with 3 tries 2 runs sh -c 'cat | setsid sh -c "cat > b.saved; touch b.ended"'
accept if all of (a, b)
END
for error in ENOMEM EIO ENOSPC EBADF EPIPE; do
  for number in 1 2 3 4 7 12 19; do
    review_with_failure $error $number
    expect_no_decision '[ab]'
    for name in a b; do
      [ ! -e $name.ended ]
      [ ! -e $name.saved ] || cmp -n "$(wc -c < $name.saved)" $name.saved app
    done
  done
done

await() { timeout 60 sh -c "until $1; do sleep 0.05; done"; }

echo 'readlink /proc/$$/fd/0 > input; flock -s may-read head -c 60000; touch has-read; sleep 60' > read.sh
echo 'echo $PPID > $1.parent; flock -s may-answer true; exit $2' > answer.sh

# Usage: start_review CONDITION B C. Checker a won't read until `let_read`, and never answers. The
# others won't answer until `let_answer`, and then exit with the codes B and C.
start_review() {
  rm -f input has-read *.parent trace attaching
  cat > policy <<END
checker b within 1m fails with 3 runs sh answer.sh b $2
checker a within 1m fails with 3 runs sh read.sh
checker c within 1m fails with 3 runs sh answer.sh c $3
accept if $1
END
  exec 5> may-read 6> may-answer
  flock 5
  flock 6
  "$PROGRAM" policy app > out 2> err &
  program=$!
  await '[ -s input ] && [ -s b.parent ] && [ -s c.parent ]'
}

let_read() { flock -u 5; }

let_answer() {
  flock -u 6
  for parent in $(cat *.parent); do await "grep -q '^State:.Z' /proc/$parent/status"; done
}

# Has every write to a's input fail from now on. An argument is added to strace's `inject`.
fail_writes() {
  strace -f -o trace -P "$(cat input)" -e inject=write:error=ENOMEM$1 -p $program 2> attaching &
  await '[ -s attaching ]'
  if ! grep -q attached attaching; then
    kill -KILL $program
    echo "strace can't attach to a process here" > "$SKIP_FILE"
    exit 0
  fi
}

resume_and_expect() {
  kill -CONT $program
  code=0
  wait $program || code=$?
  wait
  [ $code = $1 ] || { echo "got exit code $code, not $1: $(cat out err)"; exit 1; }
}

echo "A decision stands if it's settled by the time that a write fails."
# While the program is paused, a makes room in its pipe, and b answers. It may notice either first.
start_review 'all of (a, b, c)' 3 0
sleep 1
kill -STOP $program
await "grep -q '^State:.T' /proc/$program/status"
let_read
let_answer
await '[ -e has-read ]'
fail_writes
resume_and_expect 1

# Usage: expect_after_failure CODE CONDITION B C. The program is paused as it makes the write.
expect_after_failure() {
  start_review "$2" $3 $4
  fail_writes :signal=STOP
  let_read
  await "grep -q 'stopped by SIGSTOP' trace"
  let_answer
  resume_and_expect $1
  grep -q INJECTED trace
}

echo "That's so even if the program hears of the failure before it hears of the answer."
expect_after_failure 1 'all of (a, b, c)' 3 0

echo "Whatever the others have answered, there's a decision just if a's answer couldn't change it."
for b in 0 3 9; do
  for c in 0 3 9; do
    case $b$c in 00) expected=0 ;; 33) expected=1 ;; 99) expected=3 ;; *) expected=2 ;; esac
    expect_after_failure $expected 'at least 2 of (a, b, c)' $b $c
    [ $expected != 2 ] || expect_no_decision a
  done
done
