#!/bin/sh
# Checks that a late answer is a timeout even if the program wasn't watching when the time ran out.
set -e

echo app > upload

expect_late() {
  [ $code = 3 ] || { echo "expected human review, but got $code: $(head -n 3 out)"; exit 1; }
  grep -Eq "^  late +unknown  timed out after $1\$" out
}

for answer in 0 3; do
  echo "A checker exits with $answer after its limit, while the program is paused."
  rm -f started
  cat > policy <<END
checker late within 1s fails with 3 runs sh -c 'touch started; sleep 1.5; exit $answer'
accept if late
END
  "$PROGRAM" policy upload > out &
  program=$!
  timeout 30 sh -c 'until [ -e started ]; do sleep 0.05; done'
  kill -STOP $program
  sleep 2
  kill -CONT $program
  code=0
  wait $program || code=$?
  expect_late 1s
done

echo "A busy program neither passes a late checker, nor times out the punctual ones."
{
  echo "checker late within 2s fails with 3 runs sleep 2.3"
  seq -f 'checker c%g within 2s fails with 3 runs true' 600
  echo "accept if all of (late, $(seq -s , -f 'c%g' 600))"
} > policy
code=0
"$PROGRAM" policy upload > out || code=$?
expect_late 2s
[ "$(grep -c ' pass$' out)" = 600 ]

# A server that the checker has handed its streams to isn't among the processes that end with it.
echo "A checker that answers in time isn't timed out because something else still has its output."
cat > policy <<'END'
checker a within 5s fails with 3 runs sh -c 'echo $$ > pid.new; mv pid.new pid; until [ -e held ]; do sleep 0.05; done; echo malware; exit 3'
accept if a
END
"$PROGRAM" policy upload > out &
program=$!
timeout 30 sh -c 'until [ -e pid ]; do sleep 0.05; done'
exec 3> "/proc/$(cat pid)/fd/1"
touch held
code=0
wait $program || code=$?
exec 3>&-
[ $code = 1 ] || { echo "expected a rejection, but got $code: $(cat out)"; exit 1; }
grep -q 'a  fail     malware' out
