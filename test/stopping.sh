#!/bin/sh
# Checks that however a try ends, and however its processes are arranged, none of them takes part of
# the upload for the whole. Each checker here has a writer that copies the upload, and a scanner that
# records the end of what it's given.
set -e
ulimit -c 0

cat > scan.sh <<'END'
trap '' HUP
: > "ready/$1"
while read -r line; do :; done
: > "ended/$1"
END

count=0
add_checker() {
  count=$((count + 1))
  echo "$1" > c$count.sh
}

# A process may be in the checker's group, in another, or in another session.
for writer in cat 'timeout 60 cat' 'setsid cat'; do
  for scanner in 'sh scan.sh $1' 'timeout 60 sh scan.sh $1' 'setsid sh scan.sh $1'; do
    add_checker "$writer | $scanner"

    # The scanner is a daemon, and is older than the writer or younger.
    add_checker "mkfifo \$TMPDIR/p; ($scanner < \$TMPDIR/p &); $writer > \$TMPDIR/p; sleep 60"
    add_checker "mkfifo \$TMPDIR/p; exec 4<&0; ($writer <&4 > \$TMPDIR/p &); $scanner < \$TMPDIR/p"

    # Linux wakes a stopped group once none of it has a parent in the rest of its session.
    add_checker "setsid sh -c '$writer | timeout 60 sh -c \"exec 4<&0; ($scanner <&4 &); sleep 60\" sh \$1' sh \$1"
  done

  # These wait for the writer to exit. A shell with job control also goes on if it's only stopped.
  for shell in 'setsid sh' 'timeout 60 sh' 'setsid bash -m'; do
    add_checker "$shell -c ': > ready/\$1; $writer > \$TMPDIR/saved; : > ended/\$1' sh \$1"
  done
done

add_checker 'sh scan.sh $1'

# This writer dies if nobody has the checker's output open.
add_checker 'exec 4>&1 6<&0; { cat <&6 > /dev/null & while kill -0 $! 2> /dev/null; do echo . >&4; sleep 0.1; done; } | sh scan.sh $1'

# Usage: try.sh NAME COMMAND. It runs the command once the gate is open.
cat > try.sh <<'END'
exec 3<&0
sh "$1.sh" "$1" <&3 &
flock -s gate true
eval "$2"
END

await() {
  timeout 60 sh -c "until $1; do sleep 0.05; done" && return
  echo "waited in vain for $1: $(cat err)"
  kill $program
  exit 1
}

# Usage: start_review COMMAND [CLAUSES]. It's decided by `last`, or else by `quits`, and `spare`
# makes the others unneeded. Each of those three answers when it finds a file of its name.
start_review() {
  rm -rf ready ended pipe spare last quits
  mkdir ready ended
  mkfifo pipe
  {
    for name in $(seq -f 'c%g' $count); do
      echo "checker $name ${2:-within 1m fails with 3} runs sh try.sh $name '$1'"
    done
    for name in spare last quits; do
      echo "checker $name within 2m fails with 3 runs sh -c 'until [ -e $name ]; do sleep 0.05; done'"
    done
    echo "accept if any of (quits, all of (last, any of (spare, all of ($(seq -s , -f 'c%g' $count)))))"
  } > policy
  exec 5> gate
  flock 5
  env --default-signal "$PROGRAM" --size 10 policy < pipe > out 2> err 5>&- &
  program=$!
  exec 3> pipe
  echo head >&3
  await "[ \$(ls ready | wc -l) = $count ]"
  exec 5>&-
}

expect_no_end_seen() {
  code=0
  wait $program || code=$?
  exec 3>&-
  for name in $(ls ended); do echo "this saw its input end: $(cat $name.sh)"; done
  [ -z "$(ls ended)" ]
  [ $code = $1 ] || { echo "expected exit code $1, but got $code: $(cat out err)"; exit 1; }
}

# Gives whatever was stopped time to act, and then ends the review.
finish_review() {
  sleep ${1:-0.5}
  touch quits
  expect_no_end_seen 0
}

echo "Every scanner sees the end of a whole upload."
start_review 'sleep 60'
echo tail >&3
exec 3>&-
await "[ \$(ls ended | wc -l) = $count ]"
touch quits
wait $program

for command in 'exit 0' 'exit 3' 'kill -SEGV $$' 'kill -TTOU $$' 'kill -KILL $PPID' 'kill -STOP $PPID; exit 1'; do
  echo "None sees one after its checker's $command."
  start_review "$command"
  finish_review
done

echo "Nor when a checker is tried again."
start_review 'test -e $TMPDIR/tried && sleep 60; touch $TMPDIR/tried; exit 1' 'within 1m fails with 3 tries 2'
await "[ \$(grep -c 'trying again' err) = $count ]"
finish_review

echo "Nor when it times out."
start_review 'sleep 60' 'within 3s fails with 3'
finish_review 3.5

echo "Nor when it's dismissed."
start_review 'sleep 60'
touch spare
finish_review

echo "Nor when the review is decided."
start_review 'sleep 60'
finish_review 0

echo "Nor when there's no decision."
start_review 'sleep 60'
exec 3>&-
expect_no_end_seen 2

# SIGKILL can't be caught, and nor can the signals that stand for a fault in the program.
for signal in 1 2 3 10 12 14 15 24 26 27 29 30 34 64; do
  echo "Nor when the program is sent signal $signal."
  start_review 'sleep 60'
  kill -$signal $program
  expect_no_end_seen $((128 + signal))
done
