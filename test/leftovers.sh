#!/bin/sh
# Checks that nothing outlives the program, even if its checker killed the process that watched it.
set -e

echo app > upload

# Fails if a process that's listed in the file pids is still running.
expect_all_gone() {
  left=
  for pid in $(cat pids); do
    if grep -qs '^State:.[^Z]' "/proc/$pid/status"; then left="$left $pid"; fi
  done
  [ -z "$left" ] || { echo "still running:$left"; kill -KILL $left; exit 1; }
}

echo "A checker that kills its parent is unknown, and what it started is gone."
cat > leaves.sh <<'END'
setsid sleep 60 &
echo $! > pids
sleep 60 &
echo $! >> pids
sleep 0.2
kill -KILL $PPID
exec sleep 60
END
cat > policy <<'END'
checker a within 1m fails with 3 runs sh leaves.sh
accept if a
END
code=0
timeout 30 "$PROGRAM" policy upload > out || code=$?
expect_all_gone
[ $code = 3 ]
diff out - <<'END'
human review
settled by:
  a  unknown  killed by signal 9
END

echo "Another checker's daemon is undisturbed, and so is a child that the program began with."
cat > keeps.sh <<'END'
(setsid sh -c 'until [ -e asked ]; do sleep 0.05; done; touch answered' &)
until [ -e watcher ] && ! grep -qs '^State:.[^Z]' "/proc/$(cat watcher)/status"; do sleep 0.05; done
sleep 0.2
touch asked
until [ -e answered ]; do sleep 0.05; done
END
cat > policy <<'END'
checker a within 30s fails with 3 runs sh -c 'echo $PPID > new; mv new watcher; exec sh leaves.sh'
checker b within 30s fails with 3 runs sh keeps.sh
accept if any of (a, b)
END
mkfifo report
sh -c 'cat < report > copy.new && mv copy.new copy & exec "$PROGRAM" policy upload > report'
expect_all_gone
timeout 30 sh -c 'until [ -e copy ]; do sleep 0.05; done'
diff copy - <<'END'
accept
settled by:
  b  pass
also answered:
  a  unknown  killed by signal 9
END

# All that this checker starts shares its lock, so the lock is free just when they're all gone.
cat > litter.sh <<'END'
exec 9> lock
flock 9
hop() { [ $1 = 0 ] || hop $(($1 - 1)) & }
nest() { if [ $1 = 0 ]; then touch nested; sleep 60; else nest $(($1 - 1)) & wait; fi; }
sleep 60 &
(setsid sleep 60 &)
setsid env -i sh -c 'trap "" TERM INT HUP; sleep 60' &
setsid timeout 60 sh -c 'kill -STOP $$' &
setsid timeout 60 sh -c 'while :; do mkdir -p "$TMPDIR/again"; sleep 1 & sleep 0.01; done' &
nest 50 &
until [ -e nested ]; do sleep 0.01; done
hop 900
kill -$1 $PPID
exec sleep 60
END

mkdir scratch
mkfifo pipe
export TMPDIR=scratch

# Usage: start_review SIGNAL CONDITION. The checker b exits with the code that's in the upload.
start_review() {
  rm -f nested
  cat > policy <<END
checker a within 1m fails with 3 runs sh -c 'exec sh litter.sh $1 < /dev/null 2> /dev/null'
checker b within 1m fails with 3 runs sh -c 'exit \$(cat)'
accept if $2 of (a, b)
END
  env --default-signal=INT,HUP "$PROGRAM" --size 1 policy < pipe > out 2> err &
  program=$!
  exec 3> pipe
  # A checker dies with its parent, so it can't say when it has sent the signal.
  timeout 30 sh -c 'until [ -e nested ]; do sleep 0.01; done'
  sleep 0.1
}

expect_clean_exit() {
  began=$(date +%s)
  code=0
  wait $program || code=$?
  flock -n lock true || { echo "something is still running"; exit 1; }
  [ $code = $1 ] || { echo "expected exit code $1, but got $code: $(cat out err)"; exit 1; }
  [ $(($(date +%s) - began)) -lt 20 ] || { echo "it waited for the leftovers"; exit 1; }
  [ -z "$(ls -A scratch)" ]
}

# Usage: end_by_upload SIGNAL CONDITION UPLOAD EXIT_CODE
end_by_upload() {
  start_review $1 $2
  printf %s "$3" >&3
  exec 3>&-
  expect_clean_exit $4
}

for to_parent in KILL STOP TERM 0; do
  echo "Nothing is left however the program ends, after a checker's kill -$to_parent \$PPID."
  end_by_upload $to_parent any 0 0
  end_by_upload $to_parent all 3 1
  end_by_upload $to_parent all 'too long' 2
  for signal in 1 2 15; do
    start_review $to_parent any
    kill -$signal $program
    expect_clean_exit $((128 + signal))
    exec 3>&-
  done
done
