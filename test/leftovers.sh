#!/bin/sh
# Checks that nothing outlives the program, even if its checker killed the process that watched it.
set -e

echo app > upload

# Fails if a process that's listed in the file pids is still running.
expect_all_gone() {
  left=
  for pid in $(cat pids); do
    if grep -qs '^State:.[^Z]' "/proc/$pid/status"; then left="$left $pid"; fi
  done
  [ -z "$left" ] || { echo "still running:$left"; kill -KILL $left; exit 1; }
}

echo "A checker that kills its parent is unknown, and what it started is gone."
cat > leaves.sh <<'END'
setsid sleep 60 &
echo $! > pids
sleep 60 &
echo $! >> pids
sleep 0.2
kill -KILL $PPID
exec sleep 60
END
cat > policy <<'END'
checker a within 1m fails with 3 runs sh leaves.sh
accept if a
END
code=0
timeout 30 "$PROGRAM" policy upload > out || code=$?
expect_all_gone
[ $code = 3 ]
diff out - <<'END'
human review
settled by:
  a  unknown  killed by signal 9
END
