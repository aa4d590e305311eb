#!/bin/sh
# Checks how real checkers end, and that they leave nothing behind.
set -e

mkdir rules scratch
export TMPDIR=scratch
echo app > upload

# It makes a temporary file, ignores SIGTERM, starts a daemon, and never answers.
cat > rules/stubborn.sh <<'END'
#!/bin/sh
set -e
trap '' TERM
touch "$TMPDIR/unpacked"
setsid sh -c 'echo $$ > daemon.new; mv daemon.new daemon.pid; exec sleep 300' &
exec sleep 300
END

# It waits for its argument's test to hold.
cat > rules/await.sh <<'END'
#!/bin/sh
for _ in $(seq 600); do
  if sh -c "$1" 2> /dev/null; then exit 0; fi
  sleep 0.05
done
exit 1
END
chmod +x rules/*.sh

expect_daemon_gone() {
  pid=$(cat rules/daemon.pid)
  if kill -0 "$pid" 2> /dev/null; then echo "the daemon is still running"; exit 1; fi
  rm rules/daemon.pid
}

echo "A dismissed checker and its daemon are killed while the review goes on."
cat > rules/policy <<'END'
checker stubborn within 2m fails with 3 runs ./stubborn.sh
checker quick    within 2m fails with 3 runs ./await.sh 'test -e daemon.pid'
checker witness  within 2m fails with 3 runs ./await.sh 'test -e daemon.pid && ! kill -0 $(cat daemon.pid)'
accept if all of (any of (stubborn, quick), witness)
END
"$PROGRAM" rules/policy upload > out
expect_daemon_gone
[ -z "$(ls -A scratch)" ]

echo "A signal ends the program by that signal, with no decision and nothing left behind."
cat > rules/policy <<'END'
checker stubborn within 2m fails with 3 runs ./stubborn.sh
accept if stubborn
END
ulimit -c 0
for signal in 15 1 3 10 64 9; do
  # Under nohup, the program would rightly go on ignoring SIGHUP.
  env --default-signal "$PROGRAM" rules/policy upload > out 2> err &
  program=$!
  rules/await.sh 'test -e rules/daemon.pid'
  kill -$signal $program
  code=0
  wait $program || code=$?
  [ $code = $((128 + signal)) ]
  [ ! -s out ]
  if [ $signal = 9 ]; then
    # The checkers go a moment later, and their files stay.
    rules/await.sh '! kill -0 $(cat rules/daemon.pid)'
  else
    [ -z "$(ls -A scratch)" ]
  fi
  expect_daemon_gone
done

echo "A signal that wouldn't have ended the program doesn't end the review."
cat > rules/policy <<'END'
checker slow within 2m fails with 3 runs sh -c 'touch started; ./await.sh "test -e sent"'
accept if slow
END
env --ignore-signal=USR1,QUIT "$PROGRAM" rules/policy upload > out &
program=$!
rules/await.sh 'test -e rules/started'
for signal in USR1 QUIT WINCH CONT URG CHLD; do kill -$signal $program; done
sleep 0.2
touch rules/sent
wait $program

echo "Every way of not answering is unknown."
cat > rules/policy <<'END'
checker crashes within 2m fails with 11 runs sh -c 'ulimit -c 0; kill -SEGV $$'
checker throws  within 2m fails with 3  runs false
checker missing within 2m fails with 3  runs ./missing
checker hangs   within 1s fails with 3  runs sh -c 'trap "exit 0" TERM; sleep 300 & wait'
checker frozen  within 1s fails with 3  runs sh -c 'kill -STOP $$'
accept if any of (crashes, throws, missing, hangs, frozen)
END
code=0
"$PROGRAM" rules/policy upload > out || code=$?
[ $code = 3 ]
grep -q 'settled by' out
sed -n 's/^  //p' out | sort > found
diff found - <<'END'
crashes  unknown  killed by signal 11
frozen   unknown  timed out after 1s
hangs    unknown  timed out after 1s
missing  unknown  couldn't start: no such file or folder
throws   unknown  exited with code 1
END

echo "A hundred checkers run at once."
names=$(seq -f 'c%g' 100)
for name in $names; do echo "checker $name within 2m fails with 3 runs wc -c"; done > rules/policy
echo "accept if at least 90 of ($(echo $names | sed 's/ /, /g'))" >> rules/policy
head -c 1000000 /dev/zero | "$PROGRAM" rules/policy > out
[ "$(grep -c 'pass     1000000$' out)" = 90 ]
