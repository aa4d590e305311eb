#!/bin/sh
# Checks that a scanner in a checker's own pipeline doesn't see its input end as it's stopped.
set -e

printf 'name: dice\n\nplay casino\n' > app
cat > scan.sh <<'END'
while read -r line; do case $line in *casino*) exit 3;; esac; done
echo clean >> results
END

# This passes on the first line, and holds back the rest.
echo '{ read -r line; echo "$line"; sleep 60; cat; } | timeout 60 sh scan.sh' > slow.sh
cat > look.sh <<'END'
sleep 0.5
if test -e results; then echo "part of the upload was recorded as clean"; exit 3; fi
END

# Usage: expect_review EXIT_CODE, with the errors and then the report on standard input.
expect_review() {
  code=0
  cat app | "$PROGRAM" policy > out 2> err || code=$?
  cat err out > both
  diff both -
  [ $code = $1 ]
}

echo "A checker times out."
cat > policy <<'END'
checker a within 1s fails with 3 runs sh slow.sh
checker b within 1m fails with 3 after (a) runs sh look.sh
accept if any of (a, b)
END
expect_review 0 <<'END'
accept
settled by:
  b  pass
also answered:
  a  unknown  timed out after 1s
END

echo "A checker isn't needed any more."
cat > policy <<'END'
checker a within 1m fails with 3 runs sh slow.sh
checker b within 1m fails with 3 runs sleep 0.7
checker c within 1m fails with 3 after (a) runs sh look.sh
accept if all of (any of (a, b), c)
END
expect_review 0 <<'END'
accept
settled by:
  b  pass
  c  pass
not needed:
  a
END

echo "A checker kills its parent partway through a slow upload."
cat > policy <<'END'
checker a within 1m fails with 3 runs sh -c '(sleep 0.3; kill -KILL $PPID) & tr A-Z a-z | timeout 60 sh scan.sh'
checker b within 1m fails with 3 after (a) runs sh look.sh
accept if any of (a, b)
END
mkfifo pipe
exec 3<> pipe
echo 'name: dice' >&3
"$PROGRAM" policy pipe > out 3>&- || { cat out; exit 1; }
[ ! -e results ]

echo "A checker that saves its input and crashes doesn't leave part of it for its next try."
cat > save.sh <<'END'
cd "$TMPDIR"
pause=0
test -e tried || { touch tried; pause=60; (sleep 0.4; kill -SEGV $$) & }
test -e saved || { read -r line; echo "$line"; sleep $pause; cat; } | timeout 60 sh -c 'cat > app && : > saved'
if grep -q casino app; then echo "mentions casino"; exit 3; fi
END
printf 'checker a within 1m fails with 3 tries 2 runs sh save.sh\naccept if a\n' > policy
expect_review 1 <<'END'
enough: a: killed by signal 11; trying again
reject
settled by:
  a  fail     mentions casino
END

seq 100 | xargs -P 10 -I _ sh -c '"$PROGRAM" policy app 2> /dev/null | head -n 1' > decisions
[ "$(grep -c '^reject$' decisions)" = 100 ] || { sort decisions | uniq -c; exit 1; }
