#!/bin/sh
# Checks that the program's own messages hold nothing up when standard error is full.
set -e

echo app > upload
cat > crash-once.sh <<'END'
test -e "$TMPDIR/tried" && exit 0
touch "$TMPDIR/tried"
exit 1
END

echo "A message arrives after all that a checker wrote."
cat > policy <<'END'
checker a within 1m fails with 3 tries 2 runs sh -c 'seq 100000 >&2; sh crash-once.sh'
accept if a
END
"$PROGRAM" policy upload 2>&1 > out | cat > err
printf 'accept\nsettled by:\n  a  pass\n' | diff out -
grep -q 'enough: a: exited with code 1; trying again$' err

echo "Nobody reads standard error for a while."
cat > policy <<'END'
checker noisy within 1m fails with 3 runs sh -c 'yes >&2'
checker flaky within 1m fails with 3 tries 2 runs sh -c 'sleep 0.2; sh crash-once.sh && sleep 60'
checker quick within 3s fails with 3 runs sleep 0.5
accept if any of (all of (noisy, flaky), quick)
END
"$PROGRAM" policy upload 2>&1 > out | { sleep 5; cp out early; cat > /dev/null; }
diff early - <<'END'
accept
settled by:
  quick  pass
not needed:
  noisy
  flaky
END
