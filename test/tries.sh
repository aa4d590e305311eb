#!/bin/sh
# Checks real checkers that crash, and are tried again.
set -e

mkdir scratch
export TMPDIR=scratch
printf 'name: dice\n\nplay casino\n' > app

# Usage: script NAME, with the script on standard input. It finds the number of its try in $n.
script() {
  { echo 'echo >> "$TMPDIR/tries"; n=$(wc -l < "$TMPDIR/tries")'; cat; } > $1.sh
}

# Modes only bind root once it has given up the rights that override them.
if [ "$(id -u)" = 0 ]; then
  bound_by_modes='setpriv --bounding-set=-dac_override,-dac_read_search --inh-caps=-all'
fi

# Usage: expect_review EXIT_CODE [UPLOAD], with the errors and then the report on standard input.
expect_review() {
  code=0
  cat "${2:-app}" | $bound_by_modes "$PROGRAM" policy > out 2> err || code=$?
  [ $code = $1 ] || { echo "expected exit code $1, but got $code: $(cat out err)"; exit 1; }
  cat err out > both
  diff both -
  [ -z "$(ls -A scratch)" ]
}

echo "A checker keeps its TMPDIR, and the one that comes after it waits for its last try."
script a <<'END'
if [ $n = 1 ]; then kill -KILL $$; fi
sleep 0.5
touch answered
echo "failed on try $n"
exit 3
END
script b <<'END'
test -e answered || exit 3
if [ $n = 1 ]; then echo "server is busy"; exit 1; fi
echo "passed on try $n"
END
cat > policy <<'END'
checker a within 1m fails with 3 tries 3 runs sh a.sh
checker b within 1m fails with 3 tries 2 after (a) waits 1m for a file runs sh b.sh {upload}
accept if any of (a, b)
END
expect_review 0 <<'END'
enough: a: killed by signal 9; trying again
enough: b: exited with code 1; trying again
accept
settled by:
  b  pass     passed on try 2
also answered:
  a  fail     failed on try 2
END

echo "A missing program uses up its tries, but a timeout is final."
script b <<'END'
if [ $n = 1 ]; then sleep 60; fi
END
cat > policy <<'END'
checker a within 1m fails with 3 tries 2 runs ./missing
checker b within 1s fails with 3 tries 3 runs sh b.sh
accept if any of (a, b)
END
expect_review 3 <<'END'
enough: a: couldn't start: no such file or folder; trying again
human review
settled by:
  a  unknown  couldn't start: no such file or folder
  b  unknown  timed out after 1s
END

echo "Each try gets the upload from its start, once all that the last one started has gone."
head -c 5000000 /dev/urandom > upload
script a <<'END'
exec 9> lock
flock -n 9 || exit 3
setsid sleep 60 &
case $n in
  1) exec <&-; sleep 0.1; exit 1 ;;
  2) head -c 1000000 > /dev/null; exit 1 ;;
esac
cmp upload - || exit 3
[ $n = 4 ]
END
printf 'checker a within 1m fails with 3 tries 4 runs sh a.sh\naccept if a\n' > policy
expect_review 0 upload <<END
$(yes 'enough: a: exited with code 1; trying again' | head -n 3)
accept
settled by:
  a  pass
END

echo "Each try finds the whole upload, alone in its folder, whatever the last one did there."
mkdir outside
echo kept > outside/upload
chmod 555 outside
script a <<'END'
folder=$(dirname "$1")
[ $n != 1 ] || ln -s "$1" "$TMPDIR/first"
cmp upload - && cmp upload "$TMPDIR/first" && [ "$(ls -A "$folder")" = upload ] || exit 3
[ "$(find "$folder/.." -size +1M | wc -l)" = 1 ] || exit 3
case $n in
  1) printf x | dd of="$1" conv=notrunc status=none ;;
  2) rm "$1" ;;
  3) mv "$1" "$folder/app.zip" ;;
  4) ln -sf "$PWD/outside/upload" "$1" ;;
  5) mkdir -p "$folder/a/b"; mv "$1" "$folder/a/b"; chmod 0 "$folder/a/b" "$folder/a" "$folder" ;;
  6) rm -r "$folder" ;;
  7) rm -r "$folder"; ln -s "$PWD/outside" "$folder" ;;
  8) rm -r "$folder"; mkfifo "$folder" ;;
  9) rm "$1"; mkdir "$1" ;;
  10) exit 0 ;;
esac
exit 1
END
cat > policy <<'END'
checker a within 1m fails with 3 tries 10 waits 1m for a file runs sh a.sh {upload}
accept if a
END
expect_review 0 upload <<END
$(yes 'enough: a: exited with code 1; trying again' | head -n 9)
accept
settled by:
  a  pass
END
[ "$(cat outside/upload)" = kept ]
[ "$(stat -c %a outside)" = 555 ]
chmod 755 outside

echo "Nor can what's left of a try that killed its parent spoil the next one's file."
script a <<'END'
if [ $n = 1 ]; then
  setsid sh -c 'touch left; while :; do echo harmless > "$0"; sleep 0.01; done' "$1" 2> /dev/null &
  until [ -e left ]; do sleep 0.01; done
  kill -KILL $PPID
  exec sleep 60
fi
sleep 0.2
touch finished
if grep -q casino "$1"; then exit 3; fi
END
cat > policy <<'END'
checker a within 1m fails with 3 tries 2 waits 1m for a file runs sh a.sh {upload}
checker b within 1m fails with 3 runs sh -c 'until [ -e finished ]; do sleep 0.05; done; exit 3'
accept if any of (a, b)
END
expect_review 1 <<'END'
enough: a: killed by signal 9; trying again
reject
settled by:
  a  fail
  b  fail
END

echo "A hundred checkers crash at once, and none disturbs another."
script a <<'END'
cmp app "${1:--}" || exit 3
[ $n = 5 ]
END
common='within 1m fails with 3 tries 10'
{
  seq -f "checker c%g $common runs sh a.sh" 1 2 100
  seq -f "checker c%g $common waits 1m for a file runs sh a.sh {upload}" 2 2 100
  echo "accept if all of ($(seq -s , -f 'c%g' 100))"
} > policy
"$PROGRAM" policy app > out 2> err || { cat out err; exit 1; }
seq -f 'enough: c%g: exited with code 1; trying again' 100 | sed 'p;p;p' | sort > expected
sort err | diff expected -

echo "A standard error that's closed, or that nobody reads any more, doesn't end the review."
script a <<'END'
sleep 0.2
[ $n = 2 ]
END
printf 'checker a within 1m fails with 3 tries 2 runs sh a.sh\naccept if a\n' > policy
"$PROGRAM" policy app > out 2>&-
{ "$PROGRAM" policy app 2>&1 > out && touch accepted; } | true
[ -e accepted ]

echo "A number of tries that's out of range is refused by the policy's name and line."
printf 'checker %s within 5s fails with 3 tries %s runs true\n' a 1 b 0 > policy
echo 'accept if all of (a, b)' >> policy
expect_review 2 <<'END'
enough: policy:2:40: expected a number of tries from 1 to 10 for b
END
