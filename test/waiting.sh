#!/bin/sh
# Checks real checkers that wait for others, or for a file.
set -e

mkdir scratch
export TMPDIR=scratch
printf 'name: dice\n\nplay casino\n' > app

# Usage: expect_review EXIT_CODE COMMAND, with the report that's expected on standard input.
expect_review() {
  code=0
  sh -c "$2" < /dev/null > out 2> err || code=$?
  [ $code = $1 ] || { echo "expected exit code $1, but got $code: $(cat out err)"; exit 1; }
  diff out -
  [ -z "$(ls -A scratch)" ]
}

echo "Just the whole arguments are replaced, by the absolute path of a file that matches the input."
cat > look.sh <<'END'
case $1 in /*) ;; *) exit 1 ;; esac
test -f "$1" && test "$1" = "$3" && cmp -s - "$1" || exit 1
echo "$(wc -c < "$1") bytes, $2"
END
cat > policy <<'END'
checker a within 1m fails with 3 waits 1m for a file runs sh look.sh {upload} x{upload} '{upload}'
accept if a
END
for size in 24 0; do
  expect_review 0 "head -c $size app | \"\$PROGRAM\" policy" <<END
accept
settled by:
  a  pass     $size bytes, x{upload}
END
done

echo "There's no file of an upload that was cut short."
expect_review 2 'cat app | "$PROGRAM" --size 100 policy' < /dev/null
grep -q '24 of 100' err

echo "A program's name isn't an argument."
mkdir bin
ln -s "$(command -v cmp)" 'bin/{upload}'
cat > policy <<'END'
checker a within 1m fails with 3 waits 9999y for a file runs {upload} {upload} app
accept if a
END
PATH=$PWD/bin:$PATH "$PROGRAM" policy app > out

echo "A checker that spoils its file affects neither the original nor those that come later."
echo 'echo harmless > "$1" && rm "$1"' > spoil.sh
echo 'if grep -qw casino "$@"; then echo "mentions casino"; exit 3; fi' > content.sh
cat > policy <<'END'
checker a within 1m fails with 3 waits 1m for a file runs sh spoil.sh {upload}
checker b within 1m fails with 3 after (a) waits 1m for a file runs sh content.sh {upload}
checker c within 1m fails with 3 after (a) runs sh content.sh
accept if all of (a, any of (b, c))
END
expect_review 1 '"$PROGRAM" policy app' <<'END'
reject
settled by:
  b  fail     mentions casino
  c  fail     mentions casino
also answered:
  a  pass
END
grep -q casino app

echo "Nor do checkers that run together, even if they rename their files to the same name."
head -c 5000000 /dev/urandom > upload
cat > meddle.sh <<'END'
set -e
meet() { touch $1.$2; until [ -e $1.a ] && [ -e $1.b ] && [ -e $1.c ]; do sleep 0.02; done; }
meet started $1
cmp upload "$2"
[ -z "$(ls -A "$TMPDIR")" ]
renamed=$(dirname "$2")/app.zip
mv "$2" "$renamed"
echo $1 > "$renamed"
meet meddled $1
[ "$(cat "$renamed")" = $1 ]
chmod 0 "$(dirname "$2")"
cmp upload -
END
for name in a b c; do
  echo "checker $name within 1m fails with 3 waits 1m for a file runs sh meddle.sh $name {upload}"
done > policy
echo 'accept if all of (a, b, c)' >> policy
"$PROGRAM" policy upload > out
[ -z "$(ls -A scratch)" ]

echo "A checker that's dismissed while it waits is never started, and the next one's turn comes."
cat > audit.sh <<'END'
sleep 0.3
if test -e bill; then exit 3; fi
echo "nothing billed"
END
cat > policy <<'END'
checker cheap within 1m fails with 3 runs sh -c 'sleep 0.3; exit 3'
checker paid within 1m fails with 3 after (cheap) runs touch bill
checker audit within 1m fails with 3 after (paid) runs sh audit.sh
accept if any of (all of (cheap, paid), audit)
END
expect_review 0 '"$PROGRAM" policy app' <<'END'
accept
settled by:
  audit  pass     nothing billed
also answered:
  cheap  fail
not needed:
  paid
END

echo "Waiting for a turn counts against neither limit."
echo 'wc -c < "$1"' > count.sh
cat > policy <<'END'
checker a within 2s fails with 3 runs sleep 8
checker b within 1s fails with 3 after (a) waits 1s for a file runs sh count.sh {upload}
accept if any of (a, b)
END
expect_review 0 'cat app | "$PROGRAM" policy' <<'END'
accept
settled by:
  b  pass     24
also answered:
  a  unknown  timed out after 2s
END

echo "A wait runs out, whether the upload stalls or keeps coming."
cat > policy <<'END'
checker a within 1m fails with 3 waits 0.2s for a file runs touch bill {upload}
accept if a
END
mkfifo pipe
for command in '"$PROGRAM" policy <> pipe' 'yes | "$PROGRAM" policy'; do
  expect_review 3 "$command" <<'END'
human review
settled by:
  a  unknown  no whole upload after 200ms
END
done
[ ! -e bill ]

echo "A policy is refused by its name and line."
expect_refused() {
  printf 'checker %s within 5s fails with 3 %s\n' a "$2" b "$3" > policy
  echo 'accept if all of (a, b)' >> policy
  expect_review 2 '"$PROGRAM" policy app' < /dev/null
  grep -q "^enough: policy:$1:" err
}
expect_refused 1 'after (b) runs true' 'runs true'
expect_refused 2 'runs true' 'after (a) runs sh content.sh {upload}'
expect_refused 2 'waits 5s for a file runs true {upload}' \
  "waits 5s for a file runs sh -c '! grep -q casino {upload}'"
