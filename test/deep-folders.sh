#!/bin/sh
# Checks that a checker's folders hold nothing up, however deep they are.
set -e

mkdir scratch
export TMPDIR=$PWD/scratch
printf 'name: dice\n\nplay casino\n' > app
cat > nest.sh <<'END'
cd "$1"
mkdir -p "$(yes d/ | head -n 30000 | tr -d '\n')"
END

# Usage: expect_review EXIT_CODE, with the errors and then the report on standard input.
expect_review() {
  code=0
  (exec timeout -s KILL 40 "$PROGRAM" policy app > out 2> err) || code=$?
  cat err out > both
  diff both -
  [ $code = $1 ]
  [ -z "$(ls -A scratch)" ]
}

echo "A checker nests 30,000 folders, and fails."
cat > policy <<'END'
checker a within 1m fails with 3 runs sh -c 'sh nest.sh $TMPDIR && echo nested too deep && exit 3'
accept if a
END
expect_review 1 <<'END'
reject
settled by:
  a  fail     nested too deep
END

echo "It nests them beside its file, and is tried again."
cat > again.sh <<'END'
folder=$(dirname "$1")
if test -e "$TMPDIR/tried"; then echo $(ls "$folder") $(wc -c < "$1"); exit 0; fi
touch "$TMPDIR/tried"
sh nest.sh "$folder" && exit 7
END
cat > policy <<'END'
checker a within 1m fails with 3 tries 2 waits 1m for a file runs sh again.sh {upload}
accept if a
END
expect_review 0 <<'END'
enough: a: exited with code 7; trying again
accept
settled by:
  a  pass     upload 24
END

echo "It nests them, and the program is sent SIGTERM."
cat > policy <<'END'
checker a within 1m fails with 3 runs sh -c 'sh nest.sh $TMPDIR && kill $(cut -d " " -f 4 /proc/$PPID/stat); sleep 60'
accept if a
END
expect_review 143 <<'END'
enough: interrupted before a decision
END
