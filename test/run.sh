#!/bin/sh
# Tests the output and exit codes of the built program, $PROGRAM. It runs in an empty folder.
set -e

# Runs a command, saves what it prints in the files out and err, and checks its exit code.
expect_exit() {
  expected_code=$1
  shift
  code=0
  "$@" > out 2> err || code=$?
  if [ "$code" != "$expected_code" ]; then
    echo "$*: expected exit code $expected_code, but got $code: $(cat err)"
    exit 1
  fi
}

expect_text() {
  grep -qF -- "$2" "$1" || { echo "expected '$2' in $1, but got: $(cat "$1")"; exit 1; }
}

mkdir rules
cat > rules/policy <<'END'
checker magic within 1m fails with 3 runs ./magic.sh
checker size  within 1m fails with 3 runs wc -c
accept if all of (magic, size)
END
cat > rules/magic.sh <<'END'
#!/bin/sh
[ "$(head -c 2)" = PK ] || exit 3
END
chmod +x rules/magic.sh

printf 'PK and more' > good
expect_exit 0 "$PROGRAM" rules/policy good
expect_text out 'size   pass     11'

expect_exit 1 "$PROGRAM" rules/policy < /dev/zero
expect_text out 'magic  fail'

chmod -x rules/magic.sh
expect_exit 3 "$PROGRAM" rules/policy good
expect_text out "magic  unknown  couldn't start"

expect_exit 2 "$PROGRAM" rules/policy missing
expect_text err 'no such file or folder'

expect_exit 0 "$PROGRAM" --help
expect_text out usage
