#!/bin/sh
# Runs the examples in README.md.
set -e
example=$(dirname "$0")/../example

"$PROGRAM" "$example/marketplace.policy" "$example/torch.app" > out
[ "$(head -n 1 out)" = accept ]

# Holding the pipe open stands for an upload that's still arriving.
mkfifo upload
exec 3<> upload
echo 'permission: read-sms' >&3
code=0
"$PROGRAM" "$example/marketplace.policy" < upload > out || code=$?
[ $code = 1 ]
diff out - <<'END'
reject
settled by:
  permissions  fail     asks for read-sms
not needed:
  size
  open-source
  contract
  gambling
  tracking
  adverts
END

expect_rejected() {
  code=0
  printf "$1" | "$PROGRAM" "$example/marketplace.policy" > out || code=$?
  [ $code = 1 ] && grep -q 'asks for read-sms' out || { echo "$1 got: $(head -n 1 out)"; exit 1; }
}

echo "The example finds a permission on a last line that has no line break."
expect_rejected 'license: MIT\npermission: read-sms'

echo "It finds one wherever it would find a license, however the line is spaced or ended."
for earlier in '' 'name: x\n' ' \n' '\r\n'; do
  for space in '' ' ' '\t '; do
    for ending in '' '\n' '\r\n' ' \n' '\n\nbody\n'; do
      expect_rejected "${earlier}license: MIT\npermission:${space}read-sms$ending"
    done
  done
done

echo "It looks no further than the manifest."
printf 'license: MIT\n\npermission: read-sms\n' | "$PROGRAM" "$example/marketplace.policy" > out

# Usage: expect_decision UPLOAD DECISION
expect_decision() {
  printf "$1" | "$PROGRAM" "$example/marketplace.policy" > out || true
  [ "$(head -n 1 out)" = $2 ] || { printf '%s got: %s\n' "$1" "$(cat out)"; exit 1; }
}

echo "It isn't misled by a byte-order mark, a space on the blank line, or Windows line endings."
expect_decision '\357\273\277permission: read-sms\nlicense: MIT\n\nx\n' reject
expect_decision 'name: a\nlicense: secret\n \nlicense: MIT\n' reject
expect_decision 'license: MIT\r\n\r\nx\r\n' accept
