#!/bin/sh
# Runs the examples in README.md.
set -e
example=$(dirname "$0")/../example

"$PROGRAM" "$example/marketplace.policy" "$example/torch.app" > out
[ "$(head -n 1 out)" = accept ]

# Holding the pipe open stands for an upload that's still arriving.
mkfifo upload
exec 3<> upload
echo 'permission: read-sms' >&3
code=0
"$PROGRAM" "$example/marketplace.policy" < upload > out || code=$?
[ $code = 1 ]
diff out - <<'END'
reject
settled by:
  permissions  fail     asks for read-sms
not needed:
  size
  open-source
  contract
  gambling
  tracking
  adverts
END

expect_rejected() {
  code=0
  printf "$1" | "$PROGRAM" "$example/marketplace.policy" > out || code=$?
  [ $code = 1 ] && grep -q 'asks for read-sms' out || { echo "$1 got: $(head -n 1 out)"; exit 1; }
}

echo "The example finds a permission on a last line that has no line break."
expect_rejected 'license: MIT\npermission: read-sms'

echo "It finds one wherever it would find a license, however the line is spaced or ended."
for earlier in '' 'name: x\n' ' name: x\r\n'; do
  for space in '' ' ' '\t '; do
    for ending in '' '\n' '\r\n' ' \n' '\n\nbody\n'; do
      expect_rejected "${earlier}license: MIT\npermission:${space}read-sms$ending"
    done
  done
done

echo "It looks no further than the manifest."
printf 'license: MIT\n\npermission: read-sms\n' | "$PROGRAM" "$example/marketplace.policy" > out

# Usage: expect_decision UPLOAD DECISION
expect_decision() {
  printf "$1" | "$PROGRAM" "$example/marketplace.policy" > out || true
  [ "$(head -n 1 out)" = $2 ] || { printf '%s got: %s\n' "$1" "$(cat out)"; exit 1; }
}

echo "It isn't misled by a byte-order mark, a space on the blank line, or Windows line endings."
expect_decision '\357\273\277permission: read-sms\nlicense: MIT\n\nx\n' reject
expect_decision 'name: a\nlicense: secret\n \nlicense: MIT\n' reject
expect_decision 'license: MIT\r\n\r\nx\r\n' accept
expect_decision ' \nlicense: MIT\n' reject
expect_decision '\r\nlicense: MIT\n' reject

# Usage: expect_found yes|no TEMPLATE. Each checker of the manifest is given the template, with the
# line that it looks for in place of %s. The upload stays open, so it can't wait for the end.
expect_found() {
  if [ $1 = yes ]; then has=0 forbids=3; else has=3 forbids=0; fi
  expect_answer $forbids "$2" 'permission: read-sms' "$example/permissions.sh"
  expect_answer $has "$2" 'contract: 12' "$example/manifest-has.sh" 'contract: [0-9]+'
  expect_answer $has "$2" 'license: MIT' "$example/manifest-has.sh" 'license: (MIT|GPL-3.0)'
}

expect_answer() {
  exec 3>&- 3<> upload
  printf "$2" "$3" >&3
  code=0
  timeout 20 "$4" "$5" < upload > out || code=$?
  [ $code = $1 ] || { printf '%s gave %s for %s\n' "${4##*/}" $code "$2"; exit 1; }
  [ $code != 0 ] || [ -z "$5" ] || [ "$(cat out)" = "$3" ]
}

echo "Every checker finds a line just when it's in the manifest, and doesn't wait for more."
mark='\357\273\277'
for start in '' $mark; do
  for before in '' ' ' '\t' '\r' '\r \t '; do
    for after in '' ' ' '\t' '\r' ' \t\r\r'; do
      line="$before%s$after\n"
      other="${before}name: \377$after\n"
      empty="$before$after\n"
      expect_found yes "$start$line"
      expect_found yes "$start$other$line"
      expect_found no "$start$empty$line"
      expect_found no "$start$other$empty$line"
    done
  done

  # Anywhere else, a byte-order mark is part of its line.
  expect_found no "${start}name: a\n$mark%s\n\n"
  expect_found yes "${start}name: a\n$mark\n%s\n"
done

echo "A line with a great many spaces doesn't slow them down."
printf 'name: a%900000sb \nlicense: MIT%9000s\n' '' '' | "$PROGRAM" "$example/marketplace.policy" > out
