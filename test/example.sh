#!/bin/sh
# Runs the examples in README.md.
set -e
example=$(dirname "$0")/../example

"$PROGRAM" "$example/marketplace.policy" "$example/torch.app" > out
[ "$(head -n 1 out)" = accept ]

# Holding the pipe open stands for an upload that's still arriving.
mkfifo upload
exec 3<> upload
echo 'permission: read-sms' >&3
code=0
"$PROGRAM" "$example/marketplace.policy" < upload > out || code=$?
[ $code = 1 ]
diff out - <<'END'
reject
settled by:
  permissions  fail     asks for read-sms
not needed:
  size
  open-source
  contract
  gambling
  tracking
  adverts
END
