#!/bin/sh
# Fails if the manifest asks to read messages. An error in reading it is unknown.
"$(dirname "$0")/manifest-has.sh" '\s*permission:\s*read-sms\s*' > /dev/null
case $? in
  0) echo "asks for read-sms"; exit 3 ;;
  3) exit 0 ;;
  *) exit 1 ;;
esac
