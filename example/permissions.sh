#!/bin/sh
# Fails if the manifest asks to read messages. It reads no further than the manifest.
set -e
while read -r line && [ -n "$line" ]; do
  if [ "$line" = "permission: read-sms" ]; then echo "asks for read-sms"; exit 3; fi
done
