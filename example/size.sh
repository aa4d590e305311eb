#!/bin/sh
# Fails as soon as the upload is over $1 bytes.
set -e
bytes=$(head -c "$(($1 + 1))" | wc -c)
if [ "$bytes" -gt "$1" ]; then echo "over $1 bytes"; exit 3; fi
echo "$bytes bytes"
