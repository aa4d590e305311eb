#!/bin/sh
# Fails if the manifest asks to read messages. It stops reading where the manifest ends.
set -e
line=$(LC_ALL=C sed -En '/^$/q; /^\s*permission:\s*read-sms\s*$/{p;q}')
if [ -n "$line" ]; then echo "asks for read-sms"; exit 3; fi
