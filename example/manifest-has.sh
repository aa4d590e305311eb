#!/bin/sh
# Passes if a line of the manifest matches the pattern $1.
set -e
line=$(sed -En "/^\$/q; /^$1\$/{p;q}")
if [ -z "$line" ]; then echo "not in the manifest"; exit 3; fi
echo "$line"
