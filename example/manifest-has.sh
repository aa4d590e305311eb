#!/bin/sh
# Passes if a line of the manifest matches the pattern $1. It stops reading as soon as it knows.
#
# A UTF-8 byte-order mark at the start is ignored, and so are spaces, tabs and carriage returns at
# either end of a line. The manifest ends at the first line that's then empty.
set -e

# The pattern for a line's end starts at its last character, or a run of spaces would take too long.
trim='1s/^\xEF\xBB\xBF//; s/^[ \t\r]+//; s/([^ \t\r])[ \t\r]+$/\1/'
line=$(LC_ALL=C sed -En "$trim; /^\$/q; /^$1\$/{p;q}")
if [ -z "$line" ]; then echo "not in the manifest"; exit 3; fi
echo "$line"
