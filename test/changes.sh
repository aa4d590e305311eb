#!/bin/sh
# Checks that an upload file that changes during its review gets no decision.
set -e

# The checker reads $1 bytes, runs the command $2 as someone else might, and passes.
write_policy() {
  echo "checker a within 1m fails with 3 runs sh -c 'head -c $1 > /dev/null; $2'" > policy
  echo "accept if a" >> policy
}

# An old date shows a change that keeps the size, however coarse the disk's clock is.
write_upload() {
  head -c 10000000 /dev/zero > upload
  touch -d 2020-01-01 upload
}

for read_first in 1 20000000; do
  for change in 'echo casino >> upload' 'echo casino 1<> upload' ': > upload'; do
    write_policy $read_first "$change"
    for given in upload '< upload' '/dev/stdin < upload'; do
      echo "$given, with $change after up to $read_first bytes"
      write_upload
      code=0
      eval '"$PROGRAM" policy' "$given" > out 2> err || code=$?
      [ $code = 2 ] || { echo "expected no decision, but got $code: $(cat out)"; exit 1; }
      [ ! -s out ]
      grep -q "can't read the upload" err
    done
  done
done

echo "One that's only renamed or removed is still the same upload."
for change in 'mv upload elsewhere' 'rm upload'; do
  write_policy 1 "$change; cat > /dev/null"
  write_upload
  "$PROGRAM" policy upload > out
done
