#!/bin/sh
# Checks the temporary folders that checkers are given.
set -e

mkdir scratch
export TMPDIR=scratch
echo 'a casino' > upload

echo "One checker's copy of the upload isn't written over by another's."
cat > policy <<'END'
checker content within 1m fails with 3 runs sh -c 'cat > $TMPDIR/app; touch saved; until [ -e done ]; do sleep 0.05; done; ! grep -q casino $TMPDIR/app || exit 3'
checker magic   within 1m fails with 3 runs sh -c 'until [ -e saved ]; do sleep 0.05; done; head -c 2 > $TMPDIR/app; touch done'
accept if all of (content, magic)
END
code=0
"$PROGRAM" policy upload > out || code=$?
[ $code = 1 ] || { echo "expected a rejection, but got $code: $(cat out)"; exit 1; }

# Modes only bind root once it has given up the rights that override them.
bound_by_modes() {
  if [ "$(id -u)" = 0 ]; then
    setpriv --bounding-set=-dac_override,-dac_read_search --inh-caps=-all "$@"
  else
    "$@"
  fi
}

echo "An upload that unpacks to a read-only folder is removed."
mkdir -p app/lib
touch app/lib/code
chmod 555 app/lib
tar cf app.tar --no-recursion app/lib/code app/lib
chmod 755 app/lib
cat > policy <<'END'
checker unpacks within 1m fails with 3 runs sh -c 'tar xf - -C $TMPDIR'
accept if unpacks
END
bound_by_modes "$PROGRAM" policy app.tar > out
[ -z "$(ls -A scratch)" ]

echo "So is a tree with any modes, and what its links lead to is left alone."
cat > lock.sh <<'END'
#!/bin/sh
set -e
for outer in 0 1 2 3 4 5 6 7; do
  for inner in 0 1 2 3 4 5 6 7; do
    mkdir -p "$TMPDIR/$outer/$inner"
    touch "$TMPDIR/$outer/$inner/$(printf 'not UTF-8 \377')"
    ln -s "$PWD/outside" "$TMPDIR/$outer/$inner/link"
    chmod ${inner}00 "$TMPDIR/$outer/$inner"
  done
  chmod ${outer}00 "$TMPDIR/$outer"
done
mkdir -p "$TMPDIR/deep$(printf '/d%.0s' $(seq 1500))"
find "$TMPDIR/deep" -depth -exec chmod 0 {} +
chmod 0 "$TMPDIR"
touch locked
exec sleep "$1"
END
chmod +x lock.sh
mkdir -m 555 outside

expect_nothing_left() {
  [ -z "$(ls -A scratch)" ] || { echo "left behind: $(ls -A scratch)"; exit 1; }
  [ "$(stat -c %a outside)" = 555 ]
  rm locked
}

write_policy() {
  echo "checker locks within 1m fails with 3 runs ./lock.sh $1" > policy
  echo "accept if locks" >> policy
}

write_policy 0
bound_by_modes timeout 30 "$PROGRAM" policy upload > out
expect_nothing_left

echo "That holds after a signal too."
write_policy 60
bound_by_modes sh -c 'echo $$ > pid; exec "$PROGRAM" policy upload' > out 2> err &
timeout 30 sh -c 'until [ -e locked ]; do sleep 0.05; done'
kill "$(cat pid)"
code=0
wait $! || code=$?
[ $code = 143 ]
expect_nothing_left
