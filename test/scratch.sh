#!/bin/sh
# Checks the temporary folders that checkers are given.
set -e

mkdir scratch
export TMPDIR=scratch
echo 'a casino' > upload

echo "One checker's copy of the upload isn't written over by another's."
cat > policy <<'END'
checker content within 1m fails with 3 runs sh -c 'cat > $TMPDIR/app; touch saved; until [ -e done ]; do sleep 0.05; done; ! grep -q casino $TMPDIR/app || exit 3'
checker magic   within 1m fails with 3 runs sh -c 'until [ -e saved ]; do sleep 0.05; done; head -c 2 > $TMPDIR/app; touch done'
accept if all of (content, magic)
END
code=0
"$PROGRAM" policy upload > out || code=$?
[ $code = 1 ] || { echo "expected a rejection, but got $code: $(cat out)"; exit 1; }

# Modes only bind root once it has given up the rights that override them.
bound_by_modes() {
  if [ "$(id -u)" = 0 ]; then
    setpriv --bounding-set=-dac_override,-dac_read_search --inh-caps=-all "$@"
  else
    "$@"
  fi
}

echo "An upload that unpacks to a read-only folder is removed."
mkdir -p app/lib
touch app/lib/code
chmod 555 app/lib
tar cf app.tar --no-recursion app/lib/code app/lib
chmod 755 app/lib
cat > policy <<'END'
checker unpacks within 1m fails with 3 runs sh -c 'tar xf - -C $TMPDIR'
accept if unpacks
END
bound_by_modes "$PROGRAM" policy app.tar > out
[ -z "$(ls -A scratch)" ]
