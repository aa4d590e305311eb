#!/bin/sh
# Checks that a deep tree of any shape, with any names and modes, is removed in good time wherever a
# checker leaves it, and that what its links lead to is left alone.
set -e

mkdir -p scratch outside/folder/inner
export TMPDIR=$PWD/scratch
echo app > upload
describe_outside() { find outside -printf '%p %m\n'; }
describe_outside > before

# Usage: draw_tree SEED. It has 20,000 levels, and is built 200 at a time to keep the paths short.
draw_tree() {
  LC_ALL=C awk -v seed=$1 'BEGIN {
    srand(seed)
    count = split("d 0 1 2 deep-0 deep-1 upload \377 .d", names)
    path = "part"
    for (level = 0; level < 200; level++) {
      at = int(rand() * count)
      beside = path "/" names[(at + 1 + int(rand() * (count - 1))) % count + 1]
      kind = int(rand() * 6)
      if (kind == 0) print beside > "files"
      if (kind == 1) print beside > "links"
      if (kind == 2) print beside "/a/b" > "folders"
      path = path "/" names[at + 1]
      print path > "spine"
    }
  }'
  cat spine folders | xargs mkdir -p
  xargs touch < files
  xargs -n 1 ln -s "$PWD/outside/folder" < links
  mv part template
  mkdir tree
  for number in $(seq 100); do
    cp -a template part
    mv tree "$(tail -n 1 spine)"
    tac spine | xargs chmod $((number % 8))00
    mv part tree
  done
  rm -r template
}

# Modes only bind root once it has given up the rights that override them.
[ "$(id -u)" != 0 ] || bound='setpriv --bounding-set=-dac_override,-dac_read_search --inh-caps=-all'

# Usage: expect_removed EXIT_CODE SCRIPT. The script is a checker's, and has its file as $1.
expect_removed() {
  echo "$2" > a.sh
  code=0
  timeout -s KILL 40 $bound "$PROGRAM" policy upload > out 2> err || code=$?
  [ $code = $1 ] || { echo "expected exit code $1, but got $code: $(cat out err)"; exit 1; }
  [ ! -e tree ]
  [ -z "$(ls -A scratch)" ]
  describe_outside | diff before -
}

cat > policy <<'END'
checker a within 1m fails with 3 tries 2 waits 1m for a file runs sh a.sh {upload}
accept if a
END

echo "At the end of the review."
draw_tree 1
expect_removed 1 'mv tree $TMPDIR/../deep-0; mv $1 $TMPDIR; exit 3'

echo "Before another try."
draw_tree 2
expect_removed 0 'if [ -e tree ]; then mv tree ${1%/*}/deep-1; exit 1; fi; [ "$(ls -A ${1%/*})" = upload ]'

echo "After SIGTERM."
draw_tree 3
expect_removed 143 'mv tree $TMPDIR; kill $(cut -d " " -f 4 /proc/$PPID/stat); sleep 60'
