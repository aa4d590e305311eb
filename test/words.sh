#!/bin/sh
# Checks that if a policy loads, its checker gets the same words that a real shell would give it.
set -e

echo app > upload

# These give each kind of expansion something to find.
export a=value HOME=/home/someone
touch a aa

cat > pieces <<'END'
a
a
$
$a
${a}
"
"$a"
"a$"
'
'$a*'
\
\\
*
?
[a]
~
~/
=
#
`echo a`
END
printf ' \n \n\t\n' >> pieces

# Each line has a few pieces, and a third of the lines are in double quotes.
awk -v lines="${1:-2000}" '{ piece[NR] = $0 } END {
  srand(1)
  for (i = 0; i < lines; i++) {
    line = ""
    for (n = 1 + i % 5; n > 0; n--) line = line piece[1 + int(rand() * NR)]
    print (i % 3 ? line : "\"" line "\"")
  }
}' pieces > commands

loaded=0
while IFS= read -r words; do
  command="printf '[%s]' first $words"
  printf 'checker c within 1m fails with 3 runs %s\naccept if c\n' "$command" > policy
  code=0
  "$PROGRAM" policy upload > out 2> err || code=$?
  if [ $code = 2 ]; then
    grep -q '^enough: policy:1:' err
    continue
  fi

  # A remark shows a tab as another character.
  expected=$(sh -c "$command" | tr -c '[:graph:]' _ | tr -s _)
  given=$(sed -n 's/^  c  pass     //p' out | tr -d '\n' | tr -c '[:graph:]' _ | tr -s _)
  if [ "$given" != "$expected" ]; then
    printf '%s\n' "$words: the checker got $given, but a shell gives $expected"
    exit 1
  fi
  loaded=$((loaded + 1))
done < commands

echo "$loaded loaded"
[ $loaded -gt 300 ]
