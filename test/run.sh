#!/bin/sh
# Runs the README's examples through the built program, $PROGRAM, and compares what it prints.
set -eu
project=$(cd "$(dirname "$0")/.." && pwd)
cp -R "$project/example" .

# The command exits with 1, since typo.go is undecided.
check() {
  code=0
  "$PROGRAM" example/shop example/platforms.txt "$@" > out 2> err || code=$?
  test "$code" = 1
  test "$(wc -l < out)" -eq 6
}

in_readme() {
  sed 's/^/    /' > wanted
  test -s wanted
  if grep -vxFf "$project/README.md" wanted; then echo "README.md lacks the lines above"; exit 1; fi
}

check
cat out err | in_readme

check --drop windows
grep '^stranded' out | in_readme

# A report that's cut short mustn't pass for a whole one.
if [ -c /dev/full ]; then
  code=0
  "$PROGRAM" example/shop example/platforms.txt > /dev/full 2> err || code=$?
  test "$code" = 3
fi
