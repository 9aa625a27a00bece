#!/bin/sh
# Runs the README's examples through the built program, $PROGRAM, and compares what it prints.
set -eu
project=$(cd "$(dirname "$0")/.." && pwd)
cp -R "$project/example" .

in_readme() {
  sed 's/^/    /' > wanted
  test -s wanted
  if grep -vxFf "$project/README.md" wanted; then echo "README.md lacks the lines above"; exit 1; fi
}

# The command exits with 1, since typo.go is undecided.
check() {
  echo "    out/unbuilt" example/shop example/platforms.txt "$@" >> commands
  code=0
  "$PROGRAM" example/shop example/platforms.txt "$@" > out 2> err || code=$?
  test "$code" = 1
  test "$(wc -l < out)" -eq 7
}

in_readme < example/platforms.txt

check
cat out err | in_readme

check --drop windows
grep '^stranded' out | in_readme

check --leave-out vendor
grep '^skipped' out | in_readme

# README.md shows just the commands that were run.
grep '^    out/unbuilt' "$project/README.md" | diff commands -

# A report that's cut short mustn't pass for a whole one.
if [ -c /dev/full ]; then
  code=0
  "$PROGRAM" example/shop example/platforms.txt > /dev/full 2> err || code=$?
  test "$code" = 3
fi
