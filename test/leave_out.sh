#!/bin/sh
# Tries --leave-out on real links and odd names, and with 10,000 folders at once.
set -eu
export LC_ALL=C
echo 'only | linux/amd64 | |' > table
odd=$(printf 'a\377b')
mkdir -p src/vendor/x "src/$odd" 'src/my "é" \dir'
for folder in . vendor/x "$odd" 'my "é" \dir'; do echo 'package p' > "src/$folder/a_plan9.go"; done
ln -s ../a_plan9.go src/vendor/linked.go
ln -s vendor src/link

code=0
"$PROGRAM" src table --leave-out vendor --leave-out "$odd" --leave-out 'my "é" \dir' > out 2> err \
  || code=$?
test "$code" = 1
test "$(cut -f 1 out | tr '\n' ' ')" = 'undecided skipped skipped skipped '
grep -q '^undecided.src/a_plan9.go.the link vendor/linked.go leads to the same file' out

for typed in link link/ link/x "$PWD/src/vendor" '' 'my "é" \dirs/'; do
  code=0
  "$PROGRAM" src table --leave-out "$typed" > out 2> err || code=$?
  test "$code" = 2
  test ! -s out
  grep -qF -- "--leave-out $typed: " err
done

mkdir many
(cd many && seq 20000 | xargs mkdir)
awk 'BEGIN {
  for (n = 1; n <= 20000; n++) { file = "many/" n "/a_plan9.go"; print "package p" > file; close(file) }
}'
"$PROGRAM" many table $(seq -f '--leave-out=%g' 1 2 20000) > out 2> err
test "$(cat err)" = "0 live, 10000 dead, 0 undecided"
test "$(grep -c '^skipped.many/[0-9]*[13579].left out by --leave-out$' out)" = 10000
