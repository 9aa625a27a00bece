#!/bin/sh
# Tries real links, under the built program's limits, which the fake disk only imitates.
set -eu
echo 'only | linux/amd64 | |' > table
mkdir src src/_impl
for name in absolute around hop near skipped unused; do echo 'package p' > "src/${name}_plan9.go"; done
ln -s "$PWD/src/absolute_plan9.go" src/a.go
ln -s ../src/around_plan9.go src/b.go
ln -s near_plan9.go src/c.go
ln -s hop_plan9.go src/current
ln -s ../src/current src/d.go
ln -s ../skipped_plan9.go src/_impl/e.go
ln -s loop.go src/loop.go

code=0
"$PROGRAM" src table > out 2> err || code=$?
test "$code" = 1
test "$(wc -l < out)" -eq 12
test "$(grep '^dead' out | cut -f 2)" = src/unused_plan9.go
