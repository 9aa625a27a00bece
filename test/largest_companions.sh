#!/bin/sh
# Runs the built program on many companions and includes.
# One folder has 5,000 Go files and 10,000 companions, nearly all with constraints of their own.
# Another has a chain of 20,000 includes, and 2,000 more all include each other's namesakes.
set -eu
. "$(dirname "$0")/helpers/largest.sh"

mkdir companions companions/crowd companions/chain
(cd companions && seq 2000 | xargs mkdir)
awk 'function write(name, text) { name = "companions/" name; print text > name; close(name) }
BEGIN {
  for (n = 0; n < 5000; n++) {
    write("crowd/g" n ".go", "//go:build p0_0 && !t" n "\npackage p")
    write("crowd/live" n ".s", "//go:build linux && !t" n)
    write("crowd/dead" n ".s", "//go:build !p0_0 && !t" n)
  }
  write("chain/p.go", "package p")
  for (n = 0; n < 20000; n++) write("chain/h" n "_aix.h", "#include \"h" n + 1 "_aix.h\"")
  for (n = 1; n <= 2000; n++) {
    write(n "/p.go", "package p")
    write(n "/same_aix.h", "#include <same_aix.h>")
  }
  for (n = 0; n < 1000000; n++) print "#include <missing" n ".h>" > "companions/long.c"
  print "#include <h0_aix.h>\n#include <same_aix.h>" > "companions/long.c"
}'

"$PROGRAM" companions table --all-sources > out 2> err || test $? = 1
test "$(cat err)" = "12001 live, 5000 dead, 22000 undecided"
expect_line '^live companions/crowd/live4999.s linux (linux/amd64) with p0_0$'
expect_line '^dead companions/crowd/dead4999.s no Go file in its folder is compiled with it;'
expect_line '^undecided companions/chain/h19999_aix.h chain/h19998_aix.h includes it$'
expect_line '^undecided companions/1/same_aix.h 10/same_aix.h includes it$'
