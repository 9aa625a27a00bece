#!/bin/sh
# Runs the built program on a large tree, and on the hardest constraints that the caps allow.
set -eu

# Prints a constraint that puts each of $1 pigeons in one of $2 holes, with no two sharing.
# Go's own limit of 1,000 terms allows 9 pigeons and 8 holes.
pigeons() {
  awk -v pigeons="$1" -v holes="$2" 'BEGIN {
    printf "//go:build linux"
    for (p = 0; p < pigeons; p++) {
      printf " && (p%d_0", p
      for (h = 1; h < holes; h++) printf " || p%d_%d", p, h
      printf ")"
    }
    for (h = 0; h < holes; h++) {
      printf " && (linux"
      for (p = 0; p < pigeons; p++) for (q = 0; q < p; q++) printf " && !(p%d_%d && p%d_%d)", p, h, q, h
      printf ")"
    }
    print "\npackage p"
  }'
}

mkdir src
pigeons 8 8 > src/fits.go
pigeons 6 5 > src/crowded.go
pigeons 9 8 > src/too_hard.go
awk 'BEGIN { printf "//go:build a"; for (n = 0; n < 900; n++) printf n % 30 ? " && !a" : " || !a"
  print "\npackage p" }' > src/too_large.go
awk 'BEGIN { printf "//go:build a"; for (n = 0; n < 900; n++) printf " || a"; print "\npackage p" }' > src/too_deep.go
awk 'BEGIN { printf "//go:build "; for (n = 0; n < 1000000; n++) printf "("; print "\npackage p" }' > src/parens.go
awk 'BEGIN { for (n = 0; n < 200000; n++) print "// licence"; print "//go:build plan9\npackage p"
  for (n = 0; n < 2000000; n++) print "var _ = 123456789" }' > src/long.go

for folder in $(seq 200); do
  mkdir "src/$folder"
  for file in $(seq 100); do
    printf '//go:build unix && p0_0\npackage p\n' > "src/$folder/f${file}_linux.go"
    printf '//go:build unix && p0_0\npackage p\n' > "src/$folder/f${file}_plan9.go"
  done
done

tags=$(awk 'BEGIN { for (p = 0; p < 10; p++) for (h = 0; h < 9; h++) printf " p%d_%d", p, h }')
{
  echo "* | | go1.26 | $tags"
  for n in $(seq 40); do echo "windows$n | windows/amd64 | |"; done
  echo "linux | linux/amd64 | |"
} > table

code=0
"$PROGRAM" src table > out 2> err || code=$?
test "$code" = 1
test "$(cat err)" = "20001 live, 20002 dead, 4 undecided"

expect_line() {
  tr '\t' ' ' < out | grep -q -- "$1" || { echo "no line matches: $1"; exit 1; }
}

expect_line '^live src/fits.go linux'
expect_line '^dead src/crowded.go .* on linux, no choice of tags satisfies'
expect_line '^dead src/long.go its constraint needs plan9;'
expect_line '^undecided src/too_hard.go on linux, the search ran out of steps$'
expect_line '^undecided src/too_large.go its constraint has more than 2000 tags and operators$'
expect_line '^undecided src/too_deep.go its constraint is more than 200 levels deep$'
expect_line '^undecided src/parens.go its constraint is malformed: build expression too large$'

# Many embedders share a folder with the files that they embed, and one of them is very long.
mkdir embeds
awk 'BEGIN {
  top = "package p\nimport \"embed\""
  for (n = 0; n < 10000; n++) {
    file = "embeds/e" n ".go"
    print top "\n//go:embed f" n "_plan9.go *_aix.go\nvar _ embed.FS" > file; close(file)
    file = "embeds/f" n "_plan9.go"; print "package p" > file; close(file)
    file = "embeds/f" n "_aix.go"; print "package p" > file; close(file)
  }
  print top > "embeds/long.go"
  for (n = 0; n < 200000; n++) print "//go:embed missing" n "\nvar _ embed.FS" > "embeds/long.go"
  print "//go:embed last_zos.go\nvar _ embed.FS" > "embeds/long.go"
}'
echo 'package p' | tee embeds/last_zos.go > embeds/unused_zos.go

"$PROGRAM" embeds table > out 2> err || test $? = 1
test "$(cat err)" = "10001 live, 1 dead, 20001 undecided"
expect_line '^undecided embeds/f9999_plan9.go e9999.go embeds it$'
expect_line '^undecided embeds/f9999_aix.go e0.go embeds it$'
expect_line '^undecided embeds/last_zos.go long.go embeds it$'

# One folder has 5,000 Go files and 10,000 companions, nearly all with constraints of their own.
# Another has a chain of 20,000 includes, and 2,000 more all include each other's namesakes.
mkdir companions companions/crowd companions/chain
(cd companions && seq 2000 | xargs mkdir)
awk 'function write(name, text) { name = "companions/" name; print text > name; close(name) }
BEGIN {
  for (n = 0; n < 5000; n++) {
    write("crowd/g" n ".go", "//go:build p0_0 && !t" n "\npackage p")
    write("crowd/live" n ".s", "//go:build linux && !t" n)
    write("crowd/dead" n ".s", "//go:build !p0_0 && !t" n)
  }
  write("chain/p.go", "package p")
  for (n = 0; n < 20000; n++) write("chain/h" n "_aix.h", "#include \"h" n + 1 "_aix.h\"")
  for (n = 1; n <= 2000; n++) {
    write(n "/p.go", "package p")
    write(n "/same_aix.h", "#include <same_aix.h>")
  }
  for (n = 0; n < 1000000; n++) print "#include <missing" n ".h>" > "companions/long.c"
  print "#include <h0_aix.h>\n#include <same_aix.h>" > "companions/long.c"
}'

"$PROGRAM" companions table --all-sources > out 2> err || test $? = 1
test "$(cat err)" = "12001 live, 5000 dead, 22000 undecided"
expect_line '^live companions/crowd/live4999.s linux (linux/amd64) with p0_0$'
expect_line '^dead companions/crowd/dead4999.s no Go file in its folder is compiled with it;'
expect_line '^undecided companions/chain/h19999_aix.h chain/h19998_aix.h includes it$'
expect_line '^undecided companions/1/same_aix.h 10/same_aix.h includes it$'

# 10,000 generators all embed each other, and a skipped folder has a link to each of 20,000 files.
mkdir kept kept/gen kept/old kept/_links
awk 'function write(name, text) { name = "kept/" name; print text > name; close(name) }
BEGIN {
  top = "//go:build ignore\npackage p\nimport \"embed\""
  for (n = 0; n < 10000; n++) write("gen/g" n ".go", top "\n//go:embed *.go\nvar _ embed.FS")
  for (n = 0; n < 20000; n++) write("old/f" n "_aix.go", "package p")
}'
(cd kept/_links && seq -f ../old/f%g_aix.go 0 19999 | xargs sh -c 'ln -s "$@" .' sh)

"$PROGRAM" kept table > out 2> err || test $? = 1
test "$(cat err)" = "0 live, 0 dead, 30000 undecided"
expect_line '^undecided kept/gen/g0.go gen/g1.go embeds it$'
expect_line '^undecided kept/gen/g9999.go gen/g0.go embeds it$'
expect_line '^undecided kept/old/f19999_aix.go the link _links/f19999_aix.go .* gets no line$'
