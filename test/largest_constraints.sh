#!/bin/sh
# Runs the built program on a large tree, and on the hardest constraints that the caps allow.
set -eu
. "$(dirname "$0")/helpers/largest.sh"

# Prints a constraint that puts each of $1 pigeons in one of $2 holes, with no two sharing.
# Go's own limit of 1,000 terms allows 9 pigeons and 8 holes.
pigeons() {
  awk -v pigeons="$1" -v holes="$2" 'BEGIN {
    printf "//go:build linux"
    for (p = 0; p < pigeons; p++) {
      printf " && (p%d_0", p
      for (h = 1; h < holes; h++) printf " || p%d_%d", p, h
      printf ")"
    }
    for (h = 0; h < holes; h++) {
      printf " && (linux"
      for (p = 0; p < pigeons; p++) for (q = 0; q < p; q++) printf " && !(p%d_%d && p%d_%d)", p, h, q, h
      printf ")"
    }
    print "\npackage p"
  }'
}

mkdir src
pigeons 8 8 > src/fits.go
pigeons 6 5 > src/crowded.go
pigeons 9 8 > src/too_hard.go
awk 'BEGIN { printf "//go:build a"; for (n = 0; n < 900; n++) printf n % 30 ? " && !a" : " || !a"
  print "\npackage p" }' > src/too_large.go
awk 'BEGIN { printf "//go:build a"; for (n = 0; n < 900; n++) printf " || a"; print "\npackage p" }' > src/too_deep.go
awk 'BEGIN { printf "//go:build "; for (n = 0; n < 1000000; n++) printf "("; print "\npackage p" }' > src/parens.go
awk 'BEGIN { for (n = 0; n < 200000; n++) print "// licence"; print "//go:build plan9\npackage p"
  for (n = 0; n < 2000000; n++) print "var _ = 123456789" }' > src/long.go

for folder in $(seq 200); do
  mkdir "src/$folder"
  for file in $(seq 100); do
    printf '//go:build unix && p0_0\npackage p\n' > "src/$folder/f${file}_linux.go"
    printf '//go:build unix && p0_0\npackage p\n' > "src/$folder/f${file}_plan9.go"
  done
done

code=0
"$PROGRAM" src table > out 2> err || code=$?
test "$code" = 1
test "$(cat err)" = "20001 live, 20002 dead, 4 undecided"

expect_line '^live src/fits.go linux'
expect_line '^dead src/crowded.go .* on linux, no choice of tags satisfies'
expect_line '^dead src/long.go its constraint needs plan9;'
expect_line '^undecided src/too_hard.go on linux, the search ran out of steps$'
expect_line '^undecided src/too_large.go its constraint has more than 2000 tags and operators$'
expect_line '^undecided src/too_deep.go its constraint is more than 200 levels deep$'
expect_line '^undecided src/parens.go its constraint is malformed: build expression too large$'
