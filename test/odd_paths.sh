#!/bin/sh
# Puts odd bytes in each part of a real path. A dead or stranded line has to give its own file's
# path, byte for byte, and a file is only spared if its line doesn't.
set -eu
export LC_ALL=C
printf 'linux | linux/amd64 | |\nwindows | windows/amd64 | |\n' > table

# Takes the source folder, and a path below it with no ending.
check() {
  mkdir -p "$(dirname "$1/$2")"
  for tag in plan9 windows; do printf '//go:build %s\npackage p\n' $tag > "$1/$2-$tag.go"; done
  "$PROGRAM" "$1" table --drop windows > report 2> summary || test $? = 1
  printf '%s\n' "$1/$2-plan9.go" "$1/$2-windows.go" > paths
  if cut -f 2 report | cmp -s - paths; then
    test "$(cut -f 1 report | tr '\n' ' ')" = 'dead stranded '
  else
    test "$(cut -f 1,3 report | grep -cx "undecided.its path can't be printed exactly")" = 2
  fi
  rm -r "$1"
}

# Every byte but NUL and the slash, then é, U+FFFD, a C1 control, a line separator, a direction
# mark, a surrogate, and a character that Stet uses to stand for an invalid byte.
for octal in $(seq 255 | awk '$1 != 47 { printf "\\%03o\n", $1 }') '\303\251' '\357\277\275' \
  '\302\205' '\342\200\250' '\342\200\256' '\355\240\200' '\364\217\273\277'; do
  odd=$(printf "a${octal}b")
  printf 'trying %s\n' "$octal"
  check src "$odd"
  check src "$odd/file"
  check "$odd" file
done
