#!/bin/sh
# Runs the built program on many embeds.
# Many embedders share a folder with the files that they embed, and one of them is very long.
set -eu
. "$(dirname "$0")/helpers/largest.sh"

mkdir embeds
awk 'BEGIN {
  top = "package p\nimport \"embed\""
  for (n = 0; n < 10000; n++) {
    file = "embeds/e" n ".go"
    print top "\n//go:embed f" n "_plan9.go *_aix.go\nvar _ embed.FS" > file; close(file)
    file = "embeds/f" n "_plan9.go"; print "package p" > file; close(file)
    file = "embeds/f" n "_aix.go"; print "package p" > file; close(file)
  }
  print top > "embeds/long.go"
  for (n = 0; n < 200000; n++) print "//go:embed missing" n "\nvar _ embed.FS" > "embeds/long.go"
  print "//go:embed last_zos.go\nvar _ embed.FS" > "embeds/long.go"
}'
echo 'package p' | tee embeds/last_zos.go > embeds/unused_zos.go

"$PROGRAM" embeds table > out 2> err || test $? = 1
test "$(cat err)" = "10001 live, 1 dead, 20001 undecided"
expect_line '^undecided embeds/f9999_plan9.go e9999.go embeds it$'
expect_line '^undecided embeds/f9999_aix.go e0.go embeds it$'
expect_line '^undecided embeds/last_zos.go long.go embeds it$'
