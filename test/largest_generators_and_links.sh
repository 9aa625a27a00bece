#!/bin/sh
# Runs the built program on many files with cautions, and many links.
# 10,000 generators all embed each other, and a skipped folder has a link to each of 20,000 files.
set -eu
. "$(dirname "$0")/helpers/largest.sh"

mkdir kept kept/gen kept/old kept/_links
awk 'function write(name, text) { name = "kept/" name; print text > name; close(name) }
BEGIN {
  top = "//go:build ignore\npackage p\nimport \"embed\""
  for (n = 0; n < 10000; n++) write("gen/g" n ".go", top "\n//go:embed *.go\nvar _ embed.FS")
  for (n = 0; n < 20000; n++) write("old/f" n "_aix.go", "package p")
}'
(cd kept/_links && seq -f ../old/f%g_aix.go 0 19999 | xargs sh -c 'ln -s "$@" .' sh)

"$PROGRAM" kept table > out 2> err || test $? = 1
test "$(cat err)" = "0 live, 0 dead, 30000 undecided"
expect_line '^undecided kept/gen/g0.go gen/g1.go embeds it$'
expect_line '^undecided kept/gen/g9999.go gen/g0.go embeds it$'
expect_line '^undecided kept/old/f19999_aix.go the link _links/f19999_aix.go .* gets no line$'
