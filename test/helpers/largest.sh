# Writes the table for the largest loads. It has 90 custom tags, and 40 rows before Linux.
tags=$(awk 'BEGIN { for (p = 0; p < 10; p++) for (h = 0; h < 9; h++) printf " p%d_%d", p, h }')
{
  echo "* | | go1.26 | $tags"
  for n in $(seq 40); do echo "windows$n | windows/amd64 | |"; done
  echo "linux | linux/amd64 | |"
} > table

# Takes a pattern for a line of the report in `out`, with spaces for its tabs.
expect_line() {
  tr '\t' ' ' < out | grep -q -- "$1" || { echo "no line matches: $1"; exit 1; }
}
