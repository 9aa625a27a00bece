#!/bin/sh
# Compares the built program with `go list`, on the thousands of files in Go's own library.
set -eu
command -v go > /dev/null || { echo "go isn't installed" > "$SKIP_FILE"; exit 0; }
export LC_ALL=C GOCACHE="$PWD/cache" GOFLAGS= GOTOOLCHAIN=local GOPROXY=off
library=$(go env GOROOT)/src

compare() {
  export GOOS="$1" GOARCH="$2" CGO_ENABLED="$3"
  if [ "$CGO_ENABLED" = 1 ]; then cgo=cgo; else cgo='!cgo'; fi
  release=$(go list -f '{{join context.ReleaseTags "\n"}}' unsafe | tail -n 1)
  implied="$release $(go list -f '{{join context.ToolTags " "}}' unsafe)"
  echo "only | $GOOS/$GOARCH | $implied $cgo !race !msan !asan |" > table
  "$PROGRAM" "$library" table > report 2> summary || test $? = 1

  # cmd is another module, and `go list` knows a vendored package by its import path alone.
  awk -F '\t' '$1 != "skipped" && $2 !~ "/src/(cmd|vendor)/"' report > judged
  grep '^live' judged | cut -f 2 | sort > live
  grep '^dead' judged | cut -f 2 | sort > dead
  folders=$(cut -f 2 judged | sed "s|^$library/||; s|/[^/]*\$||" | grep -v '\.go$' | sort -u)
  go list -e -find -f '{{$dir := .Dir}}
{{range .GoFiles}}{{$dir}}/{{.}}
{{end}}{{range .CgoFiles}}{{$dir}}/{{.}}
{{end}}{{range .TestGoFiles}}{{$dir}}/{{.}}
{{end}}{{range .XTestGoFiles}}{{$dir}}/{{.}}
{{end}}' $folders | sort > compiled

  test "$(wc -l < live)" -gt 2000
  test "$(wc -l < dead)" -gt 500
  if comm -12 dead compiled | grep .; then echo "$GOOS/$GOARCH compiles these dead files"; exit 1; fi
  if comm -23 live compiled | grep .; then echo "$GOOS/$GOARCH skips these live files"; exit 1; fi
}

compare linux amd64 1
compare ios arm64 1
compare windows 386 0
compare js wasm 0
