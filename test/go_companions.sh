#!/bin/sh
# Runs --all-sources on Go's own library. Its companions are compared with `go list`, and no dead
# file may be among those that the C preprocessor opens for the ones that are compiled.
set -eu
command -v go > /dev/null || { echo "go isn't installed" > "$SKIP_FILE"; exit 0; }
export LC_ALL=C GOCACHE="$PWD/cache" GOFLAGS= GOTOOLCHAIN=local GOPROXY=off
library=$(cd "$(go env GOROOT)/src" && pwd -P)

compare() {
  export GOOS="$1" GOARCH="$2" CGO_ENABLED="$3"
  if [ "$CGO_ENABLED" = 1 ]; then cgo=cgo; else cgo='!cgo'; fi
  release=$(go list -f '{{join context.ReleaseTags "\n"}}' unsafe | tail -n 1)
  implied="$release $(go list -f '{{join context.ToolTags " "}}' unsafe)"
  echo "only | $GOOS/$GOARCH | $implied $cgo !race !msan !asan |" > table
  "$PROGRAM" "$library" table --all-sources > report 2> summary || test $? = 1

  # cmd is another module, and `go list` knows a vendored package by its import path alone.
  awk -F '\t' '$1 != "skipped" && $2 !~ "/src/(cmd|vendor)/|[.]go$"' report > judged
  grep '^live' judged | cut -f 2 | sort > live
  grep '^dead' judged | cut -f 2 | sort > dead
  folders=$(cut -f 2 judged | sed "s|^$library/||; s|/[^/]*\$||" | sort -u)
  lists=$(for kind in S H C CXX M F Swig SwigCXX Syso; do
    printf '{{range .%sFiles}}{{$dir}}/{{.}}\n{{end}}' $kind
  done)
  has_go='or .GoFiles .CgoFiles .TestGoFiles .XTestGoFiles'
  go list -e -find -f "{{\$dir := .Dir}}{{if $has_go}}$lists{{end}}" $folders | sort > compiled

  test "$(wc -l < live)" -gt 30
  test "$(wc -l < dead)" -gt 400
  if comm -12 dead compiled | grep .; then echo "$GOOS/$GOARCH compiles these dead files"; exit 1; fi
  if comm -23 live compiled | grep .; then echo "$GOOS/$GOARCH skips these live files"; exit 1; fi

  # With -MG, a header that only another system has is passed over.
  cc -x assembler-with-cpp -w -nostdinc -MM -MG -I "$library/runtime" $(grep '[.][sSc]$' compiled) \
    > rules
  tr ' ' '\n' < rules | grep '^/' | xargs realpath | sort -u > opened
  test "$(grep -c '[.]h$' opened)" -ge 3
  if comm -12 dead opened | grep .; then echo "$GOOS/$GOARCH includes these dead files"; exit 1; fi
}

compare linux amd64 1
compare ios arm64 1
compare windows 386 0
compare linux ppc64le 0
