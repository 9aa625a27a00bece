#!/bin/sh
# Runs --all-sources on Go's own library. Its companions are compared with `go list`, and no dead
# file may be among those that the C preprocessor opens for the ones that are compiled.
set -eu
. "$(dirname "$0")/helpers/go_setup.sh"
. "$(dirname "$0")/helpers/go_library.sh"
library=$(cd "$library" && pwd -P)  # Its paths are compared with those from realpath.

has_go='or .GoFiles .CgoFiles .TestGoFiles .XTestGoFiles'

compare() {
  audit_library "$@" --all-sources
  awk -F '\t' '$2 !~ "[.]go$"' report > companions
  expect_go_agrees companions "{{if $has_go}}$(files_of S H C CXX M F Swig SwigCXX Syso){{end}}"
  test "$(wc -l < live)" -gt 30
  test "$(wc -l < dead)" -gt 400

  # With -MG, a header that only another system has is passed over.
  cc -x assembler-with-cpp -w -nostdinc -MM -MG -I "$library/runtime" $(grep '[.][sSc]$' compiled) \
    > rules
  tr ' ' '\n' < rules | grep '^/' | xargs realpath | sort -u > opened
  test "$(grep -c '[.]h$' opened)" -ge 3
  if comm -12 dead opened | grep .; then echo "$GOOS/$GOARCH includes these dead files"; exit 1; fi
}

compare linux amd64 1
compare ios arm64 1
compare windows 386 0
compare linux ppc64le 0
