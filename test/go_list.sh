#!/bin/sh
# Compares the built program with `go list`, on the thousands of files in Go's own library.
set -eu
. "$(dirname "$0")/helpers/go_setup.sh"
. "$(dirname "$0")/helpers/go_library.sh"

compare() {
  audit_library "$@"
  expect_go_agrees report "$(files_of Go Cgo TestGo XTestGo)"
  test "$(wc -l < live)" -gt 2000
  test "$(wc -l < dead)" -gt 500
}

compare linux amd64 1
compare ios arm64 1
compare windows 386 0
compare js wasm 0
