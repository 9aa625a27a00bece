#!/bin/sh
# Asks the installed Go which tags it sets with no -tags flag, under each of its settings. A file
# that needs one of them has to be undecided while the table is silent, and never dead.
set -eu
. "$(dirname "$0")/helpers/go_setup.sh"
export GOOS=linux CGO_ENABLED=1 GOMODCACHE="$PWD/modules" GOAMD64=v4 GOARM64=v9.5 GOPPC64=power10

tags_under() {
  env "$@" go list -e -f '{{with context}}{{.ReleaseTags}} {{.ToolTags}} {{.BuildTags}}{{end}}' unsafe |
    tr -d '[]'
}

# Takes a GOARCH, and then tags.
expect_undecided() {
  echo "only | linux/$1 | |" > table
  shift
  test $# -gt 20
  rm -rf src && mkdir src
  for tag; do printf '//go:build %s\npackage p\n' "$tag" > "src/$tag.go"; done
  "$PROGRAM" src table > report 2> summary || test $? = 1
  test "$(wc -l < report)" -eq "$(ls src | wc -l)"
  if grep -v '^undecided.*the table has to say how Go sets' report; then exit 1; fi
}

for architecture in 386 amd64 arm arm64 mips mips64le ppc64le riscv64 wasm; do
  expect_undecided "$architecture" $(tags_under GOARCH="$architecture")
done

settings="GOFLAGS=-race GOFLAGS=-msan GOFLAGS=-asan GOEXPERIMENT=boringcrypto"
for module in "$(go env GOROOT)"/lib/fips140/*.zip; do
  if [ -f "$module" ]; then settings="$settings GOFIPS140=$(basename "$module" .zip)"; fi
done

plain=$(tags_under GOARCH=amd64)
for setting in $settings; do
  tags=$(tags_under GOARCH=amd64 GOFLAGS=-modcacherw "$setting")
  test "$tags" != "$plain"
  expect_undecided amd64 $tags
done
