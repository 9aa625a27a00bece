#!/bin/sh
# Tries the built program on every GOOS and GOARCH in the installed Go's own lists. If this fails
# after Go is upgraded, add the new names to src/go_targets.stet.
set -eu
. "$(dirname "$0")/helpers/go_setup.sh"
lists=$(go env GOROOT)/src/internal/syslist/syslist.go
test -f "$lists" || { echo "this needs Go 1.24 or later" > "$SKIP_FILE"; exit 0; }

names_in() { sed -n "/^var $1 /,/^}/p" "$lists" | grep '": ' | cut -d '"' -f 2; }
systems=$(names_in KnownOS)
architectures=$(names_in KnownArch)
test "$(echo $systems | wc -w)" -ge 18
test "$(echo $architectures | wc -w)" -ge 24

mkdir src
echo 'module m' > src/go.mod
for name in $systems $architectures unix; do
  echo 'package p' > "src/name_$name.go"
  printf '//go:build %s\npackage p\n' "$name" > "src/tag-$name.go"
done
for system in $systems; do
  for architecture in $architectures; do echo 'package p' > "src/both_${system}_$architecture.go"; done
done

compare() {
  echo "only | $1/$2 | |" > table
  "$PROGRAM" src table > report 2> summary || { cat summary; exit 1; }
  grep '^live' report | cut -f 2 | sort > live
  (cd src && GOOS=$1 GOARCH=$2 go list -f '{{join .GoFiles "\n"}}') | sed 's|^|src/|' | sort > compiled
  diff live compiled || { echo "Go disagrees on $1/$2"; exit 1; }
}

for system in $systems; do compare "$system" amd64; done
for architecture in $architectures; do compare linux "$architecture"; done
