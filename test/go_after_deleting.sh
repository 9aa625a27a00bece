#!/bin/sh
# Deletes the dead files that have no caution, and checks that Go still builds and generates.
set -eu
. "$(dirname "$0")/helpers/go_setup.sh"

echo 'only | linux/amd64 | go1.26 cgo |' > table
mkdir -p src/app src/third_party/x src/_third src/_tool src/tmpl
cd src
printf 'module m\ngo 1.22\n' > go.mod
printf 'package main\nimport (_ "m/_third"; _ "m/_tool")\nfunc main() {}\n' > main.go
for file in app/app.go third_party/x/x.go _third/x.go tmpl/_head.go tmpl/_foot.go tmpl_plan9.go; do
  echo 'package p' > "$file"
done

for name in old older unused; do printf '//go:build plan9\n\npackage p\n' > "app/$name.go"; done
ln -s ../../app/old.go third_party/x/old.go
ln -s ../app/older.go _third/older.go
ln -s ../tmpl_plan9.go _tool/tmpl_plan9.go

embedding() { printf 'package %s\nimport _ "embed"\n//go:embed %s\nvar text string\n' "$1" "$2"; }
embedding p tmpl_plan9.go > _tool/t.go
{ printf '//go:build ignore\n\n'; embedding main tmpl/_head.go; echo 'func main() {}'; } > gen.go
echo '//go:generate go run gen.go' >> main.go

code=0
"$PROGRAM" . ../table --leave-out third_party > ../report 2> ../summary || code=$?
test "$code" = 1
offered=$(grep '^dead' ../report | grep -v CAUTION | cut -f 2 | tr '\n' ' ')
test "$offered" = './app/unused.go ./tmpl/_foot.go '
rm $offered

export GODEBUG=embedfollowsymlinks=1
go build ./...
go generate .
