# Compares the built program with `go list` on Go's own library. This comes after go_setup.sh.
library=$(go env GOROOT)/src

# Takes a GOOS, a GOARCH and CGO_ENABLED, which stay set, and then the program's options. Writes the
# report for just that platform to `report`.
audit_library() {
  export GOOS="$1" GOARCH="$2" CGO_ENABLED="$3"
  shift 3
  if [ "$CGO_ENABLED" = 1 ]; then cgo=cgo; else cgo='!cgo'; fi
  release=$(go list -f '{{join context.ReleaseTags "\n"}}' unsafe | tail -n 1)
  implied="$release $(go list -f '{{join context.ToolTags " "}}' unsafe)"
  echo "only | $GOOS/$GOARCH | $implied $cgo !race !msan !asan |" > table
  "$PROGRAM" "$library" table "$@" > whole_report 2> summary || test $? = 1

  # cmd is another module, and `go list` knows a vendored package by its import path alone.
  awk -F '\t' '$1 != "skipped" && $2 !~ "/src/(cmd|vendor)/"' whole_report > report
}

# Prints a template for `go list`, which lists a package's files of the given kinds.
files_of() {
  for kind; do printf '{{range .%sFiles}}{{$.Dir}}/{{.}}\n{{end}}' "$kind"; done
}

# Takes a file of the report's lines, and a template for the files that Go compiles. Fails unless
# they agree, and leaves the paths in `live`, `dead` and `compiled`.
expect_go_agrees() {
  grep '^live' "$1" | cut -f 2 | sort > live
  grep '^dead' "$1" | cut -f 2 | sort > dead
  folders=$(cut -f 2 "$1" | sed "s|^$library/||; s|/[^/]*\$||" | grep -v '\.go$' | sort -u)
  go list -e -find -f "$2" $folders | sort > compiled
  if comm -12 dead compiled | grep .; then echo "$GOOS/$GOARCH compiles these dead files"; exit 1; fi
  if comm -23 live compiled | grep .; then echo "$GOOS/$GOARCH skips these live files"; exit 1; fi
}
