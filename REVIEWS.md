# Reviews

## 2027-01-06, at 3ff0255
Two bugs. In both, deleting a file that's called dead breaks a build, and both need a symbolic link.
The table below is `only | linux/amd64 | go1.26 cgo |`, src/go.mod has `module m` and `go 1.26`,
and Go is 1.26.8.

### Bug 1: a dead file is still needed by a link in a left-out or skipped folder
Input:

    src/app/app.go              package x
    src/app/old.go              //go:build plan9, a blank line, package x
    src/third_party/x/x.go      package x
    src/third_party/x/old.go    a link to ../../app/old.go

    unbuilt src table --leave-out third_party

- **Right answer:** app/old.go is undecided. Go opens the link on every platform, to read its
  constraint, and the link can't be offered for deletion along with its file. README.md says that a
  file outside a left-out folder is undecided if a link in it may need that file.
- **What it did:** it printed `dead src/app/old.go`, with no caution, and exited with 0.
  `go build ./...` passes before that file is deleted. Afterwards it fails with
  `open …/third_party/x/old.go: no such file or directory`.

Without the option, both names are called dead, so they go together. If the folder is named
`_third`, the bug needs no option, and `go build ./_third/x` fails.

### Bug 2: a file is called dead though a skipped folder embeds it through a link
Input:

    src/main.go          package main, which imports "m/_tool"
    src/tmpl.go          //go:build ignore, a blank line, package main
    src/_tool/t.go       package tool, which imports "embed" and has //go:embed tmpl.go
    src/_tool/tmpl.go    a link to ../tmpl.go

    unbuilt src table

- **Right answer:** tmpl.go is undecided. NOTES.md says "A link that a pattern names is spared, and
  so is its file", and its rule 7 protects embedded files. No limit in README.md covers this.
- **What it did:** it printed `dead src/tmpl.go`, with just the caution for `ignore`.
  `GODEBUG=embedfollowsymlinks=1 go build .` passes before that file is deleted, and fails
  afterwards. It's rare, since Go only embeds a link with that setting.

If the folder is named `tool`, the file is spared, with or without `--leave-out tool`. The bug also
shows when the link is dead by its name, as with tmpl_plan9.go, which bug 1 doesn't.

### Known gaps, for the owner to decide
Each is in README.md or NOTES.md, and each was tried.
- **Leaving a folder out can turn exit code 0 into 1.** With `--all-sources`, defs_plan9.h is dead
  if only vendor/v/a_plan9.c includes it. With `--leave-out vendor` too, it's undecided. The ticket
  wanted to be rid of exit codes that come from vendor/.
- **A folder that can't be read keeps its undecided line inside a left-out one,** and so the exit
  code is 1. It was tried with a path that's too long. This is NOTES.md's open question.
- **These needed files are called dead, with no caution on their lines:**
  - x_plan9.h, which a cgo file that builds includes through a macro or by `#include_next`
  - tmpl/a_plan9.go, when the source folder is tmpl and its embedder is just above it
  - a_plan9.go, at the end of x.go -> ../ext/y.go -> ../src/a_plan9.go
  - a_wasip1.go with a `go1.20` row, where that ending meant nothing yet
  - magefile.go, tagged `mage`, unless the table lists that tag. Only `ignore`, `generate` and
    `tools` get a caution.
- **x.c is live beside a Go file that doesn't use cgo,** where Go won't compile it.

Also seen: a link that leaves the source folder puts a paragraph from Stet's runtime on standard
error. It tells the user to edit package.stet, which they don't have. The report is unaffected.

### What else was tried
- 2,400 generated trees, with odd headers, companions, links, embeds, skipped and left-out folders,
  and drops. All 11,252 live examples were checked with `go list`. Then the 6,247 dead and stranded
  files were deleted, and each package that had no error was listed again for every remaining build.
  Only the two kinds of failure above turned up.
- Go's own tree with `--all-sources` and `--drop`, which takes 3 s. Leaving out three folders only
  swapped their files' lines for three skipped lines.
- Source folders given through links, with `..` or with extra slashes; a table from a pipe; 14 odd
  values for `--leave-out`; dropping every platform; and output to a full disk.
- Pipes, link loops, UTF-16, NULs, invalid bytes in names and constraints, odd embed patterns, a
  1.1 GB embedder (11 s), and folders 2,500 deep.
