# Reviews
Bugs 1 and 2, and the second review's first three gaps, have been fixed since.

## 2027-01-06, at 3ff0255
Two bugs. In both, deleting a file that's called dead breaks a build, and both need a symbolic link.
The table below is `only | linux/amd64 | go1.26 cgo |`, src/go.mod has `module m` and `go 1.26`,
and Go is 1.26.8.

### Bug 1: a dead file is still needed by a link in a left-out or skipped folder
Input:

    src/app/app.go              package x
    src/app/old.go              //go:build plan9, a blank line, package x
    src/third_party/x/x.go      package x
    src/third_party/x/old.go    a link to ../../app/old.go

    unbuilt src table --leave-out third_party

- **Right answer:** app/old.go is undecided. Go opens the link on every platform, to read its
  constraint, and the link can't be offered for deletion along with its file. README.md says that a
  file outside a left-out folder is undecided if a link in it may need that file.
- **What it did:** it printed `dead src/app/old.go`, with no caution, and exited with 0.
  `go build ./...` passes before that file is deleted. Afterwards it fails with
  `open …/third_party/x/old.go: no such file or directory`.

Without the option, both names are called dead, so they go together. If the folder is named
`_third`, the bug needs no option, and `go build ./_third/x` fails.

### Bug 2: a file is called dead though a skipped folder embeds it through a link
Input:

    src/main.go          package main, which imports "m/_tool"
    src/tmpl.go          //go:build ignore, a blank line, package main
    src/_tool/t.go       package tool, which imports "embed" and has //go:embed tmpl.go
    src/_tool/tmpl.go    a link to ../tmpl.go

    unbuilt src table

- **Right answer:** tmpl.go is undecided. NOTES.md says "A link that a pattern names is spared, and
  so is its file", and its rule 7 protects embedded files. No limit in README.md covers this.
- **What it did:** it printed `dead src/tmpl.go`, with just the caution for `ignore`.
  `GODEBUG=embedfollowsymlinks=1 go build .` passes before that file is deleted, and fails
  afterwards. It's rare, since Go only embeds a link with that setting.

If the folder is named `tool`, the file is spared, with or without `--leave-out tool`. The bug also
shows when the link is dead by its name, as with tmpl_plan9.go, which bug 1 doesn't.

### Known gaps, for the owner to decide
Each is in README.md or NOTES.md, and each was tried.
- **Leaving a folder out can turn exit code 0 into 1.** With `--all-sources`, defs_plan9.h is dead
  if only vendor/v/a_plan9.c includes it. With `--leave-out vendor` too, it's undecided. The ticket
  wanted to be rid of exit codes that come from vendor/.
- **A folder that can't be read keeps its undecided line inside a left-out one,** and so the exit
  code is 1. It was tried with a path that's too long. This is NOTES.md's open question.
- **These needed files are called dead, with no caution on their lines:**
  - x_plan9.h, which a cgo file that builds includes through a macro or by `#include_next`
  - tmpl/a_plan9.go, when the source folder is tmpl and its embedder is just above it
  - a_plan9.go, at the end of x.go -> ../ext/y.go -> ../src/a_plan9.go
  - a_wasip1.go with a `go1.20` row, where that ending meant nothing yet
  - magefile.go, tagged `mage`, unless the table lists that tag. Only `ignore`, `generate` and
    `tools` get a caution.
- **x.c is live beside a Go file that doesn't use cgo,** where Go won't compile it.

Also seen: a link that leaves the source folder puts a paragraph from Stet's runtime on standard
error. It tells the user to edit package.stet, which they don't have. The report is unaffected.

### What else was tried
- 2,400 generated trees, with odd headers, companions, links, embeds, skipped and left-out folders,
  and drops. All 11,252 live examples were checked with `go list`. Then the 6,247 dead and stranded
  files were deleted, and each package that had no error was listed again for every remaining build.
  Only the two kinds of failure above turned up.
- Go's own tree with `--all-sources` and `--drop`, which takes 3 s. Leaving out three folders only
  swapped their files' lines for three skipped lines.
- Source folders given through links, with `..` or with extra slashes; a table from a pipe; 14 odd
  values for `--leave-out`; dropping every platform; and output to a full disk.
- Pipes, link loops, UTF-16, NULs, invalid bytes in names and constraints, odd embed patterns, a
  1.1 GB embedder (11 s), and folders 2,500 deep.

## 2027-01-06, a second review, at 7a39a9f
One minor bug, in an example. No new case was found where a file is called dead against the rules.
The two bugs above weren't tried again, and the code hasn't changed since. Go is 1.26.8.

### Bug 3 (minor): a companion's example has a custom tag that isn't needed
Input, with the table `only | linux/amd64 | go1.26 | integration`, which leaves `cgo` unstated:

    src/a.go         //go:build cgo, a blank line, package p
    src/b.go         //go:build !cgo, a blank line, package p
    src/c_test.go    //go:build integration, a blank line, package p
    src/x.s          empty

    unbuilt src table --all-sources

- **Right answer:** x.s is live `with no custom tags`. README.md promises a companion's example
  "with no custom tags if none are needed". With no tags, `go list` has x.s in SFiles whether
  CGO_ENABLED is 0 or 1.
- **What it did:** it printed `live src/x.s only (linux/amd64) with integration`. That example does
  build the file, so nothing is lost. But a file that's in every build seems to be for tests alone.

It also happens with a single, unconstrained Go file, if the companion's own constraint is
`cgo || !cgo || extra` and `extra` is a custom tag.

### Gaps, for the owner to decide
Each was tried, and follows a rule or a limit in README.md or NOTES.md. In the first four, a needed
file is called dead with no caution on its line.
- **A row's feature doesn't replace the `*` row's,** though its release and its compiler do. With
  `amd64.v3` in the `*` row and `amd64.v1` in a row for old machines, a fallback that needs
  `amd64 && !amd64.v3` is dead. GOAMD64=v1 compiles it. The row has to say `!amd64.v3` as well. The
  same goes for `386.sse2` and `386.softfloat`, which Go never sets together.
- **Two releases in one row are accepted, and only the later counts.** With `go1.20 go1.26`, a file
  that needs `!go1.21` is dead. README.md says to add a row, but other doubtful tables are refused.
- **What a generator embeds is dead.** gen.go is tagged `ignore`, and embeds tmpl/_head.go. Only
  gen.go gets the caution, so a user who heeds it still deletes the template. `go generate` then
  fails.
- **A header that a cgo flag includes is dead,** as with `#cgo CFLAGS: -include _config.h`.
  `go build` fails once it's deleted.
- **Things that Go passes over are undecided,** and so make the exit code 1: macOS's ._a.go,
  Emacs's lock .#a.go, and a link to a folder if it has a name like nats.go.

Also seen, and harmless to files:
- Suspending a run for 35 s, as Ctrl-Z does, left one good file undecided in 2 of 12 runs, with
  `Go's parser gave no answer`.
- Killing the parser's processes ends the run with no report and exit code 101, which README.md
  doesn't list.
- Dead files are slow if the table is huge. With 47 platforms, 10,000 of them take 1.3 s with 100
  custom tags, and 15 s with 1,000. With 200 platforms and 2,000 tags, a run on 25,000 was stopped
  after two minutes. No real table is likely to be that large.
- `#include <map>` makes it read the whole of any file named map. A 5 GB one took 5 GB of memory.

### What else was tried
- 1,500 generated tables and trees, against a separate model that uses truth tables. They had `*`
  rows, old releases, gccgo, unstated tags, CR LF, drops and chains of includes. It checked 18,485
  verdicts, 5,974 examples, the tags that explanations call on or off, and the includer that's
  named. The only differences came from an unstated tag that's needed both on and off, or either
  way, as in bug 3. None was unsafe.
- Real builds: 1,676 dead and stranded files were deleted from a copy of Go's tree. `std` still
  built for the four platforms that were kept, and so did `cmd` and a race build on Linux.
- Every prefix of eight small Go and assembly files, against `go list`. The files that were decided
  agree with it, with its index on and off.
- Files replaced, folders swapped for links, and signals during a run.
- The release build, one processor, an empty environment, few file descriptors, closed standard
  streams, the program and the table reached through links, and its report given as its table.
- An embedder behind an absolute link, and names with commas, backslashes and combining marks.
- 300,000 other files, 30,000 links to one file, and 20,000 included namesakes, in 3 s or less each.
  10,000 wildcard embeds over a folder of 20,000 files took 35 s.
