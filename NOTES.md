# Notes

## Rules that must always hold
1. A file is never dead while some supported platform, with some choice of its custom tags, would
   compile it. It's never stranded while a platform that's left would.
2. The platform and tags that are offered for a live file really satisfy its conditions, and the
   table allows them. For an assembly, C or other companion file, they also satisfy those of a .go
   file in its folder.
3. A file whose constraint is malformed, too large or too deep, or whose search runs too long, is
   undecided, and never dead.
4. A file's conditions are the ones that Go itself would apply, from its header and its name.
5. The source folder is only read, and Go's parser can reach neither files nor the network. Nothing
   is read outside the paths that the program is given, even to follow a link.
6. Within the limits that README.md gives, deleting the dead and stranded files never:
   - takes away a file that a remaining build compiles, includes or embeds
   - breaks a link that the report doesn't show
   - takes away another file that's embedded or included by one that the user keeps because of its
     caution for `ignore`, `generate` or `tools`
7. A feature is never on for another architecture, and a row that lists features of its own
   architecture never gets one from the `*` row.
8. The path on a dead or stranded line is exactly that file's path.
9. No file in a folder that's left out is ever offered for deletion.
10. A folder that can't be read keeps its undecided line, even if it's skipped or left out, or is
    inside one that is, since it may hold links.

## Other rules
### The table and the command line
- A GOOS or GOARCH that Go 1.26 doesn't know is refused in the table, since a typo there would make
  live files dead.
- A table is refused if a CR alone separates two of its lines, since a comment could hide a row.
- A word in the table that begins with `go1.` or `1.`, in either case, is refused unless it's Go's
  tag for a release. So `go1.20.14` has to be written `go1.20`.
- `boringcrypto` is read as `goexperiment.boringcrypto`, as Go reads it, in constraints and in the
  table. Examples and explanations use the longer name, which is the one that `-tags` needs.
- `--leave-out` takes off one `./` and one `/`, and tidies nothing else. So `a//b`, `a/./b` and
  `a/.` are refused. So is a name that isn't there, even inside a skipped or left-out folder, and
  one inside a folder that can't be read. Control characters in the message are escaped.

### A file's conditions
- A file that imports "C" needs `cgo`.
- A file whose name begins with `.` or `_`, or whose package is `documentation`, is dead.
- A //go:build line overrides any +build lines. Two //go:build lines are malformed, and so is a
  +build line with a bad term, though Go itself reads that term as `ignore`.
- A file with a malformed constraint is undecided even if its name alone rules it out. So is one
  that isn't valid Go up to the end of its imports, and a test that imports "C".

### Companions
- A companion file has no constraint if Go can't read its leading comments, as when one isn't
  closed, holds a NUL or is followed by a lone `/`. Go then goes by its name alone.
- Any .go file gives the companions in its folder their lines, even one that Go ignores.
- A .go file's conditions aren't known if it can't be read or parsed, or is over the caps. It might
  then be compiled on any platform, whatever its name.
- A companion's search gets the full number of steps for each platform and each .go file.

### Links
- A link to a file is judged by its own name. One that spares its file spares the other links to
  that file too, since it may pass through them. Links to folders aren't followed.
- A link that can't be followed, as when it leaves the source folder, is undecided.
- A link is named as a source file if it ends in .go, or with `--all-sources`, in any ending that's
  judged.
- A link that an include reaches is spared, and so is its file. The same goes for one that an embed
  pattern names, since GODEBUG can make Go follow it.

### Embeds and includes
- A file only embeds if it imports "embed", or isn't valid Go up to the end of its imports. One
  that's dead by its own conditions embeds nothing, even if it's spared, unless it earns a caution.
  A link embeds from its own folder.
- An embedded folder leaves out what Go does: links, other modules, names that a module can't have,
  and without `all:`, names that begin with `.` or `_`. A go.mod that's a link isn't followed, so
  the files beside it are spared.
- A .go file that isn't valid up to the end of its imports is searched for includes if it has `"C"`
  anywhere.
- An include's last part follows its last `/`. If it has a `\`, the name after that is reached too,
  as on Windows. A CR alone ends a line, and a byte-order mark may come first, as compilers allow.
- A file with a caution is spared if a header that it spares includes it in turn.

### The report
- Paths begin with the source folder as it was given. If that can't be printed exactly, no file is
  dead or stranded.
- A file or a subfolder that can't be read doesn't stop the run. If the subfolder would get a
  skipped line, it gets that as well as its undecided one.
- An example comes from the first platform in the table on which one is found. It favors leaving
  tags off, but needn't be the smallest.
- A dead or stranded file gets a caution for each of `ignore`, `generate` and `tools` that its
  constraint mentions, in that order. There's none if Go ignores its name or its package, or if it's
  only dead for want of a Go file. If no platform is left, a stranded file has none, but a dead file
  keeps its own.
- If a file has several reasons to be spared, its explanation gives just one. Of several embedders,
  it names the first in the report's order. Of several links, it names one that isn't dead before
  one that only gets no line.
