# Notes

## Open questions about the spec
- **Should `CAUTION: tools other than Go may build it` spare what that file includes?** For now it
  doesn't, since only the cautions for `ignore`, `generate` and `tools` were asked for. So whoever
  keeps such a C file may still delete its header.
- **Should a link that's kept keep what it leads to, if it was judged dead?** For now it may not, in
  two cases where both names have lines, and whose answers weren't to change:
  - gen.go is a link to _gen.go, which is tagged `ignore`. Both are dead, and only the link has the
    caution.
  - m_linux.go -> l.go -> a_plan9.go, which needs `windows`, and Windows is dropped. l.go is
    stranded, and spares the other two. Deleting it breaks m_linux.go, which Go opens on Linux.

## Rules that must always hold
1. A file is never called dead while some supported platform, with some choice of its custom tags,
   would compile it.
2. The platform and tags that are offered for a live file really satisfy its conditions, and the
   table allows them.
3. A file whose constraint is malformed, too large or too deep, or whose search runs too long, is
   undecided, and never dead.
4. Dropping a platform only strands a file if no platform that's left could compile it.
5. A file's conditions are the ones that Go itself would apply, from its header and its name.
6. The source folder is only read, and Go's parser can reach neither files nor the network. Nothing
   is read outside the paths that the program is given, even to follow a link.
7. Deleting the dead and stranded files never takes away a file that a remaining build compiles,
   includes or embeds, within the limits that README.md gives.
8. A feature is never on for another architecture.
9. The path on a dead or stranded line is exactly that file's path.
10. The example for an assembly, C or other companion file satisfies its own conditions, and those
    of a .go file in its folder.
11. No file in a folder that's left out is ever offered for deletion.
12. A row that lists features of its own architecture never gets one from the `*` row.
13. Deleting the dead and stranded files never breaks a link that the report doesn't show, within
    README.md's limits on which links are seen.
14. If a file is kept because of its caution for `ignore`, `generate` or `tools`, no other file that
    it embeds or includes was offered for deletion, within README.md's limits.
15. A folder that can't be read keeps its undecided line, even if it's skipped or left out, or is
    inside one that is, since it may hold links.

## Other rules
- A tag that Go sets by itself, such as `cgo` or `go1.21`, is never guessed. A file that hangs on
  one is undecided until the table says.
- A file tagged `ignore`, `generate` or `tools` is dead or stranded like any other, with a caution
  for each of those tags that its constraint mentions, in that order. There's none if Go ignores its
  name or its package, if no platform is left, or if it's only dead for want of a Go file.
- A file that imports "C" needs `cgo`.
- Every row gets Go 1.26's rules for filenames and headers, whatever its release.
- Links that are outside the source folder, or in a folder that can't be read, aren't seen.
- A GOOS or GOARCH that Go 1.26 doesn't know is refused in the table, since a typo there would make
  live files dead.
- A table is refused if a CR alone separates two of its lines, since a comment could hide a row.
- A word in the table that begins with `go1.` or `1.`, in either case, is refused unless it's Go's
  tag for a release. So `go1.20.14` has to be written `go1.20`.
- `boringcrypto` is read as `goexperiment.boringcrypto`, as Go reads it, in constraints and in the
  table. Examples and explanations use the longer name, which is the one that `-tags` needs.
- Tests are judged too, and so is vendor/ unless it's left out. Without `--all-sources`, only .go
  files are.
- A //go:build line overrides any +build lines. Two //go:build lines are malformed, and so is a
  +build line with a bad term, though Go itself reads that term as `ignore`.
- A file with a malformed constraint is undecided even if its name alone rules it out. So is one
  that isn't valid Go up to the end of its imports, and a test that imports "C".
- A file whose name begins with `.` or `_`, or whose package is `documentation`, is dead.
- An example comes from the first platform in the table on which one is found. It favors leaving
  tags off, but needn't be the smallest.
- A link to a file is judged by its own name. One that spares its file spares the other links to
  that file too, since it may pass through them. Links to folders aren't followed.
- A link that can't be followed, as when it leaves the source folder, is undecided. It may come
  back in, so no file with the name that the link ends in is called dead or stranded.
  The same goes for the name at the end of any link that isn't itself named as a source file: .go,
  or with `--all-sources`, any ending that's judged.
- If several links spare a file, its explanation names one that isn't dead before one that only gets
  no line.
- A file only embeds if it imports "embed", or isn't valid Go up to the end of its imports. One
  that's dead by its own conditions embeds nothing, even if it's spared, unless it earns a caution.
  A link embeds from its own folder.
- An embedded folder leaves out what Go does: links, other modules, names that a module can't have,
  and without `all:`, names that begin with `.` or `_`. A go.mod that's a link isn't followed, so
  the files beside it are spared.
- A link that a pattern names is spared, and so is its file, since GODEBUG can make Go follow it.
- If several files embed one, its explanation names the first in the report's order.
- A file or a subfolder that can't be read is undecided, and the run goes on. If the subfolder
  would get a skipped line, it gets both.
- Paths begin with the source folder as it was given. If that can't be printed exactly, no file is
  dead or stranded.
- If a file has several reasons to be spared, its explanation gives just one.
- A companion file has no constraint if Go can't read its leading comments, as when one isn't
  closed, holds a NUL or is followed by a lone `/`. Go then goes by its name alone.
- Any .go file gives the companions in its folder their lines, even one that Go ignores.
- A .go file's conditions aren't known if it can't be read or parsed, or is over the caps. It might
  then be compiled on any platform, whatever its name.
- A companion's search gets the full number of steps for each platform and each .go file.
- A .go file that isn't valid up to the end of its imports is searched for includes if it has `"C"`
  anywhere.
- An include's last part follows its last `/`. If it has a `\`, the name after that is reached too,
  as on Windows. A CR alone ends a line, and a byte-order mark may come first, as compilers allow.
- A file with a caution is spared if a header that it spares includes it in turn.
- An include that reaches a link spares the link and its file.
- A folder that's left out is still built, so its links, embeds and includes still spare files
  outside it. Its includers have no line, so they count as undecided, even those that would be dead.
- `--leave-out` takes off one `./` and one `/`, and tidies nothing else. So `a//b`, `a/./b` and
  `a/.` are refused. So is a name that isn't there, even inside a skipped or left-out folder, and
  one inside a folder that can't be read. Control characters in the message are escaped.
