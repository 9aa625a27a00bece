# Notes

## Open questions about the spec
- **What if the table is silent about a tag that Go sets by itself,** such as `cgo` or `go1.21`?
  Taking it as off would call files dead that are compiled every day. So it isn't guessed: a file
  that hangs on such a tag is undecided until the table says.
- **Is a file with `//go:build ignore` dead?** No platform compiles it, so it is. But such files are
  often generators that are run by name, so the explanation warns of that.
- **Does `import "C"` count as a condition?** The spec names only constraints and filename endings.
  Go leaves such a file out without cgo, so it counts, or an example might not build the file.

## Rules that must always hold
1. A file is never called dead while some supported platform, with some choice of its custom tags,
   would compile it.
2. The platform and tags that are offered for a live file really satisfy its conditions, and the
   table allows them.
3. A file whose constraint is malformed, too large or too deep, or whose search runs too long, is
   undecided, and never dead.
4. Dropping a platform only strands a file if no platform that's left could compile it.
5. A file's conditions are the ones that Go itself would apply, from its header and its name.
6. The source folder is only read, and Go's parser can reach neither files nor the network.
