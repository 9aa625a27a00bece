// Go's own choice of files to compile. Only the tests call it, to check that this program agrees.

pub port GoBuild {
  // `tags` may have cgo among them. The release is Go 1.21.
  compiles(name: Str, source: Str, goos: Str, goarch: Str, tags: [Text]) readonly -> Bool

  // The same for a file that isn't Go, in a package that's always compiled and that uses cgo.
  compiles_companion(name: Str, source: Str, goos: Str, goarch: Str, tags: [Text]) readonly -> Bool
}
