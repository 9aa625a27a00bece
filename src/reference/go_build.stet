// Go's own choice of files to compile. Only the tests call it, to check that this program agrees.

pub port GoBuild {
  // `tags` may have cgo among them. The release is Go 1.21.
  compiles(name: Str, source: Str, goos: Str, goarch: Str, tags: [Text]) readonly -> Bool
}
