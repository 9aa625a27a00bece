// These show that the lists have no name that Go lacks. test/go_names.sh shows that they lack none.
import ./reference/go_build { GoBuild }

fn go_compiles(name: Str, goos: Str, goarch: Str) -> Bool {
  GoBuild.compiles(name, "package p", goos, goarch, [])
}

// Go only looks at the second to last part of a name if it's a system, and the last is an
// architecture. So these names are left out only if Go knows the word, and as that kind.
test "Go knows each system" {
  expect go_compiles("a_other_amd64.go", "unknown", "amd64")
  for system in systems {
    expect not go_compiles("a_{system}_amd64.go", "unknown", "amd64")
  }
}

test "Go knows each architecture" {
  expect go_compiles("a_plan9_other.go", "linux", "other")
  for architecture in architectures {
    expect not go_compiles("a_plan9_{architecture}.go", "linux", architecture)
  }
}
