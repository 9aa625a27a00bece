// Which tags Go sets, for claims to use. This says it again, apart from the code in go_targets.stet
// and in the words of `go help buildconstraint`, so that one slip can't change both.

// Whether every build for this GOOS and GOARCH has the tag on, in today's Go.
pub spec fn is_always_on(tag: Text, system: Text, architecture: Text) -> Bool {
  tag == system
    or tag == architecture
    or (tag == "linux" and system == "android")
    or (tag == "solaris" and system == "illumos")
    or (tag == "darwin" and system == "ios")
    or (tag == "unix" and is_unix(system))
}

spec fn is_unix(system: Text) -> Bool {
  system is "aix" | "android" | "darwin" | "dragonfly" | "freebsd" | "hurd"
    or system is "illumos" | "ios" | "linux" | "netbsd" | "openbsd" | "solaris"
}

// Whether this is one of the tags above, and Go 1.N is known not to have had it yet.
pub spec fn is_too_new(tag: Text, minor: u64?) -> Bool {
  tag == "unix" and minor is some(number) and number <= 18
}

// Whether one of Go's flags or variables may turn the tag on, with no -tags flag.
pub spec fn is_up_to_go(tag: Text, architecture: Text) -> Bool {
  tag == "cgo"  // CGO_ENABLED
    or tag is "race" | "msan" | "asan"  // flags of the same names
    or tag == "boringcrypto"            // GOEXPERIMENT
    or tag.starts_with("goexperiment.")
    or tag.starts_with("fips140v")          // GOFIPS140
    or tag.starts_with(architecture + ".")  // GOAMD64, GOARM and the like
}

// Whether the tag begins with this GOARCH and a dot, as amd64.v3 does for amd64.
pub spec fn is_own_feature(tag: Text, architecture: Text) -> Bool {
  tag.cut('.') is (owner, some(_)) and owner == architecture
}

// Whether the tag begins with another GOARCH and a dot, as amd64.v3 does for arm64.
pub spec fn is_foreign_feature(tag: Text, architecture: Text) -> Bool {
  tag.cut('.') is (owner, some(_)) and is_architecture(owner) and owner != architecture
}

spec fn is_architecture(name: [u8]) -> Bool {
  name is "386" | "amd64" | "amd64p32" | "arm" | "armbe" | "arm64" | "arm64be" | "loong64"
    or name is "mips" | "mipsle" | "mips64" | "mips64le" | "mips64p32" | "mips64p32le"
    or name is "ppc" | "ppc64" | "ppc64le" | "riscv" | "riscv64" | "s390" | "s390x"
    or name is "sparc" | "sparc64" | "wasm"
}

// The N of a tag that's spelled just as Go writes go1.N.
pub spec fn release(tag: [u8]) -> Int? {
  if not tag.starts_with("go1.") { return none }
  number = value_of_digits(tag[4..], 10)
  if 1 <= number < 1 << 64 and tag[4..] == decimal(number) { number } else { none }
}
