// What Go knows about operating systems, architectures and its own tags, as of Go 1.26.
import ./go_rules

// Go keeps retired and reserved names in these lists, since they still count in filenames.
const systems: List<Text> = [
  "aix", "android", "darwin", "dragonfly", "freebsd", "hurd", "illumos", "ios", "js", "linux",
  "nacl", "netbsd", "openbsd", "plan9", "solaris", "wasip1", "windows", "zos",
]

const architectures: List<Text> = [
  "386", "amd64", "amd64p32", "arm", "armbe", "arm64", "arm64be", "loong64", "mips", "mipsle",
  "mips64", "mips64le", "mips64p32", "mips64p32le", "ppc", "ppc64", "ppc64le", "riscv", "riscv64",
  "s390", "s390x", "sparc", "sparc64", "wasm",
]

pub fn is_system(name: Str) -> Bool { systems.any(known => known == name) }

pub fn is_architecture(name: Str) -> Bool { architectures.any(known => known == name) }

// Returns the tags that are on in every build for this GOOS, besides its own name.
pub table family(system: Str) -> List<Text> {
  "android" => ["linux", "unix"]
  "illumos" => ["solaris", "unix"]
  "ios"     => ["darwin", "unix"]
  "aix" or "darwin" or "dragonfly" or "freebsd" or "hurd" => ["unix"]
  "linux" or "netbsd" or "openbsd" or "solaris" => ["unix"]
  else      => []
}

// The tag unix came with Go 1.19. The other tags of a family are as old as its GOOS.
pub const first_release_with_unix = 19

// Returns 21 for "go1.21". Other spellings, such as "go1.021" and "go1.21.3", are ordinary tags.
pub fn release_number(tag: Str) -> u64? {
  claim result == go_rules.release(tag)

  digits = try tag.strip_prefix("go1.")
  if digits.starts_with("0") { none } else { digits.to_u64() }
}

// Whether Go turns this tag on or off according to its own settings, with no -tags flag.
pub fn is_toolchain_tag(tag: Str, architecture: Str) -> Bool {
  tag is "cgo" | "race" | "msan" | "asan" | "boringcrypto"
    or tag.starts_with("goexperiment.")
    or tag.starts_with("fips140v")
    or tag.starts_with("{architecture}.")
}

// A feature is a tag that begins with a GOARCH and a dot.
pub fn is_foreign_feature(tag: Text, architecture: Text) -> Bool {
  claim result == go_rules.is_foreign_feature(tag, architecture)

  (owner, some(_)) = tag.cut('.') else return false
  is_architecture(owner) and owner != architecture
}

pub fn is_own_feature(tag: Text, architecture: Text) -> Bool {
  claim result == go_rules.is_own_feature(tag, architecture)

  (owner, some(_)) = tag.cut('.') else return false
  owner == architecture
}

// Go has two names for one tag, and only looks for the newer one among the tags that are on.
pub fn current_name(tag: Str) -> Text {
  if tag == "boringcrypto" { "goexperiment.boringcrypto" } else { tag }
}
