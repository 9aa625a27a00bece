const phone = Platform { name: "phone", system: "android", architecture: "arm64" }

test "a target turns on its own tags and its family's" {
  expect phone.setting(each("android", "linux", "unix", "arm64", "gc")) == :on
  expect phone.setting(each("windows", "arm", "amd64.v2", "gccgo", "ignore", "")) == :off
}

test "a tag that Go sets by itself isn't guessed" {
  tag = each(
    "cgo",
    "race",
    "msan",
    "asan",
    "boringcrypto",
    "go1.18",
    "arm64.v8.1",
    "goexperiment.arenas",
    "fips140v1.0",
  )
  expect phone.setting(tag) == :unstated
}

test "a tag that only looks like one of Go's is off" {
  expect phone.setting(each("cgo2", "norace", "goexperiment", "arm64v8", "fips140")) == :off
}

test "a release turns on the earlier ones" {
  platform = Platform { ..phone, release: 21 }
  expect platform.setting(each("go1.1", "go1.9", "go1.21")) == :on
  expect platform.setting(each("go1.22", "go1.100", "go1.0", "go1.09", "go1.21.0", "go1")) == :off
}

test "a release from before unix leaves that tag to the table, and only on a Unix" {
  old_phone = Platform { ..phone, release: 18 }
  expect old_phone.setting("unix") == :unstated
  expect old_phone.setting(each("android", "linux", "arm64")) == :on
  expect Platform { ..old_phone, system: "windows" }.setting("unix") == :off
}

test "gccgo takes the place of gc" {
  expect Platform { ..phone, listed: Map.of_pairs([("gccgo", :on)]) }.setting("gc") == :off
}
