const sample = """
  # name | GOOS/GOARCH | implied     | custom
  *      |             | go1.26 gc   | cgo integration

  server | linux/amd64 | !race linux | netgo  # our main one
  legacy | aix/ppc64   | go1.18 gccgo !cgo |
  """

test "a row adds to the * row" {
  server = parse(sample)[0]
  expect (server.name, server.system, server.architecture) == ("server", "linux", "amd64")
  expect server.setting(each("go1.26", "gc", "linux")) == :on
  expect server.setting(each("cgo", "integration", "netgo")) == :custom
  expect server.setting(each("race", "gccgo", "go1.27")) == :off
}

test "a row overrides the * row" {
  legacy = parse(sample)[1]
  expect legacy.setting(each("go1.18", "gccgo")) == :on
  expect legacy.setting(each("cgo", "gc", "go1.19", "netgo")) == :off
  expect legacy.setting("race") == :unstated
}

test "a table that was saved on Windows reads the same" {
  expect parse("\u{feff}" + sample.replace("\n", "\r\n")) == parse(sample)
}

fn refusal(text: Str) -> Text {
  _ = parse(text) catch e { return e.message() }
  "accepted"
}

test "a doubtful table is refused" {
  expect refusal(each("", "# nothing\n", "* | | cgo |")) == "it lists no platforms"
  expect refusal(each("a | js/wasm | cgo", "a | js/wasm | | |"))
    == "line 1: expected NAME | GOOS/GOARCH | implied tags | custom tags"
  expect parse(each("a b", "a,b", "") + " | js/wasm | |") fails :bad_row(1, :bad_name(_))
  expect refusal("a | js/wasm | |\n\na | aix/ppc64 | |")
    == "line 3: there's already a platform named a"
  expect parse("a | {each("linx/amd64", "linux/x64", "linux", "")} | |") fails :bad_row(
    1,
    :bad_target(_),
  )
  expect parse(each("a | js/wasm | |", "* | | |") + "\n* | | |") fails :bad_row(
    2,
    :misplaced_shared_row,
  )
  expect parse("* | js/wasm | |") fails :bad_row(1, :misplaced_shared_row)
  expect refusal("a | js/wasm | | x,y") == "line 1: 'x,y' isn't a build tag"
  expect refusal("a | js/wasm | | !x") == "line 1: '!x' isn't a build tag"
  expect refusal("a | js/wasm | " + each("x | x", "x !x |", "!x | x"))
    == "line 1: x is listed in two ways"
  expect refusal("a | js/wasm | gc gccgo |") == "line 1: gccgo is listed in two ways"
  expect refusal("a | ios/arm64 | !darwin |") == "line 1: darwin is always on for this GOOS/GOARCH"
  expect parse("a | js/wasm | " + each("!go1.22 |", "| go1.22", "| gccgo")) fails :bad_row(
    1,
    :implied_only(_),
  )
}

test "boringcrypto is another name for goexperiment.boringcrypto" {
  expect parse("a | js/wasm | | boringcrypto") == parse("a | js/wasm | | goexperiment.boringcrypto")
  expect refusal("a | js/wasm | goexperiment.boringcrypto !boringcrypto |")
    == "line 1: goexperiment.boringcrypto is listed in two ways"
}

test "a release is refused unless it's written as Go's tag for it" {
  word = each("go1.20.14", "go1.20rc1", "1.20", "Go1.20")
  expect parse("* | | go1.26 |\nlegacy | linux/amd64 | {word} |") fails :bad_row(2, :bad_release(_))
}

test "a tag that only has a version in it is accepted" {
  word = each("v1.2", "k8s1.20", "go1", "gogo1.2", "386.sse2")
  expect parse("a | linux/386 | | {word}")[0].setting(word) == :custom
}

test "however a row writes its release, it never gets another one" (minor: u8, patch: u8) {
  front = each("go1.", "Go1.", "GO1.", "1.", "go 1.", "go1.0")
  back = each("", ".{patch}", "rc{patch}", "beta{patch}", ".x", ".")
  word = "{front}{minor}{back}"
  row = each("{word} |", "| {word}", "!{word} |")
  platforms = parse("* | | go1.300 |\nlegacy | linux/amd64 | {row}") catch _ { return }
  expect platforms[0].release == u64(minor)
}

test "a row is refused just if its releases differ" {
  minors = [each(9, 20), each(9, 20), each(9, 20)]
  row = "{each("* |", "a | js/wasm")} | {minors.map(minor => "go1.{minor}").join(" cgo ")} |"
  text = "# releases\n{row}\nb | js/wasm | |"
  if minors.first_where(minor => minor != minors[0]) is some(other) {
    expect refusal(text)
      == "line 2: go1.{minors[0]} and go1.{other} are different releases, so give each a row"
  } else {
    expect parse(text)[0].release == u64(minors[0])
  }
}

test "a comment doesn't swallow the rows below it if lines end in CR alone" {
  expect parse("a | js/wasm | | # main\rb | aix/ppc64 | |\r") fails :bad_row(1, :bad_line_end)
}

table LineEnd | text: Str {
  lf          | "\n"
  cr_lf       | "\r\n"
  cr          | "\r"
}

data Line { is_row: Bool, has_comment: Bool, end: LineEnd }

test "a table is read whole or refused, however its lines end" (lines: List<Line>) {
  var text = "first | js/wasm | |\n", names: List<Text> = ["first"]
  for at, line in lines {
    if line.is_row {
      text.add("p{at} | js/wasm | |")
      names.push("p{at}")
    }

    if line.has_comment { text.add("# note") }
    text.add(line.end.text)
  }

  platforms = parse(text) catch _ {
    expect lines.any(line => line.end == :cr)
    return
  }

  expect platforms.map(platform => platform.name) == names
}

// Some of these names begin with another.
table Architecture | goarch: Str {
  intel            | "386"
  arm              | "arm"
  arm64            | "arm64"
  ppc64            | "ppc64"
  ppc64le          | "ppc64le"
}

data Feature { owner: Architecture, setting: Setting }

// Returns a row's last two columns.
fn columns(feature: Feature?) -> Text {
  Feature { owner, setting } = feature else return "|"
  match setting {
    :on => "{owner.goarch}.v1.0 |"
    :off => "!{owner.goarch}.v1.0 |"
    :custom => "| {owner.goarch}.v1.0"
    :unstated => "|"
  }
}

test "a feature is as listed for its own architecture, and off for the others" (
  shared: Feature?,
  own: Feature?,
  target: Architecture,
) {
  text = "* | | {columns(shared)}\nonly | linux/{target.goarch} | {columns(own)}"
  if own is some(feature) and feature.owner != target and feature.setting is :on | :custom {
    expect refusal(text) == "line 2: {feature.owner.goarch}.v1.0 is a feature of another GOARCH"
    return
  }

  listed = [own, shared]
    .filter_map(feature => feature)
    .first_where(feature => feature.owner == target and feature.setting != :unstated)
  for owner in Architecture.all {
    expected: Setting = if owner == target { listed?.setting else :unstated } else { :off }
    expect parse(text)[0].setting("{owner.goarch}.v1.0") == expected
  }
}

test "a tag with a dot isn't a feature unless it begins with a GOARCH" {
  tag = each("goexperiment.arenas", "amd64x.v3", "x.amd64.v3", "AMD64.v3", "amd64_v3", ".amd64")
  expect parse("* | | {tag} |\narm | linux/arm64 | |")[0].setting(tag) == :on
  expect parse("arm | linux/arm64 | | {tag}")[0].setting(tag) == :custom
}
