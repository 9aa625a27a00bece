import ./constraints
import ./needs { Needs }
import ./reference/go_build { GoBuild }
import ./sample_tables { scope_of, three_platforms }

// Judges a constraint, with the last `drop` platforms of the table dropped.
fn verdict_on(constraint: Str, drop: Size = 0, max_steps: Size = 100) -> Verdict {
  judge(constraints.parse(["//go:build {constraint}"]), scope_of(three_platforms, drop, max_steps))
}

test "a live file comes with the first platform that builds it" {
  expect verdict_on("a && !linux") is :live(example)
    and (example.platform.name, example.switched_on) == ("mac", ["a"])
}

test "tags from different platforms can't be combined" {
  expect verdict_on(each("darwin && b", "linux && arm64", "windows && a", "plan9")) == :dead
}

test "one platform in doubt keeps a file from being dead" {
  expect verdict_on("cgo && unix") == :undecided([:unsettled("linux", ["cgo"])])
  expect verdict_on("b && !b", max_steps: 1) == :undecided([:out_of_steps("linux")])
}

test "one platform in doubt doesn't keep a file from being live" {
  expect verdict_on(each("cgo", "(b && !b) || windows"), max_steps: 1) is :live(example)
    and example.platform.name == "windows"
}

test "a drop strands the files that only the dropped platforms build" {
  expect verdict_on("!unix", drop: 1) is :stranded(some(example))
    and example.platform.name == "windows"
  expect verdict_on("!linux", drop: 1) is :live(_)
  expect verdict_on("!linux", drop: 2) is :stranded(some(_))
  expect verdict_on("plan9", drop: each(1, 3)) == :dead
}

test "a drop can put a file in doubt, or end the doubt" {
  expect verdict_on("cgo", drop: 1) is :undecided(_)
  expect verdict_on("windows && race", drop: 1) == :stranded(none)
}

// Fails unless the verdict on a file is what Go does with it, under every choice of custom tags.
fn expect_go_agrees(name: Str, source: Str, goos: Str, goarch: Str) {
  scope = scope_of("only | {goos}/{goarch} | go1.21 | a b cgo")
  var choices: List<List<Text>> = [[]]
  for tag in ["a", "b", "cgo"] { choices += choices.map(choice => choice + [tag]) }
  working = choices.filter(tags => if name.ends_with(".go") {
    GoBuild.compiles(name, source, goos, goarch, tags)
  } else {
    GoBuild.compiles_companion(name, source, goos, goarch, tags)
  })

  file = Needs.of(name, source) catch _ {
    expect working.is_empty()
    return
  }

  match judge(file.condition(), scope) {
    :live(example) => expect working.has(example.switched_on.sorted())
    :dead => expect working.is_empty()
    :stranded(_) | :undecided(_) => panic("the table settles every tag")
  }

  // One working example could hide a condition that's too strict, so try each choice alone too.
  for tags in choices {
    cgo = if tags.has("cgo") { "" } else { "!cgo" }
    fixed = scope_of("only | {goos}/{goarch} | go1.21 {tags.join(" ")} {cgo} |", max_steps: 0)
    verdict = judge(file.condition(), fixed)
    expect if working.has(tags) { verdict is :live(_) } else { verdict is :dead }
  }
}

table HeaderLine         | text: Str {
  blank                  | ""
  blank_crlf             | " \r"
  comment                | "// hello /*"
  block                  | "/* a */"
  block_with_constraint  | "/*\n//go:build windows\n\n// +build windows\n\n*/"
  constraint_after_block | "/* a */ //go:build windows"
  go_tags                | "//go:build a && !b || windows"
  go_family              | "\t//go:build unix && !linux"
  go_release             | "//go:build go1.21 && !go1.22 && gc && !cgo"
  go_malformed           | "//go:build a &&"
  plus_tags              | "// +build a,!cgo darwin"
  plus_not               | "//+build !a"
  plus_wide_space        | "//\u{a0}+build\u{2003}b\u{a0}"
  plus_ignore            | "// +build ignore"
}

table NamePart | text: Str {
  linux        | "_linux"
  darwin       | "_darwin"
  arm          | "_arm64"
  amd          | "_amd64"
  tests        | "_test"
  other        | "_unix"
  underscore   | "_"
  dot          | ".pb"
}

table Target | goos: Str | goarch: Str {
  linux      | "linux"   | "amd64"
  android    | "android" | "arm64"
  ios        | "ios"     | "arm64"
  windows    | "windows" | "amd64"
}

test "Go agrees about headers" (lines: [HeaderLine?; 5], imports_c: Bool, target: Target) {
  top = lines.filter_map(line => line.map(chosen => "{chosen.text}\n")).join("")
  body = if imports_c { "package p\nimport \"C\"\n" } else { "package p\n" }
  expect_go_agrees("a.go", top + body, target.goos, target.goarch)
}

test "Go agrees about names" (
  has_stem: Bool,
  parts: List<NamePart>,
  imports_c: Bool,
  target: Target,
) {
  name = (if has_stem { "linux" } else { "" }) + parts.map(part => part.text).join("") + ".go"
  body = if imports_c { "package p\nimport \"C\"\n" } else { "package p\n" }
  expect_go_agrees(name, body, target.goos, target.goarch)
}

table Piece    | text: Str {
  newline      | "\n"
  crlf         | "\r\n"
  indent       | "\t"
  form_feed    | "\u{c}"
  vertical_tab | "\u{b}"
  wide_space   | "\u{a0}"
  order_mark   | "\u{feff}"
  nul          | "\u{0}"
  semicolon    | ";"
  slash        | "/"
  comment      | "// "
  opening      | "/*"
  closing      | "*/"
  code         | "#define A"
}

test "Go agrees about the leading comments of other languages" (
  above: [Piece?; 2],
  below: [Piece?; 4],
) {
  [top, bottom] = [above[..], below[..]].map(pieces => pieces.filter_map(x => x?.text).join(""))
    else panic("there are two")
  for constraint in ["//go:build a\n", "// +build a\n"] {
    expect_go_agrees("a.s", top + constraint + bottom, "linux", "amd64")
  }
}

test "Go agrees about each thing that can stand beside a companion's constraint" {
  (piece, constraint) = (each(Piece.all).text, each("//go:build a\n", "// +build a\n"))
  for source in [
    piece + constraint + "\n",
    constraint + piece,
    constraint + piece + "TEXT",
    constraint + "\n" + piece,
    constraint + "\n/* {piece} */",
    constraint + "\nTEXT{piece}",
  ] {
    expect_go_agrees("a.s", source, "linux", "amd64")
  }
}

const companion_endings = "s syso h hh hpp hxx S sx c cc cpp cxx m f F for f90 swig swigcxx"

test "Go agrees about each companion's name and language" {
  for ending in companion_endings.words() {
    for stem in ["a", "_a", "a_linux", "a_plan9", "a_arm64_test", "a_windows.pb", "a.b_plan9"] {
      expect_go_agrees("{stem}.{ending}", "//go:build a\n\nTEXT", "linux", "amd64")
    }
  }
}

const every_system = "aix android darwin dragonfly freebsd hurd illumos ios js linux nacl netbsd openbsd plan9 solaris wasip1 windows zos"

test "Go agrees about each system's family" {
  for goos in every_system.words() {
    for tag in "{every_system} unix".words() {
      expect_go_agrees("a.go", "//go:build {tag}\npackage p", goos, "amd64")
      expect_go_agrees("a_{tag}.go", "package p", goos, "amd64")
    }
  }
}

const every_architecture = "386 amd64 amd64p32 arm armbe arm64 arm64be loong64 mips mipsle mips64 mips64le mips64p32 mips64p32le ppc ppc64 ppc64le riscv riscv64 s390 s390x sparc sparc64 wasm"

test "Go agrees about each architecture" {
  for goarch in every_architecture.words() {
    for tag in every_architecture.words() {
      expect_go_agrees("a_{tag}.go", "package p", "linux", goarch)
    }

    expect_go_agrees("a_plan9_{goarch}.go", "package p", "linux", goarch)
  }
}

test "Go agrees about a test that uses cgo, and about package documentation" {
  expect_go_agrees("a_test.go", "package p\nimport \"C\"", "linux", "amd64")
  expect_go_agrees("a.go", "package documentation", "linux", "amd64")
}

test "Go agrees about names that are close to its special ones" {
  stem =
    each("latest", "test", "-a", "~a", "#a", "a_plan9_gen", "a_plan9_tests", "a-plan9", "a_plan9x")
  expect_go_agrees("{stem}.go", "package p" + each("", "\nimport \"C\""), "linux", "amd64")
}

test "Go agrees about packages and imports that are close to its special ones" {
  source = each(
    "package doc",
    "package documentation_test",
    "package main",
    "package p; import \"c\"",
    "package p; import C \"os\"",
    "package p; import \"\\x43\"",
  )
  expect_go_agrees("a.go", source, "linux", "amd64")
}

test "both names of boringcrypto are one tag" {
  names = ["boringcrypto", "goexperiment.boringcrypto"]
  scope = scope_of("only | linux/amd64 | | {names[each(0, 1)]}", max_steps: 9)
  needed = names[each(0, 1)]
  expect judge(constraints.parse(["//go:build {needed}"]), scope) is :live(example)
    and GoBuild.compiles(
      "a.go",
      "//go:build {needed}\npackage p",
      "linux",
      "amd64",
      example.switched_on,
    )
  expect judge(constraints.parse(["//go:build {names[0]} && !(a || {names[1]})"]), scope) == :dead
}

test "a row that turns boringcrypto on overrides the * row, by either name" {
  scope = scope_of(
    "* | | !boringcrypto |\nfips | linux/amd64 | goexperiment.boringcrypto |",
    max_steps: 9,
  )
  expect judge(constraints.parse(["//go:build boringcrypto"]), scope) is :live(_)
}

fn verdict_without_unix(implied: Str) -> Verdict {
  scope = scope_of("legacy | linux/amd64 | {implied} |", max_steps: 9)
  judge(constraints.parse(["//go:build !unix"]), scope)
}

test "a row from before Go 1.19, which added the tag unix, has to say how it's set" {
  expect verdict_without_unix("go1.18") == :undecided([:unsettled("legacy", ["unix"])])
  expect verdict_without_unix("go1.18 !unix") is :live(_)
  expect verdict_without_unix(each("go1.18 unix", "go1.19", "")) == :dead
}
