// These tests run the real main, and the real Go parser, on a simulated machine. Those of links,
// embeds, includes, companions and --leave-out are in files of their own, and use the helpers here.
import file_details
import server/scenarios { CommandResult, main_host, run_command, write_file }
import ./reference/go_build { GoBuild }

// Each table is named for its rows, and for what sets it apart from the others.
pub const only_cgo_on = "only | linux/amd64 | go1.26 cgo |\n"
const only_with_custom_tags = "only | linux/amd64 | go1.26 cgo | a b\n"
pub const server_cgo_unstated = "server | linux/amd64 | go1.26 |\n"

pub const server_and_win =
  "server | linux/amd64 | go1.26 | cgo\nwin | windows/amd64 | go1.26 !cgo |\n"

pub const server_and_win_with_custom_tags = """
  *      |               | go1.26 | fast purego
  server | linux/amd64   |        | cgo
  win    | windows/amd64 | !cgo   |
  """

// Runs the command on just these files, with the table `rows`. Each link is a name and its target.
pub fn run_on(
  rows: Str,
  sources: [(Str, Str)],
  options: Str = "",
  links: [(Str, Str)] = [],
) -> CommandResult {
  files = sources.map(x => ("src/{x.0}", x.1)) + [("table", rows)]
  var outcome = CommandResult {}
  scenarios.run(main, autostart: false, files: files.map(x => (x.0[..], x.1.bytes)), () => {
    for (name, target) in links {
      main_host().edit_disk(disk => {
        with Fs, Disk, FileInfo, FileControl = edit disk {
          file_details.make_symlink(system.any_path(target), system.any_path("src/{name}"))
        }
      })
    }

    outcome = run_command("src table {options}")
  })

  outcome
}

pub fn refusal(message: Str) -> CommandResult {
  CommandResult { exit_code: 2, stderr: "unbuilt: {message}\n" }
}

pub fn tagged(constraint: Str) -> Text { "//go:build {constraint}\n\npackage p\n" }

pub fn embedding(lines: Str) -> Text {
  "package p\n\nimport \"embed\"\n\n{lines}\nvar files embed.FS\n"
}

const sample_table = """
  *       |               | go1.26 !cgo |
  linux   | linux/amd64   |             | fast
  windows | windows/amd64 |             |
  """

fn with_sample_files(scene: fn()) {
  files = [
    ("table", sample_table),
    ("src/a.go", "package p"),
    ("src/a_plan9.go", "package p"),
    ("src/notes.txt", "hello"),
    ("src/sub_plan9.d/fast.go", "//go:build fast\n\npackage p"),
    ("src/testdata/b_plan9.go", "package p"),
  ]

  scenarios.run(main, autostart: false, files: files.map(x => (x.0, x.1.bytes)), scene)
}

fn line_about(path: Str, arguments: Str = "src table") -> Text {
  run_command(arguments).stdout.lines().first_where(line => line.contains("\t{path}\t")) else "none"
}

// The report.

test "each Go file gets a line" with scenarios {
  with_sample_files(() => {
    stdout = "live\tsrc/a.go\tlinux (linux/amd64) with no custom tags\n"
      + "dead\tsrc/a_plan9.go\tits name needs plan9; on every platform, plan9 is off\n"
      + "live\tsrc/sub_plan9.d/fast.go\tlinux (linux/amd64) with fast\n"
      + "skipped\tsrc/testdata\tGo's ./... passes over this folder\n"
    expected = CommandResult { stdout, stderr: "2 live, 1 dead, 0 undecided\n" }
    expect run_command("src table") == expected
    expect run_command("src/ table") == expected
  })
}

test "a drop shows what would be stranded" with scenarios {
  with_sample_files(() => {
    expect line_about("src/a.go", "src table --drop linux")
      == "live\tsrc/a.go\twindows (windows/amd64) with no custom tags"
    expect line_about("src/sub_plan9.d/fast.go", "src table --drop linux")
      == "stranded\tsrc/sub_plan9.d/fast.go\tbuilt today on linux (linux/amd64) with fast; "
        + "its constraint needs fast; on windows, fast is off"
    expect run_command("src table --drop linux --drop windows").stderr
      == "0 live, 1 dead, 2 stranded, 0 undecided\n"
  })
}

test "a file's name can't forge a line" with scenarios {
  with_sample_files(() => {
    write_file("src/x\ndead\ta.go", "package p")
    expect run_command("src table").stdout.lines().count(line => line.starts_with("dead")) == 1
  })
}

test "a malformed constraint is undecided, even if the name rules the file out" with scenarios {
  with_sample_files(() => {
    write_file("src/a_plan9.go", "//go:build (a\npackage p")
    expect line_about("src/a_plan9.go")
      == "undecided\tsrc/a_plan9.go\tits constraint is malformed: missing close paren"
    expect run_command("src table").exit_code == 1
  })
}

test "a file that isn't Go is undecided, even if the name rules it out" with scenarios {
  with_sample_files(() => {
    write_file("src/a_plan9.go", "hello")
    expect line_about("src/a_plan9.go")
      == "undecided\tsrc/a_plan9.go\tit doesn't begin as valid Go: 1:1: expected 'package', found hello"
  })
}

test "a file is undecided if its conditions are refused, and dead if they can't be met"
    with scenarios {
  run = run_on(only_with_custom_tags, [
    ("c_test.go", "package p\n\nimport \"C\"\n"),
    ("deep.go", tagged("a" + " || a".repeat(199))),
    ("deeper.go", tagged("a" + " || a".repeat(200))),
    ("doc.go", "package documentation\n"),
    ("never.go", tagged("a && !a")),
    ("two_plan9.go", "//go:build a\n//go:build b\n\npackage p\n"),
  ])
  expect run.exit_code == 1
  expect run.stdout.lines() == [
    "undecided\tsrc/c_test.go\tit doesn't begin as valid Go: a test can't use cgo",
    "live\tsrc/deep.go\tonly (linux/amd64) with a",
    "undecided\tsrc/deeper.go\tits constraint is more than 200 levels deep",
    "dead\tsrc/doc.go\tGo ignores package documentation",
    "dead\tsrc/never.go\tits constraint needs a && !a; "
      + "on only, no choice of tags satisfies a && !a",
    "undecided\tsrc/two_plan9.go\tits constraint is malformed: "
      + "there's more than one //go:build line",
  ]
}

test "a search that runs too long is undecided" with scenarios {
  with_sample_files(() => {
    expect line_about("src/sub_plan9.d/fast.go", "src table --max-steps 0")
      == "undecided\tsrc/sub_plan9.d/fast.go\ton linux, the search ran out of steps"
  })
}

test "one step is enough for one custom tag, and a tag that's off takes none" with scenarios {
  run = run_on(
    only_with_custom_tags,
    sources: [
      ("both.go", tagged("a && b")),
      ("never.go", tagged("a && !a")),
      ("nine.go", tagged("plan9 && a")),
      ("one.go", tagged("a")),
    ],
    options: "--max-steps 1",
  )
  expect run.exit_code == 1
  expect run.stdout.lines() == [
    "undecided\tsrc/both.go\ton only, the search ran out of steps",
    "undecided\tsrc/never.go\ton only, the search ran out of steps",
    "dead\tsrc/nine.go\tits constraint needs plan9 && a; on only, plan9 is off",
    "live\tsrc/one.go\tonly (linux/amd64) with a",
  ]
}

test "files tagged generate or tools are dead, with a caution" with scenarios {
  run = run_on(server_cgo_unstated, [
    ("all.go", tagged("tools || generate || ignore")),
    ("gen.go", tagged("generate")),
    ("plain.go", tagged("!tools")),
    ("tools.go", "// +build tools\n\npackage p\n"),
  ])
  expect run.exit_code == 0
  expect run.stdout.lines() == [
    "dead\tsrc/all.go\tits constraint needs tools || generate || ignore; "
      + "on server, tools, generate, ignore are off; "
      + "CAUTION: files tagged ignore are often run by name, as by go generate; "
      + "CAUTION: go generate reads files tagged generate; "
      + "CAUTION: files tagged tools keep modules in go.mod",
    "dead\tsrc/gen.go\tits constraint needs generate; on server, generate is off; "
      + "CAUTION: go generate reads files tagged generate",
    "live\tsrc/plain.go\tserver (linux/amd64) with no custom tags",
    "dead\tsrc/tools.go\tits constraint needs tools; on server, tools is off; "
      + "CAUTION: files tagged tools keep modules in go.mod",
  ]
}

test "with no platform left, a dead file keeps its caution and a stranded one has none"
    with scenarios {
  sources = [
    ("a.go", "//go:build linux || ignore\n\npackage p\n"),
    ("defs.h", "// Sizes.\n"),
    ("probe.s", "//go:build ignore\n\n#include \"defs.h\"\n"),
    ("race.go", "//go:build race\n\npackage p\n"),
  ]
  run = run_on(only_cgo_on, sources, "--all-sources --drop only")
  expect run.exit_code == 1
  expect run.stdout.lines() == [
    "stranded\tsrc/a.go\tbuilt today on only (linux/amd64) with no custom tags; "
      + "no platform is left",
    "undecided\tsrc/defs.h\tprobe.s includes it",
    "dead\tsrc/probe.s\tits constraint needs ignore; on only, ignore is off; "
      + "CAUTION: files tagged ignore are often run by name, as by go generate",
    "stranded\tsrc/race.go\tundecided today; no platform is left",
  ]
}

// The command line, and input that's refused.

test "the search makes 10,000 guesses unless it's told otherwise" with scenarios {
  with_sample_files(() => {
    expect run_command("--help").stdout.contains("(10000 by default)")
  })
}

test "--help describes --leave-out" with scenarios {
  with_sample_files(() => {
    expect run_command("--help").stdout
      .contains("--leave-out FOLDER  leave this folder below SOURCE out of the report")
  })
}

test "a source folder that can't be listed gives no advice" with scenarios {
  with_sample_files(() => {
    main_host().edit_disk(disk => disk.denied = ["src/a_plan9.go"])
    expect run_command("src table") == refusal("src: access is denied")
  })
}

test "bad input gives no advice" with scenarios {
  with_sample_files(() => {
    write_file("empty", "")
    expect run_command("src empty") == refusal("empty: it lists no platforms")
    expect run_command("src nothing") == refusal("nothing: no such file or folder")
    expect run_command("nothing table") == refusal("nothing: no such file or folder")
    expect run_command("src table --drop mac") == refusal("there's no platform named mac to drop")
    expect run_command("src table --max-steps=-1").exit_code == 2
  })
}

test "a platform that isn't in the table can't be dropped" with scenarios {
  expect run_on(only_cgo_on, [("a.go", "package p\n")], "--drop mac")
    == refusal("there's no platform named mac to drop")
}

// The tags that the table gives each platform.

test "a row's family, release and compiler set tags that it doesn't list" with scenarios {
  rows = """
    phone  | android/arm64 | go1.26 !boringcrypto |
    legacy | linux/amd64   | go1.18 gccgo         | boringcrypto
    """
  run = run_on(rows, [
    ("a_linux.go", "package p\n"),
    ("boring.go", tagged("boringcrypto")),
    ("gcc.go", tagged("!gc")),
    ("other.go", tagged("!unix")),
  ])
  expect run.exit_code == 1
  expect run.stdout.lines() == [
    "live\tsrc/a_linux.go\tphone (android/arm64) with no custom tags",
    "live\tsrc/boring.go\tlegacy (linux/amd64) with goexperiment.boringcrypto",
    "live\tsrc/gcc.go\tlegacy (linux/amd64) with no custom tags",
    "undecided\tsrc/other.go\ton legacy, the table has to say how Go sets unix",
  ]
}

test "a feature that the * row implies only reaches its own architecture" with scenarios {
  run = run_on("* | | go1.26 amd64.v3 |\nserver | linux/amd64 | |\narm | linux/arm64 | |\n", [
    ("fast.go", tagged("amd64.v3")),
    ("slow.go", tagged("!amd64.v3")),
    ("x_arm64.go", tagged("amd64.v3")),
  ])
  expect run.exit_code == 0
  expect run.stdout.lines() == [
    "live\tsrc/fast.go\tserver (linux/amd64) with no custom tags",
    "live\tsrc/slow.go\tarm (linux/arm64) with no custom tags",
    "dead\tsrc/x_arm64.go\tits name needs arm64; its constraint needs amd64.v3; "
      + "on server, arm64 is off; on arm, amd64.v3 is off",
  ]
}

test "a custom feature in the * row only reaches its own architecture, if any" with scenarios {
  rows = """
    *      |             | go1.26      | amd64.v3 riscv64.rva22u64
    arm    | linux/arm64 |             |
    server | linux/amd64 | !arm64.v9.0 |
    """
  run = run_on(rows, [
    ("fast.go", tagged("amd64.v3")),
    ("slow.go", tagged("!amd64.v3")),
    ("vector.go", tagged("riscv64.rva22u64")),
  ])
  expect run.exit_code == 0
  expect run.stdout.lines() == [
    "live\tsrc/fast.go\tserver (linux/amd64) with amd64.v3",
    "live\tsrc/slow.go\tarm (linux/arm64) with no custom tags",
    "dead\tsrc/vector.go\tits constraint needs riscv64.rva22u64; "
      + "on every platform, riscv64.rva22u64 is off",
  ]
}

test "a row for old machines doesn't get the * row's feature" with scenarios {
  rows = """
    *   |             | go1.26 amd64.v3 |
    new | linux/amd64 |                 |
    old | linux/amd64 | amd64.v1        |
    """
  run = run_on(rows, [("fast.go", tagged("amd64.v3")), ("slow.go", tagged("amd64 && !amd64.v3"))])
  expect run.exit_code == 1
  expect run.stdout.lines() == [
    "live\tsrc/fast.go\tnew (linux/amd64) with no custom tags",
    "undecided\tsrc/slow.go\ton old, the table has to say how Go sets amd64.v3",
  ]
}

test "a row's own feature counts however it's listed, and the other tags still come"
    with scenarios {
  rows = """
    *   |             | go1.26 amd64.v2 amd64.v3 386.sse2 | extra
    old | linux/amd64 | !amd64.v3                         |
    new | linux/amd64 | !arm64.v9.0                       |
    pc  | linux/386   |                                   | 386.softfloat
    """
  run = run_on(rows, [
    ("base.go", tagged("amd64 && !amd64.v2")),
    ("extra.go", tagged("amd64 && !amd64.v3 && extra && go1.26")),
    ("mid.go", tagged("amd64.v2")),
    ("soft.go", tagged("386 && !386.sse2")),
  ])
  expect run.exit_code == 1
  expect run.stdout.lines() == [
    "undecided\tsrc/base.go\ton old, the table has to say how Go sets amd64.v2",
    "live\tsrc/extra.go\told (linux/amd64) with extra",
    "live\tsrc/mid.go\tnew (linux/amd64) with no custom tags",
    "undecided\tsrc/soft.go\ton pc, the table has to say how Go sets 386.sse2",
  ]
}

test "a row can't have another architecture's feature" with scenarios {
  tags = each("go1.26 | amd64.v3", "amd64.v3 |")
  expect run_on(server_cgo_unstated + "arm | linux/arm64 | {tags}\n", [("a.go", "package p\n")])
    == refusal("table: line 2: amd64.v3 is a feature of another GOARCH")
}

test "a row can't have two releases, and nor can the * row" with scenarios {
  expect run_on("only | linux/amd64 | go1.20 go1.26 |\n", [("old.go", tagged("!go1.21"))])
    == refusal("table: line 1: go1.20 and go1.26 are different releases, so give each a row")
  rows = "* | | go1.26 !cgo go1.22 |\nonly | linux/amd64 | go1.26 |\n"
  expect run_on(rows, [("a.go", "package p\n")])
    == refusal("table: line 1: go1.26 and go1.22 are different releases, so give each a row")
}

test "the same release twice is fine, and a row's replaces the * row's" with scenarios {
  run = run_on("* | | go1.26 go1.26 |\nnew | linux/amd64 | |\nold | linux/amd64 | go1.20 |\n", [
    ("new.go", tagged("go1.21")),
    ("old.go", tagged("!go1.21")),
  ])
  expect run.exit_code == 0
  expect run.stdout.lines() == [
    "live\tsrc/new.go\tnew (linux/amd64) with no custom tags",
    "live\tsrc/old.go\told (linux/amd64) with no custom tags",
  ]
}

// From here on, what the command prints for a generated table is compared with go/build.

table Target | goos: Str | goarch: Str {
  linux      | "linux"   | "amd64"
  android    | "android" | "arm64"
  windows    | "windows" | "amd64"
}

type Listing = on | off | custom

// cgo is left to Go if no row lists it, but the other two are then off.
const table_tags: [Text; 3] = ["a", "b", "cgo"]

type Listings = [Listing?; 3]

data Row { target: Target, listings: Listings, is_dropped: Bool }

fn columns(listings: Listings) -> Text {
  var implied = "", custom = ""
  for at, tag in table_tags {
    match listings[at] {
      some(:on) => implied.add(" {tag}")
      some(:off) => implied.add(" !{tag}")
      some(:custom) => custom.add(" {tag}")
      none => {}
    }
  }

  "{implied} |{custom}"
}

// Returns the tags that are on in each build. If `chosen` is given, just those custom tags are on.
fn Row.builds(self, chosen: List<Text>? = none) -> List<List<Text>> {
  var builds: List<List<Text>> = [[]]
  for at, tag in table_tags {
    with_tag = builds.map(build => build + [tag])
    match (@listings[at], chosen) {
      (some(:on), _) => builds = with_tag
      (some(:off), _) => {}
      (some(:custom), some(tags)) => if tags.has(tag) { builds = with_tag }
      (some(:custom), none) => builds += with_tag
      (none, _) => if tag == "cgo" { builds += with_tag }
    }
  }

  builds
}

data GoFile { name: Text, source: Text }

fn Row.compiles(self, file: GoFile, tags: [Text]) -> Bool {
  GoBuild.compiles(file.name, file.source, @target.goos, @target.goarch, tags)
}

fn Row.may_compile(self, file: GoFile) -> Bool { @builds().any(tags => @compiles(file, tags)) }

// Checks an example as it's printed, such as "p0 (linux/amd64) with a,b". Returns its row.
fn checked_example(text: Str, rows: [Row], file: GoFile) -> Row {
  [name, target, "with", listed, ..] = text.words().list() else panic("{text} isn't an example")
  row = rows[name.trim_prefix("p").to_int() else panic("{name} isn't a platform")]
  chosen: List<Text> = if listed == "no" { [] } else { listed.split(',').map(tag => "{tag}") }
  expect target == "({row.target.goos}/{row.target.goarch})"
  expect chosen.all(tag => table_tags.find(tag) is some(at) and row.listings[at] == :custom)
  expect row.builds(chosen).all(tags => row.compiles(file, tags))
  row
}

fn expect_go_agrees(status: Str, explanation: Str, rows: [Row], file: GoFile) {
  kept_may = rows.any(row => not row.is_dropped and row.may_compile(file))
  dropped_may = rows.any(row => row.is_dropped and row.may_compile(file))
  expect kept_may == (status is "live" | "undecided")
  match status {
    "live" => expect not checked_example(explanation, rows, file).is_dropped
    "undecided" => expect explanation.contains("the table has to say how Go sets cgo")
    "dead" => expect not dropped_may
    else => {
      expect status == "stranded" and dropped_may
      if explanation.cut(';').0.strip_prefix("built today on ") is some(example) {
        expect checked_example(example, rows, file).is_dropped
      }
    }
  }
}

fn sample_files() -> List<GoFile> {
  var files = List<GoFile>()
  for at, constraint in ["a", "!a && !b", "a && b", "!cgo", "cgo && !b || a && !unix"] {
    for ending in ["", "_linux", "_amd64"] {
      files.push(GoFile { name: "f{at}{ending}.go", source: "//go:build {constraint}\npackage p" })
    }
  }

  files.sorted_by(file => file.name[..])
}

test "Go agrees with every line that's printed" (shared: Listings, own: [Row; 3]) with scenarios {
  var text = "* | | {columns(shared)}\n", arguments = "src table", rows = List<Row>()
  for at, row in own {
    text.add("p{at} | {row.target.goos}/{row.target.goarch} | {columns(row.listings)}\n")
    if row.is_dropped { arguments.add(" --drop p{at}") }
    var whole = row
    for tag, edit listing in whole.listings { listing = listing else shared[tag] }
    rows.push(whole)
  }

  samples = sample_files()
  files = samples.map(file => ("src/{file.name}", file.source)) + [("table", text)]
  scenarios.run(main, autostart: false, files: files.map(x => (x.0[..], x.1.bytes)), () => {
    run = run_command(arguments)
    lines = run.stdout.lines()
    expect lines.size == samples.size
    expect run.exit_code == if lines.any(line => line.starts_with("undecided")) { 1 } else { 0 }
    for at, file in samples {
      [status, path, explanation] = lines[at].split('\t').list() else panic("it isn't three cells")
      expect path == "src/{file.name}"
      expect_go_agrees(status, explanation, rows, file)
    }
  })
}
