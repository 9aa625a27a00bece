import ./needs { Needs }
import ./sample_tables { scope_of, three_platforms }
import ./verdicts

// Explains a file's verdict, with the last `drop` platforms of the table dropped.
fn said(constraint: Str, name: Str = "a.go", drop: Size = 0, code: Str = "package p") -> Text {
  scope = scope_of(three_platforms, drop, max_steps: 4)
  file =
    Needs.of(name, if constraint.is_empty() { code } else { "//go:build {constraint}\n{code}" })
  judged = verdicts.judge(file.condition(), scope)
  verdict(judged, judged, file, scope).text
}

test "a live file names its platform and tags" {
  expect said("b && a") == "linux (linux/amd64) with a,b"
  expect said("arm64") == "mac (darwin/arm64) with no custom tags"
}

test "a dead file names the tags that stand in its way on each platform" {
  expect said("", "a_plan9.go") == "its name needs plan9; on every platform, plan9 is off"
  expect said("!unix || old || older", "a_linux.go")
    == "its name needs linux; its constraint needs !unix || old || older; "
      + "on linux, unix is on and old, older are off; on mac,windows, linux is off"
  expect said("unix && !linux", code: "package p; import \"C\"")
    == "its constraint needs unix && !linux; its import of C needs cgo; "
      + "on linux, linux is on; on mac, cgo is off; on windows, unix is off"
}

test "a contradiction is shown without the tags that the platform fixes" {
  expect said("unix && a && !a")
    == "its constraint needs unix && a && !a; "
      + "on linux,mac, no choice of tags satisfies a && !a; on windows, unix is off"
}

test "files that Go ignores say so" {
  expect said("", "_a.go") == "Go ignores names that begin with _ or ."
  expect said("", code: "package documentation") == "Go ignores package documentation"
  expect said("ignore")
    .ends_with("CAUTION: files tagged ignore are often run by name, as by go generate")
}

test "an undecided file says what's missing" {
  expect said("(cgo && unix) || race")
    == "on linux, the table has to say how Go sets cgo, race; "
      + "on mac,windows, the table has to say how Go sets race"
  expect said("(a || b) && (a || !b) && (!a || b) && (!a || !b)")
    == "on linux, the search ran out of steps"
}

test "a stranded file says where it's built today" {
  expect said("!unix", drop: 1)
    == "built today on windows (windows/amd64) with no custom tags; "
      + "its constraint needs !unix; on every platform that's left, unix is on"
  expect said("race", drop: 3) == "undecided today; no platform is left"
}

test "a file that's dead anyway is explained on the dropped platforms too" {
  expect said("!unix && !windows", drop: 1)
    == "its constraint needs !unix && !windows; on linux,mac, unix is on; on windows, windows is on"
}

test "an example names every tag that it needs" {
  tags = List.filled_by(100, n => "t{n.zero_pad(2)}")
  platform = scope_of(three_platforms).kept[0]
  expect example_text(Example { platform, switched_on: tags.reversed() })
    == "linux (linux/amd64) with {tags.join(",")}"
}

table Place  | pattern: Str {
  alone      | "TAG"
  negated    | "!TAG && plan9"
  on_windows | "windows || TAG"
  live       | "linux || TAG"
  in_doubt   | "race || TAG"
}

// Returns the cautions at the end of an explanation, when `tags` stands in that place.
fn cautions_for(tags: Str, place: Place, name: Str, drop: Size) -> Text {
  explanation = said(place.pattern.replace("TAG", tags), name, drop)
  explanation.cut_text("; CAUTION: ").1 else ""
}

test "generate and tools get a caution just where ignore does" {
  (place, name, drop) = (each(Place.all), each("a.go", "_a.go", "a_plan9.go"), each(0..4))
  ignore = cautions_for("ignore", place, name, drop)
  (generate, tools) =
    ("go generate reads files tagged generate", "files tagged tools keep modules in go.mod")
  for (tags, expected) in [
    ("generate", generate),
    ("tools", tools),
    (
      "(tools || ignore || generate || tools)",
      [ignore[..], generate, tools].join("; CAUTION: ")[..],
    ),
    ("(tool || generated)", ""),
  ] {
    expect cautions_for(tags, place, name, drop) == if ignore.is_empty() { "" } else { expected }
  }
}
