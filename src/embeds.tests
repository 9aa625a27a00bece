import file_details
import server/scenarios
import ./audit { audited, write, write_embedder }
import ./findings { Status }
import ./main { embedding, only_cgo_on, run_on, server_cgo_unstated }

test "an embedded file is undecided, unless it's live" with scenarios {
  run = run_on(server_cgo_unstated, [
    ("main.go", embedding(`//go:embed tmpl/*.go "_my stub.go"`)),
    ("_my stub.go", "package p\n"),
    ("old_plan9.go", "package p\n"),
    ("tmpl/a.go", "//go:build ignore\n\npackage p\n"),
    ("tmpl/b.go", "package p\n"),
    ("tmpl/sub/c_plan9.go", "package p\n"),
  ])
  expect run.exit_code == 1
  expect run.stdout.lines() == [
    "undecided\tsrc/_my stub.go\tmain.go embeds it",
    "live\tsrc/main.go\tserver (linux/amd64) with no custom tags",
    "dead\tsrc/old_plan9.go\tits name needs plan9; on server, plan9 is off",
    "undecided\tsrc/tmpl/a.go\tmain.go embeds it",
    "live\tsrc/tmpl/b.go\tserver (linux/amd64) with no custom tags",
    "dead\tsrc/tmpl/sub/c_plan9.go\tits name needs plan9; on server, plan9 is off",
  ]
}

test "a whole folder is embedded, but its hidden files only by all:" with scenarios {
  run = run_on(server_cgo_unstated, [
    ("web/assets.go", embedding("//go:embed plain\n//go:embed all:every")),
    ("web/z_test.go", embedding("//go:embed plain/deep/a_plan9.go")),
    ("web/plain/deep/a_plan9.go", "package p\n"),
    ("web/plain/_b.go", "package p\n"),
    ("web/every/_c.go", "package p\n"),
    ("plain/d_plan9.go", "package p\n"),
  ])
  expect run.exit_code == 1
  expect run.stdout.lines() == [
    "dead\tsrc/plain/d_plan9.go\tits name needs plan9; on server, plan9 is off",
    "live\tsrc/web/assets.go\tserver (linux/amd64) with no custom tags",
    "undecided\tsrc/web/every/_c.go\tweb/assets.go embeds it",
    "dead\tsrc/web/plain/_b.go\tGo ignores names that begin with _ or .",
    "undecided\tsrc/web/plain/deep/a_plan9.go\tweb/assets.go embeds it",
    "live\tsrc/web/z_test.go\tserver (linux/amd64) with no custom tags",
  ]
}

test "any embedder counts that isn't dead, but no string or block comment does" with scenarios {
  quoted = "\n//go:embed t/two_plan9.go\n"
  run = run_on(
    server_cgo_unstated + "windows | windows/amd64 | go1.26 |\n",
    sources: [
      ("a_plan9.go", embedding("//go:embed t/one_plan9.go")),
      ("b.go", "package p\n\nimport _ \"embed\"\n\nconst help = `{quoted}`\n\n/*{quoted}*/\n"),
      ("c_windows.go", embedding("//go:embed t/three_plan9.go")),
      ("d.go", "//go:build linux &&\n\n" + embedding("//go:embed t/four_windows.go")),
      ("t/one_plan9.go", "package p\n"),
      ("t/two_plan9.go", "package p\n"),
      ("t/three_plan9.go", "package p\n"),
      ("t/four_windows.go", "package p\n"),
    ],
    options: "--drop windows",
  )
  expect run.exit_code == 1
  expect run.stdout.lines() == [
    "dead\tsrc/a_plan9.go\tits name needs plan9; on every platform, plan9 is off",
    "live\tsrc/b.go\tserver (linux/amd64) with no custom tags",
    "stranded\tsrc/c_windows.go\tbuilt today on windows (windows/amd64) with no custom tags; "
      + "its name needs windows; on server, windows is off",
    "undecided\tsrc/d.go\tits constraint is malformed: unexpected end of expression",
    "undecided\tsrc/t/four_windows.go\td.go embeds it",
    "dead\tsrc/t/one_plan9.go\tits name needs plan9; on every platform, plan9 is off",
    "undecided\tsrc/t/three_plan9.go\tc_windows.go embeds it",
    "dead\tsrc/t/two_plan9.go\tits name needs plan9; on every platform, plan9 is off",
  ]
}

test "a generator spares its template, but not itself" with scenarios {
  run = run_on(only_cgo_on, [
    ("a.go", "package p\n"),
    ("gen.go", "//go:build ignore\n\n" + embedding("//go:embed tmpl/_head.go")),
    ("nine.go", "//go:build plan9\n\n" + embedding("//go:embed tmpl/_foot.go")),
    ("self.go", "//go:build generate\n\n" + embedding("//go:embed self.go")),
    ("tmpl/_foot.go", "package p\n"),
    ("tmpl/_head.go", "package p\n"),
  ])
  expect run.exit_code == 1
  expect run.stdout.lines() == [
    "live\tsrc/a.go\tonly (linux/amd64) with no custom tags",
    "dead\tsrc/gen.go\tits constraint needs ignore; on only, ignore is off; "
      + "CAUTION: files tagged ignore are often run by name, as by go generate",
    "dead\tsrc/nine.go\tits constraint needs plan9; on only, plan9 is off",
    "dead\tsrc/self.go\tits constraint needs generate; on only, generate is off; "
      + "CAUTION: go generate reads files tagged generate",
    "dead\tsrc/tmpl/_foot.go\tGo ignores names that begin with _ or .",
    "undecided\tsrc/tmpl/_head.go\tgen.go embeds it",
  ]
}

test "the first embedder in the report is named, whichever pattern is closest" with audit {
  write_embedder("z.go", "sub/b_windows.go")
  expect audited().explained("sub/b_windows.go") == "undecided: z.go embeds it"
  write_embedder("sub/c.go", "*.go")
  expect audited().explained("sub/b_windows.go") == "undecided: sub/c.go embeds it"
  write_embedder("sub.go", each("sub", "all:sub", "sub/b_windows.go"))
  expect audited().explained("sub/b_windows.go") == "undecided: sub.go embeds it"
}

test "a dead file spares nothing that it embeds, even if it's spared itself" with audit {
  write_embedder("a_plan9.go", "sub")
  write_embedder("main.go", "a_plan9.go")
  expect audited().statuses()
    == ["a_plan9.go undecided", "main.go live", "sub/b_windows.go stranded"]
}

test "an undecided embedder counts, whatever left it in doubt" with audit {
  top = each(
    "//go:build cgo\npackage p\nimport \"embed\"",
    "//go:build a\n//go:build b\npackage p\nimport \"embed\"",
    "package p\nimport (\"C\"; \"embed\")",
    "pakage p\nimport \"embed\"",
  )
  write_embedder("x_test.go", "a_plan9.go", top)
  expect audited().explained("a_plan9.go") == "undecided: x_test.go embeds it"
}

test "an embedder that can't be read spares nothing" with audit {
  write_embedder("main.go", "a_plan9.go")
  file_details.chmod("src/main.go", 0)
  expect audited().status_of("a_plan9.go") == "dead"
}

test "a go.mod that leads nowhere doesn't begin another module" with audit {
  file_details.make_symlink("nowhere", "src/sub/go.mod")
  write_embedder("main.go", "sub")
  expect audited().explained("sub/b_windows.go") == "undecided: main.go embeds it"
}

test "the embedder's own folder isn't read as a pattern" with audit {
  write("[s]ub/b_windows.go", "package p")
  write_embedder("[s]ub/main.go", "b_*")
  expect audited().explained("[s]ub/b_windows.go") == "undecided: [s]ub/main.go embeds it"
  expect audited().status_of("sub/b_windows.go") == "stranded"
}

test "the run goes on past a pattern that Go refuses" with audit {
  refused = each("[", "\\", "\"\"", ".", "..", "/", "all:", "../src/x", "missing", `"\xff"`)
  write_embedder("main.go", "{refused} a_plan9.go \"unclosed")
  expect audited().statuses()
    == ["a_plan9.go undecided", "main.go live", "sub/b_windows.go stranded"]
}

test "a link embeds from its own folder" with audit {
  write_embedder("c_plan9.go", "*_windows.go a_plan9.go")
  file_details.make_symlink("../c_plan9.go", "src/sub/x.go")
  expect audited().explained("sub/b_windows.go") == "undecided: sub/x.go embeds it"
  expect audited().status_of("a_plan9.go") == "dead"
}

test "a link that a pattern names is spared with its file, since Go can be told to follow it"
    with audit {
  file_details.make_symlink("../a_plan9.go", "src/sub/x_aix.go")
  write_embedder("main.go", "sub/x*")
  expect audited().explained("sub/x_aix.go") == "undecided: main.go embeds it"
  expect audited().explained("a_plan9.go")
    == "undecided: the link sub/x_aix.go leads to the same file, and isn't dead"
}

test "a file that's embedded through a link is spared, even from a skipped folder" with scenarios {
  (folder, reason) = each(("_tool", "gets no line"), ("tool", "isn't dead"))
  (name, source) =
    each(("tmpl_plan9.go", "package p\n"), ("tmpl.go", "//go:build ignore\n\npackage p\n"))
  run = run_on(
    only_cgo_on,
    sources: [
      ("main.go", "package main\n\nimport _ \"m/{folder}\"\n"),
      (name, source),
      ("{folder}/t.go", embedding("//go:embed {name}")),
    ],
    links: [("{folder}/{name}", "../{name}")],
  )
  expect run.exit_code == 1
  expect run.stdout.lines()
    .has("undecided\tsrc/{name}\tthe link {folder}/{name} leads to the same file, and {reason}")
}

// A slow model follows generated embeds. These are its files, in the report's order, each with its
// status before any is spared. Go ignores the first file's name, so it earns no caution.
table Embedder   | path: Str | constraint: Str    | status: Status | has_tag_caution: Bool {
  draft          | "_a.go"   | "ignore"           | :dead          | false
  generator      | "b.go"    | "ignore"           | :dead          | true
  dead           | "c.go"    | "plan9"            | :dead          | false
  stranded_tool  | "d.go"    | "windows || tools" | :stranded      | true
  stranded       | "e.go"    | "windows"          | :stranded      | false
  live           | "f.go"    | "!ignore"          | :live          | false
  last_generator | "g.go"    | "generate"         | :dead          | true
}

data Embed { from: Embedder, to: Embedder?, has_all: Bool }  // With no `to`, its pattern is *.go.

fn Embed.pattern(self) -> Text {
  "{if @has_all { "all:" } else { "" }}{@to?.path else "*.go"}"
}

fn takes_in(written: [Embed], from: Embedder, to: Embedder) -> Bool {
  written.any(line => line.from == from and (line.to else to) == to)
}

test "embeds spare just what a slow model does" (drawn: [Embed?; 6]) with audit {
  written = drawn.filter_map(line => line)
  for file in Embedder.all {
    patterns = written.filter(line => line.from == file).map(line => line.pattern())
    top = "//go:build {file.constraint}\npackage p\nimport \"embed\""
    write_embedder("gen/{file.path}", patterns.join(" "), top)
  }

  report = audited().findings.filter(finding => folder_of(finding.name) == "gen")
  for file in Embedder.all {
    finding = report[Int(file)]

    // Whoever heeds a caution keeps all that the file needs.
    for other in Embedder.all {
      if finding.explanation.contains("CAUTION")
          and other != file
          and takes_in(written, file, other) {
        expect not report[Int(other)].is_deletable()
      }
    }

    first = Embedder.all.first_where(other => {
      counts = if other.has_tag_caution { other != file } else { other.status != :dead }
      counts and takes_in(written, other, file)
    })

    if file.status != :live and first is some(embedder) {
      expect (finding.status, finding.explanation) == (:undecided, "gen/{embedder.path} embeds it")
    } else {
      expect finding.status == file.status
      expect finding.explanation.contains("CAUTION") == file.has_tag_caution
    }
  }
}
