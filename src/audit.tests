import file_details

with audit

test "what can't be read is undecided" {
  file_details.chmod("src/a_plan9.go", 0)
  file_details.chmod("src/sub", 0)
  expect audited().findings.map(finding => finding.line("src")) == [
    "undecided\tsrc/a_plan9.go\tit can't be read: access is denied\n",
    "undecided\tsrc/sub\tthe folder can't be read: access is denied\n",
  ]
}

test "a pipe isn't waited for" {
  file_details.make_pipe("src/a.go", 0o600)
  expect audited().findings[0].line("src") == "undecided\tsrc/a.go\tit isn't a regular file\n"
}

test "what's in a folder that Go passes over gets no line" {
  folder = each("testdata", "_old", ".git")
  write("sub/{folder}/c_plan9.go")
  write("sub/{folder}/_inner/d.go")
  expect audited().findings.count(finding => finding.name.contains(folder)) == 1
  expect audited().findings
    .any(finding => finding.name == "sub/{folder}" and finding.status == :skipped)
}

test "tests and vendored files are judged, and only .go files" {
  for path in [
    "vendor/c.go", "testdata2/c_test.go", "cargo", "c.go.txt", "c_plan9.s", "d.go/e.go",
  ] {
    write(path, "package p")
  }

  expect audited().statuses() == [
    "a_plan9.go dead",
    "d.go/e.go live",
    "sub/b_windows.go stranded",
    "testdata2/c_test.go live",
    "vendor/c.go live",
  ]
}

// From here on, the companions are judged too.

const no_go_file =
  "no Go file in its folder is compiled with it; CAUTION: tools other than Go may build it"

test "a companion only gets a line beside a Go file, outside skipped folders" {
  for name in [
    "lib/a.s", "lib/b.go/c.go", "_old/a.s", "_old/b.go", "a.C", "a.s.txt", "s", "d.s/e",
  ] {
    write(name)
  }

  expect audited(all_sources: true)
      .status_of(each("lib/a.s", "_old/a.s", "a.C", "a.s.txt", "s", "d.s"))
    == "no line"
  write("lib/_b.go", "package p")
  expect audited(all_sources: true).explained("lib/a.s") == "dead: {no_go_file}"
}

test "a companion's own conditions are the reason only if they're enough" {
  write("sub/a.s")
  write("sub/a_windows.s")
  write("a_windows.s")
  write("b.s", "//go:build !ignore")
  today = "stranded: built today on windows (windows/amd64) with no custom tags"
  report = audited(all_sources: true)
  expect report.explained("sub/a.s") == "{today}; {no_go_file}"
  expect report.explained("sub/a_windows.s")
    == "{today}; its name needs windows; on linux, windows is off"
  expect report.explained(each("a_windows.s", "b.s")) == "dead: {no_go_file}"
}

test "a Go file whose conditions aren't known leaves its neighbor undecided" {
  write("a.s")
  match each(0..5) {
    0 => write("x_plan9.go", "//go:build (\npackage p")
    1 => write("x_plan9.go", "//go:build a{" || a".repeat(300)}\npackage p")
    2 => file_details.make_pipe("src/x_plan9.go", 0o600)
    3 => file_details.make_symlink("nowhere", "src/x_plan9.go")
    else => {
      write("x_plan9.go", "package p")
      file_details.chmod("src/x_plan9.go", 0)
    }
  }

  expect audited(all_sources: true).explained("a.s")
    == "undecided: on linux, it may be compiled with x_plan9.go, whose conditions aren't known"
}

test "a Go file counts for its folder under its own name, even if it's a link or is spared" {
  write("a.s")
  write("sub/a.s")
  file_details.make_symlink("../a_plan9.go", "src/sub/x.go")
  report = audited(all_sources: true)
  expect [report.status_of("a_plan9.go"), report.status_of("a.s"), report.status_of("sub/a.s")]
    == ["undecided", "dead", "live"]
}

test "a companion that can't be read is undecided, unless Go wouldn't read it" {
  for name in ["a.s", "a.syso"] {
    write(name)
    file_details.chmod("src/{name}", 0)
  }

  report = audited(all_sources: true)
  expect report.explained("a.s") == "undecided: it can't be read: access is denied"
  expect report.status_of("a.syso") == "dead"
}

test "a companion is spared if it's embedded or unprintable, and embeds nothing itself" {
  write_embedder("main.go", "a_aix.c")
  write_embedder("b.s", "a_plan9.go")
  write("a_aix.c")
  write("b\t_aix.h")
  report = audited(all_sources: true)
  expect report.explained("a_aix.c") == "undecided: main.go embeds it"
  expect report.explained("b\t_aix.h") == "undecided: its path can't be printed exactly"
  expect report.status_of("a_plan9.go") == "dead"
}
