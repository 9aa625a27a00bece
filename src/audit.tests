import file_details
import system
import ./findings { Status, folder_of }
import ./left_out

with audit

test "what can't be read is undecided" {
  file_details.chmod("src/a_plan9.go", 0)
  file_details.chmod("src/sub", 0)
  expect audited().findings.map(finding => finding.line("src")) == [
    "undecided\tsrc/a_plan9.go\tit can't be read: access is denied\n",
    "undecided\tsrc/sub\tthe folder can't be read: access is denied\n",
  ]
}

test "a pipe isn't waited for" {
  file_details.make_pipe("src/a.go", 0o600)
  expect audited().findings[0].line("src") == "undecided\tsrc/a.go\tit isn't a regular file\n"
}

test "what's in a folder that Go passes over gets no line" {
  folder = each("testdata", "_old", ".git")
  write("sub/{folder}/c_plan9.go")
  write("sub/{folder}/_inner/d.go")
  expect audited().findings.count(finding => finding.name.contains(folder)) == 1
  expect audited().findings
    .any(finding => finding.name == "sub/{folder}" and finding.status == :skipped)
}

test "tests and vendored files are judged, and only .go files" {
  for path in [
    "vendor/c.go", "testdata2/c_test.go", "cargo", "c.go.txt", "c_plan9.s", "d.go/e.go",
  ] {
    write(path, "package p")
  }

  expect audited().statuses() == [
    "a_plan9.go dead",
    "d.go/e.go live",
    "sub/b_windows.go stranded",
    "testdata2/c_test.go live",
    "vendor/c.go live",
  ]
}

// From here on, the companions are judged too.

const no_go_file =
  "no Go file in its folder is compiled with it; CAUTION: tools other than Go may build it"

test "a companion only gets a line beside a Go file, outside skipped folders" {
  for name in [
    "lib/a.s", "lib/b.go/c.go", "_old/a.s", "_old/b.go", "a.C", "a.s.txt", "s", "d.s/e",
  ] {
    write(name)
  }

  expect audited(all_sources: true)
      .status_of(each("lib/a.s", "_old/a.s", "a.C", "a.s.txt", "s", "d.s"))
    == "no line"
  write("lib/_b.go", "package p")
  expect audited(all_sources: true).explained("lib/a.s") == "dead: {no_go_file}"
}

test "a companion's own conditions are the reason only if they're enough" {
  write("sub/a.s")
  write("sub/a_windows.s")
  write("a_windows.s")
  write("b.s", "//go:build !ignore")
  today = "stranded: built today on windows (windows/amd64) with no custom tags"
  report = audited(all_sources: true)
  expect report.explained("sub/a.s") == "{today}; {no_go_file}"
  expect report.explained("sub/a_windows.s")
    == "{today}; its name needs windows; on linux, windows is off"
  expect report.explained(each("a_windows.s", "b.s")) == "dead: {no_go_file}"
}

test "a Go file whose conditions aren't known leaves its neighbor undecided" {
  write("a.s")
  match each(0..5) {
    0 => write("x_plan9.go", "//go:build (\npackage p")
    1 => write("x_plan9.go", "//go:build a{" || a".repeat(300)}\npackage p")
    2 => file_details.make_pipe("src/x_plan9.go", 0o600)
    3 => file_details.make_symlink("nowhere", "src/x_plan9.go")
    else => {
      write("x_plan9.go", "package p")
      file_details.chmod("src/x_plan9.go", 0)
    }
  }

  expect audited(all_sources: true).explained("a.s")
    == "undecided: on linux, it may be compiled with x_plan9.go, whose conditions aren't known"
}

test "a Go file counts for its folder under its own name, even if it's a link or is spared" {
  write("a.s")
  write("sub/a.s")
  file_details.make_symlink("../a_plan9.go", "src/sub/x.go")
  report = audited(all_sources: true)
  expect [report.status_of("a_plan9.go"), report.status_of("a.s"), report.status_of("sub/a.s")]
    == ["undecided", "dead", "live"]
}

test "a companion that can't be read is undecided, unless Go wouldn't read it" {
  for name in ["a.s", "a.syso"] {
    write(name)
    file_details.chmod("src/{name}", 0)
  }

  report = audited(all_sources: true)
  expect report.explained("a.s") == "undecided: it can't be read: access is denied"
  expect report.status_of("a.syso") == "dead"
}

test "a companion is spared if it's embedded or unprintable, and embeds nothing itself" {
  write_embedder("main.go", "a_aix.c")
  write_embedder("b.s", "a_plan9.go")
  write("a_aix.c")
  write("b\t_aix.h")
  report = audited(all_sources: true)
  expect report.explained("a_aix.c") == "undecided: main.go embeds it"
  expect report.explained("b\t_aix.h") == "undecided: its path can't be printed exactly"
  expect report.status_of("a_plan9.go") == "dead"
}

// From here on, folders are left out.

test "a link can't be left out, and nor can a path through one" {
  write("sub/deep/c.go")
  file_details.make_symlink("sub", "src/link")
  typed = each("link", "link/", "link/deep")
  expect audited(leave_out: [typed]) fails left_out.NoSuchFolder { .. }
}

test "a link that's left out still spares its file, even if it's dead by its own name" {
  (link, target, expected) = each(
    ("x.go", "../a_plan9.go", "the link sub/x.go leads to the same file, and isn't dead"),
    (
      "x.go",
      "../../src/a_plan9.go",
      "the link sub/x.go wasn't followed, and may lead to this file",
    ),
    ("x_aix.go", "../a_plan9.go", "the link sub/x_aix.go leads to the same file, and gets no line"),
  )
  file_details.make_symlink(system.any_path(target), system.any_path("src/sub/{link}"))
  report = audited(leave_out: ["sub"])
  expect report.statuses() == ["a_plan9.go undecided", "sub skipped"]
  expect report.explained("a_plan9.go") == "undecided: {expected}"
}

test "a link into a folder that's left out keeps its own line" {
  file_details.make_symlink("sub/b_windows.go", "src/x.go")
  write("sub/c.go", "package p")
  file_details.make_symlink("sub/c.go", "src/y_aix.go")
  expect audited(leave_out: ["sub"]).statuses()
    == ["a_plan9.go dead", "sub skipped", "x.go live", "y_aix.go dead"]
}

test "an embedder that's left out still spares a file outside, through a link" {
  file_details.make_symlink("../a_plan9.go", "src/sub/x_aix.go")
  write_embedder("sub/main.go", "x_aix.go")
  report = audited(leave_out: ["sub"])
  expect report.statuses() == ["a_plan9.go undecided", "sub skipped"]
  expect report.explained("a_plan9.go")
    == "undecided: the link sub/x_aix.go leads to the same file, and isn't dead"
}

test "an includer that's left out counts as undecided, whatever its own conditions" {
  name = each("sub/c.s", "sub/c_windows.s", "sub/c_aix.s", "sub/c.go")
  write("sub/p.go", "package p")
  write(name, "/*\n#include <a_plan9.go>\n#include <d_windows.go>\n*/\npackage p\nimport \"C\"")
  write("d_windows.go", "package p")
  report = audited(all_sources: true, leave_out: ["sub"])
  expect report.statuses() == ["a_plan9.go undecided", "d_windows.go undecided", "sub skipped"]
  expect report.explained("a_plan9.go") == "undecided: {name} includes it"
  expect report.explained("d_windows.go") == "undecided: {name} includes it"
}

test "a chain of includes is followed through a folder that's left out" {
  write("lib/c.c", "#include <table.inc>")
  write("sub/table.inc", "#include <a_plan9.go>")
  report = audited(all_sources: true, leave_out: ["sub"])
  expect report.statuses() == ["a_plan9.go undecided", "sub skipped"]
  expect report.explained("a_plan9.go") == "undecided: sub/table.inc includes it"
}

test "in a folder that's left out, only a folder that can't be read is undecided" {
  file_details.chmod("src/sub/b_windows.go", 0)
  file_details.make_symlink("nowhere.go", "src/sub/x.go")
  expect audited(leave_out: ["sub"]).statuses() == ["a_plan9.go dead", "sub skipped"]
  io.make_folders("src/sub/locked")
  file_details.chmod("src/sub/locked", 0)
  report = audited(leave_out: ["sub"])
  expect report.statuses() == ["a_plan9.go dead", "sub skipped", "sub/locked undecided"]
  expect report.explained("sub/locked") == "undecided: the folder can't be read: access is denied"
}

test "a folder that can't be read is undecided, even if it's left out itself" {
  file_details.chmod("src/sub", 0)
  report = audited(leave_out: ["sub"])
  expect report.statuses() == ["a_plan9.go dead", "sub undecided", "sub skipped"]
  expect report.explained("sub") == "undecided: the folder can't be read: access is denied"
}

table Folder    | path: Str        | is_skipped: Bool {
  top           | "v"              | false
  inner         | "v/v"            | false
  innermost     | "v/v/é"          | false
  longer        | "vv"             | false
  sorted_before | "v-old"          | false
  parent        | "cmd"            | false
  namesake      | "cmd/v"          | false
  data_inside   | "v/testdata"     | true
  below_data    | "v/testdata/pkg" | true
  hidden        | ".v"             | true
}

data Named { folder: Folder, has_dot: Bool, has_slash: Bool }

fn Named.typed(self) -> Text {
  "{if @has_dot { "./" } else { "" }}{@folder.path}{if @has_slash { "/" } else { "" }}"
}

test "leaving folders out only swaps their files' lines for a skipped one" (
  drawn: [Named?; 4],
  all: Bool,
) {
  for folder in Folder.all {
    for name in ["a.go", "a_aix.go", "a_windows.go", "a_aix.s"] {
      write("{folder.path}/{name}", "package p")
    }

    write("{folder.path}/typo.go", "//go:build (\npackage p")
  }

  named = drawn.filter_map(name => name)
  paths = named.filter(name => not name.folder.is_skipped).map(name => name.folder.path)
  var expected = audited(all_sources: all).findings
  for path in paths {
    expected.push_unique(Finding {
      name: path,
      status: :skipped,
      explanation: "left out by --leave-out",
    })
  }

  expected.retain(finding => not paths.any(path => finding.name.starts_with("{path}/")))
  expect audited(all_sources: all, leave_out: named.map(name => name.typed())).findings
    == expected.sorted_by(finding => finding.name[..])
}
