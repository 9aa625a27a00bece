import file_details
import system
import server/scenarios { CommandResult }
import ./audit { audited, write, write_embedder }
import ./findings { Finding }
import ./main { refusal, run_on, server_and_win }

test "a folder that's left out gets one line, and its files don't count" with scenarios {
  sources = [
    ("a.go", "package p\n"),
    ("a_plan9.go", "package p\n"),
    ("vendor/v.go", "package p\n"),
    ("vendor/x/v_plan9.go", "package p\n"),
    ("vendor/x/typo.go", "//go:build linux &&\n\npackage p\n"),
    ("z.go", "package p\n"),
  ]
  run = run_on(server_and_win, sources, "--leave-out vendor")
  expect run.exit_code == 0
  expect run.stdout.lines() == [
    "live\tsrc/a.go\tserver (linux/amd64) with no custom tags",
    "dead\tsrc/a_plan9.go\tits name needs plan9; on every platform, plan9 is off",
    "skipped\tsrc/vendor\tleft out by --leave-out",
    "live\tsrc/z.go\tserver (linux/amd64) with no custom tags",
  ]
  expect run.stderr == "2 live, 1 dead, 0 undecided\n"
}

test "a folder that's left out is matched exactly" with scenarios {
  sources = [
    ("cmd/vendor/c_plan9.go", "package p\n"),
    ("vendor/v_plan9.go", "package p\n"),
    ("vendor.go", "package p\n"),
    ("vendor-old/o_plan9.go", "package p\n"),
    ("vendored/typo.go", "//go:build linux &&\n\npackage p\n"),
  ]
  run = run_on(server_and_win, sources, "--leave-out vendor")
  expect run.exit_code == 1
  expect run.stdout.lines() == [
    "dead\tsrc/cmd/vendor/c_plan9.go\tits name needs plan9; on every platform, plan9 is off",
    "skipped\tsrc/vendor\tleft out by --leave-out",
    "dead\tsrc/vendor-old/o_plan9.go\tits name needs plan9; on every platform, plan9 is off",
    "live\tsrc/vendor.go\tserver (linux/amd64) with no custom tags",
    "undecided\tsrc/vendored/typo.go\tits constraint is malformed: unexpected end of expression",
  ]
  expect run.stderr == "1 live, 2 dead, 1 undecided\n"
}

test "a folder is left out once, however it's named, and those inside it get no line"
    with scenarios {
  sources = [
    ("docs/notes.txt", "notes\n"),
    ("gen/g.go", "package p\n"),
    ("gen/old/o_plan9.go", "package p\n"),
    ("gen/testdata/t.go", "package p\n"),
    ("third/party/p_plan9.go", "package p\n"),
    ("third/ours_plan9.go", "package p\n"),
  ]
  run = run_on(
    server_and_win,
    sources,
    "--leave-out gen/old --leave-out ./gen/ --leave-out third/party/ --leave-out gen --leave-out docs",
  )
  expect run.exit_code == 0
  expect run.stdout.lines() == [
    "skipped\tsrc/docs\tleft out by --leave-out",
    "skipped\tsrc/gen\tleft out by --leave-out",
    "dead\tsrc/third/ours_plan9.go\tits name needs plan9; on every platform, plan9 is off",
    "skipped\tsrc/third/party\tleft out by --leave-out",
  ]
  expect run.stderr == "0 live, 1 dead, 0 undecided\n"
}

test "--leave-out works with --drop and --all-sources" with scenarios {
  sources = [
    ("a.go", "package p\n"),
    ("a_plan9.s", "// Old.\n"),
    ("a_windows.go", "package p\n"),
    ("a_windows.s", "// Calls.\n"),
    ("vendor/v.go", "package p\n"),
    ("vendor/v_plan9.s", "// Old.\n"),
    ("vendor/v_windows.go", "package p\n"),
    ("vendor/v_windows.s", "// Calls.\n"),
  ]
  run = run_on(server_and_win, sources, "--drop win --leave-out vendor --all-sources")
  expect run.exit_code == 0
  expect run.stdout.lines() == [
    "live\tsrc/a.go\tserver (linux/amd64) with no custom tags",
    "dead\tsrc/a_plan9.s\tits name needs plan9; on every platform, plan9 is off",
    "stranded\tsrc/a_windows.go\tbuilt today on win (windows/amd64) with no custom tags; "
      + "its name needs windows; on server, windows is off",
    "stranded\tsrc/a_windows.s\tbuilt today on win (windows/amd64) with no custom tags; "
      + "its name needs windows; on server, windows is off",
    "skipped\tsrc/vendor\tleft out by --leave-out",
  ]
  expect run.stderr == "1 live, 1 dead, 2 stranded, 0 undecided\n"
}

test "leaving out a folder that's already skipped changes nothing" with scenarios {
  sources = [
    ("_old/sub/o_plan9.go", "package p\n"),
    ("a.go", "package p\n"),
    ("testdata/t_plan9.go", "package p\n"),
  ]
  run = run_on(server_and_win, sources, "--leave-out testdata --leave-out _old/sub")
  expect run.exit_code == 0
  expect run.stdout.lines() == [
    "skipped\tsrc/_old\tGo's ./... passes over this folder",
    "live\tsrc/a.go\tserver (linux/amd64) with no custom tags",
    "skipped\tsrc/testdata\tGo's ./... passes over this folder",
  ]
  expect run.stderr == "1 live, 0 dead, 0 undecided\n"
}

fn no_folder(typed: Str) -> CommandResult {
  refusal("--leave-out {typed}: it names no folder below the source folder")
}

test "only a folder below the source folder can be left out" with scenarios {
  sources = [
    ("a.go", "package p\n"),
    ("old_plan9.go", "package p\n"),
    ("testdata/t.go", "package p\n"),
    ("vendor/v_plan9.go", "package p\n"),
    ("vendor/x/v.go", "package p\n"),
  ]
  missing = ["vendr", "./vendr/", "Vendor", "vend*", "x", "src/vendor", "vendor/y", "testdata/y"]
  files = ["old_plan9.go", "old_plan9.go/", "testdata/t.go"]
  not_below = ["/vendor", ".//vendor", "../src/vendor", "vendor/x/..", "..", ".", "./", "/", ""]
  untidy = ["././vendor", "vendor//", "vendor//x", "vendor/./x", "vendor/."]
  typed = each(missing[..] + files + not_below + untidy)
  others = each("", "--leave-out vendor")
  expect run_on(server_and_win, sources, "{others} --leave-out={typed}") == no_folder(typed)
}

test "a link can't be left out, and nor can a path through one" with audit {
  write("sub/deep/c.go")
  file_details.make_symlink("sub", "src/link")
  typed = each("link", "link/", "link/deep")
  expect audited(leave_out: [typed]) fails NoSuchFolder { .. }
}

test "a link that's left out still spares its file, even if it's dead by its own name" with audit {
  (link, target, expected) = each(
    ("x.go", "../a_plan9.go", "the link sub/x.go leads to the same file, and isn't dead"),
    (
      "x.go",
      "../../src/a_plan9.go",
      "the link sub/x.go wasn't followed, and may lead to this file",
    ),
    ("x_aix.go", "../a_plan9.go", "the link sub/x_aix.go leads to the same file, and gets no line"),
  )
  file_details.make_symlink(system.any_path(target), system.any_path("src/sub/{link}"))
  report = audited(leave_out: ["sub"])
  expect report.statuses() == ["a_plan9.go undecided", "sub skipped"]
  expect report.explained("a_plan9.go") == "undecided: {expected}"
}

test "a link into a folder that's left out keeps its own line" with audit {
  file_details.make_symlink("sub/b_windows.go", "src/x.go")
  write("sub/c.go", "package p")
  file_details.make_symlink("sub/c.go", "src/y_aix.go")
  expect audited(leave_out: ["sub"]).statuses()
    == ["a_plan9.go dead", "sub skipped", "x.go live", "y_aix.go dead"]
}

test "an embedder that's left out still spares a file outside, through a link" with audit {
  file_details.make_symlink("../a_plan9.go", "src/sub/x_aix.go")
  write_embedder("sub/main.go", "x_aix.go")
  report = audited(leave_out: ["sub"])
  expect report.statuses() == ["a_plan9.go undecided", "sub skipped"]
  expect report.explained("a_plan9.go")
    == "undecided: the link sub/x_aix.go leads to the same file, and isn't dead"
}

test "an includer that's left out counts as undecided, whatever its own conditions" with audit {
  name = each("sub/c.s", "sub/c_windows.s", "sub/c_aix.s", "sub/c.go")
  write("sub/p.go", "package p")
  write(name, "/*\n#include <a_plan9.go>\n#include <d_windows.go>\n*/\npackage p\nimport \"C\"")
  write("d_windows.go", "package p")
  report = audited(all_sources: true, leave_out: ["sub"])
  expect report.statuses() == ["a_plan9.go undecided", "d_windows.go undecided", "sub skipped"]
  expect report.explained("a_plan9.go") == "undecided: {name} includes it"
  expect report.explained("d_windows.go") == "undecided: {name} includes it"
}

test "a chain of includes is followed through a folder that's left out" with audit {
  write("lib/c.c", "#include <table.inc>")
  write("sub/table.inc", "#include <a_plan9.go>")
  report = audited(all_sources: true, leave_out: ["sub"])
  expect report.statuses() == ["a_plan9.go undecided", "sub skipped"]
  expect report.explained("a_plan9.go") == "undecided: sub/table.inc includes it"
}

test "in a folder that's left out, only a folder that can't be read is undecided" with audit {
  file_details.chmod("src/sub/b_windows.go", 0)
  file_details.make_symlink("nowhere.go", "src/sub/x.go")
  expect audited(leave_out: ["sub"]).statuses() == ["a_plan9.go dead", "sub skipped"]
  io.make_folders("src/sub/locked")
  file_details.chmod("src/sub/locked", 0)
  report = audited(leave_out: ["sub"])
  expect report.statuses() == ["a_plan9.go dead", "sub skipped", "sub/locked undecided"]
  expect report.explained("sub/locked") == "undecided: the folder can't be read: access is denied"
}

test "a folder that can't be read is undecided, even if it's left out itself" with audit {
  file_details.chmod("src/sub", 0)
  report = audited(leave_out: ["sub"])
  expect report.statuses() == ["a_plan9.go dead", "sub undecided", "sub skipped"]
  expect report.explained("sub") == "undecided: the folder can't be read: access is denied"
}

table Folder    | path: Str        | is_skipped: Bool {
  top           | "v"              | false
  inner         | "v/v"            | false
  innermost     | "v/v/é"          | false
  longer        | "vv"             | false
  sorted_before | "v-old"          | false
  parent        | "cmd"            | false
  namesake      | "cmd/v"          | false
  data_inside   | "v/testdata"     | true
  below_data    | "v/testdata/pkg" | true
  hidden        | ".v"             | true
}

data Named { folder: Folder, has_dot: Bool, has_slash: Bool }

fn Named.typed(self) -> Text {
  "{if @has_dot { "./" } else { "" }}{@folder.path}{if @has_slash { "/" } else { "" }}"
}

test "leaving folders out only swaps their files' lines for a skipped one" (
  drawn: [Named?; 4],
  all: Bool,
) with audit {
  for folder in Folder.all {
    for name in ["a.go", "a_aix.go", "a_windows.go", "a_aix.s"] {
      write("{folder.path}/{name}", "package p")
    }

    write("{folder.path}/typo.go", "//go:build (\npackage p")
  }

  named = drawn.filter_map(name => name)
  paths = named.filter(name => not name.folder.is_skipped).map(name => name.folder.path)
  var expected = audited(all_sources: all).findings
  for path in paths {
    expected.push_unique(Finding {
      name: path,
      status: :skipped,
      explanation: "left out by --leave-out",
    })
  }

  expected.retain(finding => not paths.any(path => finding.name.starts_with("{path}/")))
  expect audited(all_sources: all, leave_out: named.map(name => name.typed())).findings
    == expected.sorted_by(finding => finding.name[..])
}
