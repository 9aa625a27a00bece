import file_details
import io
import system
import server/scenarios { CommandResult }
import ./audit { audited, write }
import ./findings { folder_of }
import ./main { only_cgo_on, run_on, tagged }

test "a file that's compiled through a link is spared" with audit {
  file_details.make_symlink("a_plan9.go", "src/x_linux.go")
  file_details.make_symlink("sub/b_windows.go", "src/y.go")
  expect audited().statuses()
    == ["a_plan9.go undecided", "sub/b_windows.go undecided", "x_linux.go live", "y.go live"]
  expect audited().explained("a_plan9.go")
    == "undecided: the link x_linux.go leads to the same file, and isn't dead"
}

test "a link is judged by its own name" with audit {
  file_details.make_symlink("a_plan9.go", "src/x_aix.go")
  file_details.make_symlink("nowhere.go", "src/y.go")
  expect audited().statuses()
    == ["a_plan9.go dead", "sub/b_windows.go stranded", "x_aix.go dead", "y.go undecided"]
}

test "a stranded link keeps its file from being dead today" with audit {
  file_details.make_symlink("a_plan9.go", "src/x_windows.go")
  expect audited().statuses()
    == ["a_plan9.go undecided", "sub/b_windows.go stranded", "x_windows.go stranded"]
}

test "an undecided link spares its file, whether that's dead or stranded" with audit {
  for path in ["a_plan9.go", "sub/b_windows.go"] {
    write(path, "//go:build cgo || windows\npackage p")  // cgo is unstated.
  }

  expect audited().statuses() == ["a_plan9.go dead", "sub/b_windows.go stranded"]
  file_details.make_symlink("a_plan9.go", "src/x_linux.go")
  file_details.make_symlink("sub/b_windows.go", "src/y_linux.go")
  expect audited().statuses() == [
    "a_plan9.go undecided",
    "sub/b_windows.go undecided",
    "x_linux.go undecided",
    "y_linux.go undecided",
  ]
}

test "each link on the way to a file is spared too" with audit {
  file_details.make_symlink("a_plan9.go", "src/x_aix.go")
  file_details.make_symlink("x_aix.go", "src/y.go")
  expect audited().statuses()
    == ["a_plan9.go undecided", "sub/b_windows.go stranded", "x_aix.go undecided", "y.go live"]
}

test "a link that leaves the folder spares the files that it may come back to" with audit {
  file_details.make_symlink("../src/sub/b_windows.go", "src/x.go")
  expect audited().statuses() == ["a_plan9.go dead", "sub/b_windows.go undecided", "x.go undecided"]
  expect audited().explained("sub/b_windows.go")
    == "undecided: the link x.go wasn't followed, and may lead to this file"
}

test "a link that leaves the folder may come back to another link" with audit {
  file_details.make_symlink("a_plan9.go", "src/x_aix.go")
  file_details.make_symlink("../src/x_aix.go", "src/y.go")
  expect audited().statuses()
    == ["a_plan9.go undecided", "sub/b_windows.go stranded", "x_aix.go undecided", "y.go undecided"]
}

test "a link in a skipped folder spares its file, since Go can import that folder" with audit {
  folder = each("_impl", "testdata", ".gen")
  io.make_folders("src/{folder}")
  file_details.make_symlink("../a_plan9.go", "src/{folder}/x.go")
  expect audited().findings
    .any(finding => finding.name == "a_plan9.go" and finding.status == :undecided)
}

test "a link in a skipped folder spares its file, even if it's dead by its own name" with audit {
  io.make_folders("src/_impl")
  file_details.make_symlink("../a_plan9.go", "src/_impl/x_aix.go")
  expect audited().statuses()
    == ["_impl skipped", "a_plan9.go undecided", "sub/b_windows.go stranded"]
}

test "a link that isn't dead is named before one that only has no line" with audit {
  io.make_folders("src/_impl")
  file_details.make_symlink("../a_plan9.go", "src/_impl/x_aix.go")
  file_details.make_symlink("a_plan9.go", "src/y.go")
  expect audited().explained("a_plan9.go")
    == "undecided: the link y.go leads to the same file, and isn't dead"
}

test "a folder that can't be searched for links is undecided, even in a skipped one" with audit {
  io.make_folders("src/_impl/locked")
  file_details.chmod("src/_impl/locked", 0)
  expect audited().statuses()[..2] == ["_impl skipped", "_impl/locked undecided"]
}

test "a link that leaves the folder may come back to a link that isn't a Go file" with audit {
  file_details.make_symlink("a_plan9.go", "src/current")
  file_details.make_symlink("../src/current", "src/x.go")
  expect audited().statuses()
    == ["a_plan9.go undecided", "sub/b_windows.go stranded", "x.go undecided"]
}

test "a link that's kept for its unprintable name keeps its file too" with audit {
  file_details.make_symlink("a_plan9.go", "src/x\t_aix.go")
  expect audited().explained("x\t_aix.go") == "undecided: its path can't be printed exactly"
  expect audited().explained("a_plan9.go")
    == "undecided: the link x\t_aix.go leads to the same file, and isn't dead"
}

test "an unprintable name doesn't matter in a link that gets no line" with audit {
  io.make_folders("src/_impl")
  file_details.make_symlink("../a_plan9.go", "src/_impl/x\t_aix.go")
  expect audited().explained("a_plan9.go")
    == "undecided: the link _impl/x\t_aix.go leads to the same file, and gets no line"
}

test "a companion link is judged by its own name and folder, and spares its file" with audit {
  write("a_aix.s")
  write("live/p.go", "package p")
  io.make_folders("src/_impl")
  io.make_folders("src/no_go")
  (link, expected) = each(
    ("live/x.s", "undecided"),
    ("live/x_aix.s", "dead"),
    ("sub/x_linux.s", "dead"),
    ("_impl/x.s", "undecided"),
    ("_impl/x_aix.s", "undecided"),
    ("no_go/x_aix.s", "undecided"),
  )
  file_details.make_symlink("../a_aix.s", system.any_path("src/{link}"))
  report = audited(all_sources: true)
  expect report.status_of("a_aix.s") == expected
  expect (report.status_of(link) == "no line") == (folder_of(link) is "_impl" | "no_go")
}

// Runs the command on a file for Plan 9, which has a link to it in `folder`.
fn run_with_link_in(folder: Str, options: Str = "") -> CommandResult {
  run_on(
    only_cgo_on,
    sources: [
      ("app/app.go", "package p\n"),
      ("app/old.go", tagged("plan9")),
      ("{folder}/x/x.go", "package p\n"),
    ],
    options: options,
    links: [("{folder}/x/old.go", "../../app/old.go")],
  )
}

test "a dead link that gets no line spares its file" with scenarios {
  (folder, options) = each(("third_party", "--leave-out third_party"), ("_third", ""))
  run = run_with_link_in(folder, options)
  expect run.exit_code == 1
  expect run.stdout.lines().has(
    "undecided\tsrc/app/old.go\tthe link {folder}/x/old.go leads to the same file, and gets no line"
  )
}

test "a dead link that has a line stays dead, with its file" with scenarios {
  run = run_with_link_in("third_party")
  expect run.exit_code == 0
  expect run.stdout.lines().filter(line => not line.starts_with("live")) == [
    "dead\tsrc/app/old.go\tits constraint needs plan9; on only, plan9 is off",
    "dead\tsrc/third_party/x/old.go\tits constraint needs plan9; on only, plan9 is off",
  ]
}

table Place | folder: Str         | way_up: Str {
  top       | ""                  | ""
  below     | "sub/"              | "../"
  skipped   | "_impl/"            | "../"
  deep      | "sub/testdata/pkg/" | "../../../"
}

table Ending | text: Str {
  kept       | ".go"
  dropped    | "_windows.go"
  unbuilt    | "_aix.go"
  companion  | "_aix.h"
  not_go     | ".txt"
}

data Link { place: Place, ending: Ending, leaves_folder: Bool }

test "the advice breaks no chain of links that Go compiles, or that the report doesn't show" (
  links: [Link?; 4],
  leaves_out_sub: Bool,
  all_sources: Bool,
) with audit {
  write("unused_plan9.go", "package p")

  // Each link leads to the one before it, and the first leads to a file that's dead by its name.
  var chain: List<Text> = ["a_plan9.go"], needed_today = 0, needed_after_drop = 0
  for at, link in links.filter_map(link => link) {
    folder = "src/{link.place.folder}"
    name = "{link.place.folder}link{at}{link.ending.text}"
    detour = if link.leaves_folder { "../src/" } else { "" }
    io.make_folders(system.any_path(folder))
    file_details.make_symlink(
      system.any_path("{link.place.way_up}{detour}{chain[at]}"),
      system.any_path("src/{name}"),
    )

    chain.push(name)
    if link.ending is :kept | :dropped { needed_today = chain.size }
    if link.ending is :kept { needed_after_drop = chain.size }
  }

  report = audited(all_sources, leave_out: if leaves_out_sub { ["sub"] } else { [] }).findings
  expect report.any(finding => finding.name == "unused_plan9.go" and finding.status == :dead)
  for finding in report {
    expect not (finding.status == :dead and chain[..needed_today].has(finding.name))
    expect not (finding.is_deletable() and chain[..needed_after_drop].has(finding.name))
    expect not (finding.name.contains("_impl/") or finding.name.contains("testdata/"))
    expect not finding.name.ends_with(".txt")
  }

  for at, link in chain {
    if report.any(finding => finding.name == link) { continue }
    expect not report.any(finding => finding.is_deletable() and chain[..at].has(finding.name))
  }
}
