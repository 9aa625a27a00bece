import file_details
import server/scenarios
import ./audit { audited, write, write_embedder }
import ./main { only_cgo_on, run_on, server_and_win_with_custom_tags }

fn names_in(source: [u8], is_go: Bool = false) -> List<Text> {
  included_names(source, is_go).keys()
}

test "spaces and tabs may come before each part of an include" {
  gap = each("", " ", "\t \t")
  (word, name) = (each("include", "import"), each(`"a b.h"`, "<sys/a b.h>", `"../x\y/a b.h"`))
  line = "{gap}#{gap}{word}{gap}{name}{each("", " // <c.h>", "*/")}"
  expect names_in(line, is_go: each(false, true)) == ["a b.h"]

  commented = gap + each("//", "/*") + line
  expect names_in(commented, is_go: true) == ["a b.h"]
  expect names_in(commented).is_empty()
}

test "other lines aren't includes" {
  line = each(
    "#include",
    "#include NAME",
    "#include \"a.h",
    "#include <a.h\"",
    "#include\n<a.h>",
    "#includes <a.h>",
    "#include_next <a.h>",
    "#INCLUDE <a.h>",
    "include <a.h>",
    "x #include <a.h>",
    " * #include <a.h>",
    "/// #include <a.h>",
  )
  expect names_in(line, is_go: each(false, true)).is_empty()
}

test "an include counts wherever its line is" {
  above = each("", "\u{feff}", "#if 0\n", "/*\n", "int a;\r\n", "int a;\r", "\u{0}\n")
  expect names_in(above + "#include <a.h>\r\n#import <b.h>\n#include <a.h>") == ["a.h", "b.h"]
}

expect names_in(`#include "sub\a.h"`) == [`sub\a.h`, "a.h"]
expect names_in(concat(["#include <", [0xff], ">"])) == [system.decode_file_name([0xff])]

test "an included file is spared, through any chain that doesn't begin at a dead file"
    with scenarios {
  sources = [
    (
      "c.go",
      "package p\n\n// #include \"impl/core.c\"\n/*\n#if 0\n  #  include <port_aix.h>\n#include <opt_aix.h>\n#endif\n*/\nimport \"C\"\n",
    ),
    ("p.go", "package p\n\n// #include \"prose_aix.h\"\n"),
    ("a_amd64.s", "#include \"port_aix.h\"\n#include \"live.h\"\n"),
    ("live.h", "#define L 1\n"),
    ("port_aix.h", "#define P 1\n"),
    ("opt_aix.h", "#define O 1\n"),
    ("prose_aix.h", "#define Q 1\n"),
    ("impl/doc.go", "//go:build ignore\n\npackage p\n"),
    ("impl/core.c", "#include \"table.inc\"\n"),
    ("impl/table.inc", "#import \"rows_plan9.h\"\n"),
    ("impl/rows_plan9.h", "#define R 1\n"),
    ("x_mips.h", "#include \"y_mips.h\"\n#include \"unused.inc\"\n"),
    ("y_mips.h", "#include \"x_mips.h\"\n"),
    ("unused.inc", "#include \"prose_aix.h\"\n"),
  ]
  run = run_on(server_and_win_with_custom_tags, sources, "--all-sources")
  expect run.exit_code == 1
  expect run.stdout.lines() == [
    "live\tsrc/a_amd64.s\tserver (linux/amd64) with no custom tags",
    "live\tsrc/c.go\tserver (linux/amd64) with cgo",
    "undecided\tsrc/impl/core.c\tc.go includes it",
    "dead\tsrc/impl/doc.go\tits constraint needs ignore; on every platform, ignore is off; "
      + "CAUTION: files tagged ignore are often run by name, as by go generate",
    "undecided\tsrc/impl/rows_plan9.h\timpl/table.inc includes it",
    "live\tsrc/live.h\tserver (linux/amd64) with no custom tags",
    "undecided\tsrc/opt_aix.h\tc.go includes it",
    "live\tsrc/p.go\tserver (linux/amd64) with no custom tags",
    "undecided\tsrc/port_aix.h\ta_amd64.s includes it",
    "dead\tsrc/prose_aix.h\tits name needs aix; on every platform, aix is off",
    "dead\tsrc/x_mips.h\tits name needs mips; on every platform, mips is off",
    "dead\tsrc/y_mips.h\tits name needs mips; on every platform, mips is off",
  ]
}

test "a stranded includer spares a dead file, but not a stranded one" with scenarios {
  sources = [
    ("p.go", "package p\n"),
    ("sys_linux.s", "#include \"abi_windows.h\"\n"),
    ("sys_windows.s", "#include \"tls_windows.h\"\n#include \"shared_plan9.h\"\n"),
    ("abi_windows.h", "#include \"regs_windows.h\"\n"),
    ("regs_windows.h", "#define R 1\n"),
    ("tls_windows.h", "#define T 1\n"),
    ("shared_plan9.h", "#define S 1\n"),
    ("com/com_windows.go", "package p\n"),
    ("com/call.s", "// Calls.\n"),
  ]
  run = run_on(server_and_win_with_custom_tags, sources, "--all-sources --drop win")
  expect run.exit_code == 1
  expect run.stdout.lines() == [
    "undecided\tsrc/abi_windows.h\tsys_linux.s includes it",
    "stranded\tsrc/com/call.s\tbuilt today on win (windows/amd64) with no custom tags; "
      + "no Go file in its folder is compiled with it; CAUTION: tools other than Go may build it",
    "stranded\tsrc/com/com_windows.go\tbuilt today on win (windows/amd64) with no custom tags; "
      + "its name needs windows; on server, windows is off",
    "live\tsrc/p.go\tserver (linux/amd64) with no custom tags",
    "undecided\tsrc/regs_windows.h\tabi_windows.h includes it",
    "undecided\tsrc/shared_plan9.h\tsys_windows.s includes it",
    "live\tsrc/sys_linux.s\tserver (linux/amd64) with no custom tags",
    "stranded\tsrc/sys_windows.s\tbuilt today on win (windows/amd64) with no custom tags; "
      + "its name needs windows; on server, windows is off",
    "stranded\tsrc/tls_windows.h\tbuilt today on win (windows/amd64) with no custom tags; "
      + "its name needs windows; on server, windows is off",
  ]
}

test "an includer with no line reaches every file of that name, in that case" with scenarios {
  sources = [
    ("p.go", "package p\n"),
    ("one_aix.h", "#define A 1\n"),
    ("two_aix.h", "#define B 1\n"),
    ("case_aix.h", "#define C 1\n"),
    ("other/o.go", "package p\n"),
    ("other/two_aix.h", "#define B 2\n"),
    ("lib/z_plan9.c", "#include \"../two_aix.h\"\n#include \"Case_aix.h\"\n"),
    ("testdata/t.c", "#include<sys/one_aix.h>\n#include \"two_aix.h\"\n"),
  ]
  run = run_on(server_and_win_with_custom_tags, sources, "--all-sources")
  expect run.exit_code == 1
  expect run.stdout.lines() == [
    "dead\tsrc/case_aix.h\tits name needs aix; on every platform, aix is off",
    "undecided\tsrc/one_aix.h\ttestdata/t.c includes it",
    "live\tsrc/other/o.go\tserver (linux/amd64) with no custom tags",
    "undecided\tsrc/other/two_aix.h\tlib/z_plan9.c includes it",
    "live\tsrc/p.go\tserver (linux/amd64) with no custom tags",
    "skipped\tsrc/testdata\tGo's ./... passes over this folder",
    "undecided\tsrc/two_aix.h\tlib/z_plan9.c includes it",
  ]
}

test "a dead file with a caution spares what it includes" with scenarios {
  sources = [
    ("a.go", "package p\n"),
    ("b_plan9.h", "#include \"c_plan9.h\"\n"),
    ("c_plan9.h", "// Sizes.\n"),
    ("d_plan9.h", "// Unused.\n"),
    ("nine_plan9.s", "#include \"d_plan9.h\"\n"),
    ("probe.s", "//go:build tools\n\n#include \"b_plan9.h\"\n"),
  ]
  run = run_on(only_cgo_on, sources, "--all-sources")
  expect run.exit_code == 1
  expect run.stdout.lines() == [
    "live\tsrc/a.go\tonly (linux/amd64) with no custom tags",
    "undecided\tsrc/b_plan9.h\tprobe.s includes it",
    "undecided\tsrc/c_plan9.h\tb_plan9.h includes it",
    "dead\tsrc/d_plan9.h\tits name needs plan9; on only, plan9 is off",
    "dead\tsrc/nine_plan9.s\tits name needs plan9; on only, plan9 is off",
    "dead\tsrc/probe.s\tits constraint needs tools; on only, tools is off; "
      + "CAUTION: files tagged tools keep modules in go.mod",
  ]
}

test "a stranded file with a caution spares a stranded one that it includes" with scenarios {
  sources = [
    ("a.go", "package p\n"),
    ("defs_windows.h", "// Sizes.\n"),
    ("probe.s", "//go:build windows || ignore\n\n#include \"defs_windows.h\"\n"),
  ]
  rows = only_cgo_on + "win | windows/amd64 | go1.26 !cgo |\n"
  run = run_on(rows, sources, "--all-sources --drop win")
  expect run.exit_code == 1
  expect run.stdout.lines() == [
    "live\tsrc/a.go\tonly (linux/amd64) with no custom tags",
    "undecided\tsrc/defs_windows.h\tprobe.s includes it",
    "stranded\tsrc/probe.s\tbuilt today on win (windows/amd64) with no custom tags; "
      + "its constraint needs windows || ignore; on only, windows, ignore are off; "
      + "CAUTION: files tagged ignore are often run by name, as by go generate",
  ]
}

test "a companion that's only dead for want of a Go file spares nothing that it includes"
    with scenarios {
  sources = [
    ("nine/p_plan9.go", "package p\n"),
    ("nine/x.c", "#include \"x_aix.h\"\n"),
    ("nine/x_aix.h", "// Sizes.\n"),
    ("odd/typo.go", "//go:build linux &&\n\npackage p\n"),
    ("odd/y.s", "// Calls.\n"),
  ]
  run = run_on(only_cgo_on, sources, "--all-sources")
  expect run.exit_code == 1
  expect run.stdout.lines() == [
    "dead\tsrc/nine/p_plan9.go\tits name needs plan9; on only, plan9 is off",
    "dead\tsrc/nine/x.c\tno Go file in its folder is compiled with it; "
      + "CAUTION: tools other than Go may build it",
    "dead\tsrc/nine/x_aix.h\tits name needs aix; on only, aix is off",
    "undecided\tsrc/odd/typo.go\tits constraint is malformed: unexpected end of expression",
    "undecided\tsrc/odd/y.s\ton only, it may be compiled with typo.go, "
      + "whose conditions aren't known",
  ]
}

test "includes spare nothing without --all-sources" with audit {
  write("lib/b.c", "#include <a_plan9.go>")
  expect audited().status_of("a_plan9.go") == "dead"
  expect audited(all_sources: true).explained("a_plan9.go") == "undecided: lib/b.c includes it"
}

test "a Go file is searched for includes if it may import C, or an include reaches it" with audit {
  write("a_aix.h")
  (name, code, expected) = each(
    ("b.go", "package p", "dead"),
    ("b.go", "pakage p", "dead"),
    ("b_aix.go", "package p\nimport \"C\"", "dead"),
    ("b.go", "pakage p\nimport \"C\"", "undecided"),
    ("b_test.go", "package p\nimport `C`", "undecided"),
    ("_old/b_aix.go", "package p\nimport \"C\"", "undecided"),
  )
  write(name, "// #include <a_aix.h>\n{code}")
  expect audited(all_sources: true).status_of("a_aix.h") == expected
  write("lib/c.c", "#include <{name}>")
  expect audited(all_sources: true).explained("a_aix.h") == "undecided: {name} includes it"
}

test "an object is only searched if an include reaches it" with audit {
  write("lib/b.syso", "#include <a_plan9.go>")
  expect audited(all_sources: true).status_of("a_plan9.go") == "dead"
  write("lib/c.c", "#include <b.syso>")
  expect audited(all_sources: true).status_of("a_plan9.go") == "undecided"
}

test "an includer that can't be read spares nothing, and a pipe isn't waited for" with audit {
  write("lib/b.c", "#include <a_plan9.go>")
  file_details.chmod("src/lib/b.c", 0)
  file_details.make_pipe("src/lib/c.c", 0o600)
  expect audited(all_sources: true).status_of("a_plan9.go") == "dead"
}

test "a file that's spared for any other reason counts as an includer" with audit {
  name = each("embedded_aix.h", "linked_aix.h", "unseen_aix.h", "lost_aix.h", "un\tprintable_aix.h")
  write(name, "#include <b_windows.go>")
  write_embedder("main.go", "embedded_aix.h")
  file_details.make_symlink("linked_aix.h", "src/x.h")
  io.make_folders("src/_impl")
  file_details.make_symlink("../unseen_aix.h", "src/_impl/x_aix.go")
  file_details.make_symlink("../src/lost_aix.h", "src/y.h")
  expect audited(all_sources: true).explained("sub/b_windows.go") == "undecided: {name} includes it"
}

test "an included link is spared with its file, even if the link has no line" with audit {
  write("b_aix.h", "#include <a_plan9.go>")
  write("lib/c.c", "#include <x_aix.h>")
  link = each("sub/x_aix.h", "lib/x_aix.h")
  file_details.make_symlink("../b_aix.h", system.any_path("src/{link}"))
  report = audited(all_sources: true)
  expect report.explained("b_aix.h")
    == "undecided: the link {link} leads to the same file, and isn't dead"
  expect report.explained("a_plan9.go") == "undecided: b_aix.h includes it"
}

test "an include is followed through a link that leaves the folder and comes back" with audit {
  write("b.inc", "#include <a_plan9.go>")
  write("lib/c.c", "#include <x.inc>")
  file_details.make_symlink("../src/b.inc", "src/x.inc")
  expect audited(all_sources: true).explained("a_plan9.go") == "undecided: b.inc includes it"
}

// A slow model follows generated includes by the rules in README.md. These are its files, in
// the report's order, each with its status before any is spared. "" stands for no line.
table Node          | path: Str          | status: Str | is_searched: Bool | has_tag_caution: Bool {
  stranded_header   | "a_windows.h"      | "stranded"  | true              | false
  dead_header       | "b_aix.h"          | "dead"      | true              | false
  dead_cgo          | "c_aix.go"         | "dead"      | true              | false
  dead_go           | "d_aix.go"         | "dead"      | false             | false
  table_file        | "e.inc"            | ""          | false             | false
  dead_probe        | "h_aix.s"          | "dead"      | true              | true
  stranded_probe    | "i_windows.s"      | "stranded"  | true              | true
  generator         | "j_aix.go"         | "dead"      | false             | true
  cgo_generator     | "k_aix.go"         | "dead"      | true              | true
  stranded_link     | "link_windows.h"   | "stranded"  | true              | false
  dead_namesake     | "sub/b_aix.h"      | "dead"      | true              | false
  stranded_assembly | "sub/f.s"          | "stranded"  | true              | false
  unlisted          | "testdata/g_aix.c" | ""          | true              | false
  live_assembly     | "z.s"              | "live"      | true              | false
}

data Include { from: Node, to: Node }

// The link leads to `linked`, if there's a link at all. Returns what's said of each spared file.
fn spared_by_model(written: [Include], linked: Node?) -> Map<Node, Text> {
  present = Node.all.filter(node => node != :stranded_link or linked is not none)
  var spared = Map<Node, Text>()
  if linked is some(target) and target.status is "dead" | "stranded" {
    spared[target] = "the link link_windows.h leads to the same file, and isn't dead"
  }

  var reached = Set<Node>()
  for _ in 0..=2 * present.size {  // Each round that matters spares or reaches another file.
    for target in present {
      for includer in reverse present {
        contents = if includer == :stranded_link { linked else includer } else { includer }
        is_kept = spared.has(includer) or contents.has_tag_caution
        status = if is_kept { "undecided" } else { includer.status }
        names_it = written.any(include => {
          include.from == contents and base_name(include.to.path) == base_name(target.path)
        })

        if not names_it or includer == target or status == "dead" { continue }
        if not (includer.is_searched or reached.has(includer)) { continue }
        reached.add(target)
        if target.status == "dead" or (target.status == "stranded" and status != "stranded") {
          spared[target] = "{includer.path} includes it"
        }
      }
    }
  }

  spared
}

test "includes spare just what a slow model does" (drawn: [Include?; 18], link_to: Node?)
    with audit {
  written = drawn.filter_map(include => include)
  linked = if link_to == :stranded_link { none } else { link_to }
  write("p.go", "package p")
  for node in Node.all {
    if node == :stranded_link { continue }
    constraint = if node.has_tag_caution { "//go:build windows || ignore\n\n" } else { "" }
    top = if node is :dead_cgo | :cgo_generator {
      "package p\nimport \"C\"\n"
    } else {
      "package p\n"
    }

    directives = written
      .filter(include => include.from == node)
      .map(include => "#include <{include.to.path}>\n")
    write(node.path, "{constraint}{top}/*\n{directives.join("")}*/\n")
  }

  if linked is some(target) {
    file_details.make_symlink(system.any_path(target.path), "src/link_windows.h")
  }

  spared = spared_by_model(written, linked)
  for finding in audited(all_sources: true).findings {
    node = Node.all.first_where(node => node.path == finding.name) else continue
    if spared.get(node) is some(explanation) {
      expect (finding.status, finding.explanation) == (:undecided, explanation)
    } else {
      expect finding.status.name == node.status
    }
  }
}
