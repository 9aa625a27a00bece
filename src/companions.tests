// Which assembly, C and other companions get lines with --all-sources, and what those say.
import file_details
import server/scenarios
import ./audit { audited, write, write_embedder }
import ./main { run_on, server_and_win_with_custom_tags }

test "--all-sources gives companions a line, and nothing changes without it" with scenarios {
  sources = [
    ("p.go", "package p\n"),
    ("c.go", "package p\n\nimport \"C\"\n"),
    ("add_amd64.s", "// Adds.\n"),
    ("add_mips.s", "// Adds.\n"),
    ("old.s", "// +build plan9\n\n// Old.\n"),
    ("late.s", "#include \"textflag.h\"\n\n//go:build plan9\n"),
    ("glue.c", "int glue;\n"),
    ("glue_windows.c", "int glue;\n"),
    ("entry.S", "/* Entry. */\n"),
    ("defs_windows.h", "#define A 1\n"),
    ("rsrc_windows.syso", "//go:build plan9\n\n"),
    ("_draft.s", "// Draft.\n"),
    ("notes_plan9.txt", "notes\n"),
    ("lib/z_plan9.c", "int z;\n"),
    ("testdata/t.go", "package p\n"),
    ("testdata/t_plan9.s", "// Data.\n"),
  ]
  run = run_on(server_and_win_with_custom_tags, sources, "--all-sources")
  expect run.exit_code == 0
  expect run.stdout.lines() == [
    "dead\tsrc/_draft.s\tGo ignores names that begin with _ or .",
    "live\tsrc/add_amd64.s\tserver (linux/amd64) with no custom tags",
    "dead\tsrc/add_mips.s\tits name needs mips; on every platform, mips is off",
    "live\tsrc/c.go\tserver (linux/amd64) with cgo",
    "live\tsrc/defs_windows.h\twin (windows/amd64) with no custom tags",
    "live\tsrc/entry.S\tserver (linux/amd64) with cgo",
    "live\tsrc/glue.c\tserver (linux/amd64) with cgo",
    "dead\tsrc/glue_windows.c\tits name needs windows; its language needs cgo; "
      + "on server, windows is off; on win, cgo is off",
    "live\tsrc/late.s\tserver (linux/amd64) with no custom tags",
    "dead\tsrc/old.s\tits constraint needs plan9; on every platform, plan9 is off",
    "live\tsrc/p.go\tserver (linux/amd64) with no custom tags",
    "live\tsrc/rsrc_windows.syso\twin (windows/amd64) with no custom tags",
    "skipped\tsrc/testdata\tGo's ./... passes over this folder",
  ]
  expect run.stderr == "8 live, 4 dead, 0 undecided\n"

  plain = run_on(server_and_win_with_custom_tags, sources)
  expect plain.exit_code == 0
  expect plain.stdout.lines() == [
    "live\tsrc/c.go\tserver (linux/amd64) with cgo",
    "live\tsrc/p.go\tserver (linux/amd64) with no custom tags",
    "skipped\tsrc/testdata\tGo's ./... passes over this folder",
  ]
}

test "a companion needs a Go file of its own folder in the same build" with scenarios {
  sources = [
    ("both/a.go", "//go:build fast\n\npackage p\n"),
    ("both/a.s", "//go:build purego\n\n"),
    ("clash/a.go", "//go:build purego\n\npackage p\n"),
    ("clash/a.s", "//go:build !purego\n\n"),
    ("nine/a_plan9.go", "package p\n"),
    ("nine/asm.s", "// Calls.\n"),
    ("nine/asm_386.s", "// Calls.\n"),
    ("nine/sub/b.go", "package p\n"),
    ("tests/a_windows_test.go", "package p\n"),
    ("tests/asm.s", "// Calls.\n"),
  ]
  run = run_on(server_and_win_with_custom_tags, sources, "--all-sources")
  expect run.exit_code == 0
  expect run.stdout.lines() == [
    "live\tsrc/both/a.go\tserver (linux/amd64) with fast",
    "live\tsrc/both/a.s\tserver (linux/amd64) with fast,purego",
    "live\tsrc/clash/a.go\tserver (linux/amd64) with purego",
    "dead\tsrc/clash/a.s\tno Go file in its folder is compiled with it; "
      + "CAUTION: tools other than Go may build it",
    "dead\tsrc/nine/a_plan9.go\tits name needs plan9; on every platform, plan9 is off",
    "dead\tsrc/nine/asm.s\tno Go file in its folder is compiled with it; "
      + "CAUTION: tools other than Go may build it",
    "dead\tsrc/nine/asm_386.s\tits name needs 386; on every platform, 386 is off",
    "live\tsrc/nine/sub/b.go\tserver (linux/amd64) with no custom tags",
    "live\tsrc/tests/a_windows_test.go\twin (windows/amd64) with no custom tags",
    "live\tsrc/tests/asm.s\twin (windows/amd64) with no custom tags",
  ]
}

test "unstated tags, malformed constraints, embeds and cautions work for companions"
    with scenarios {
  sources = [
    ("p.go", "package p\n\nimport _ \"embed\"\n\n//go:embed kernel.c\nvar kernel string\n"),
    ("sub/typo.go", "//go:build linux &&\n\npackage p\n"),
    ("sub/w_windows.go", "package p\n"),
    ("typo_plan9.s", "//go:build linux &&\n\n#include \"via_aix.h\"\n"),
    ("via_aix.h", "#define V 1\n"),
    ("sub/ok.s", "// Fine.\n"),
    ("sub/gone_mips.s", "// Gone.\n"),
    ("glue.c", "int glue;\n"),
    ("kernel.c", "//go:build ignore\n\nint kernel;\n"),
    ("probe.s", "//go:build ignore\n\n"),
  ]
  run = run_on(
    "server | linux/amd64 | go1.26 |\nwin | windows/amd64 | go1.26 !cgo |\n",
    sources,
    "--all-sources",
  )
  expect run.exit_code == 1
  expect run.stdout.lines() == [
    "undecided\tsrc/glue.c\ton server, the table has to say how Go sets cgo",
    "undecided\tsrc/kernel.c\tp.go embeds it",
    "live\tsrc/p.go\tserver (linux/amd64) with no custom tags",
    "dead\tsrc/probe.s\tits constraint needs ignore; on every platform, ignore is off; "
      + "CAUTION: files tagged ignore are often run by name, as by go generate",
    "dead\tsrc/sub/gone_mips.s\tits name needs mips; on every platform, mips is off",
    "live\tsrc/sub/ok.s\twin (windows/amd64) with no custom tags",
    "undecided\tsrc/sub/typo.go\tits constraint is malformed: unexpected end of expression",
    "live\tsrc/sub/w_windows.go\twin (windows/amd64) with no custom tags",
    "undecided\tsrc/typo_plan9.s\tits constraint is malformed: unexpected end of expression",
    "undecided\tsrc/via_aix.h\ttypo_plan9.s includes it",
  ]
}

const no_go_file =
  "no Go file in its folder is compiled with it; CAUTION: tools other than Go may build it"

test "a companion only gets a line beside a Go file, outside skipped folders" with audit {
  for name in [
    "lib/a.s", "lib/b.go/c.go", "_old/a.s", "_old/b.go", "a.C", "a.s.txt", "s", "d.s/e",
  ] {
    write(name)
  }

  expect audited(all_sources: true)
      .status_of(each("lib/a.s", "_old/a.s", "a.C", "a.s.txt", "s", "d.s"))
    == "no line"
  write("lib/_b.go", "package p")
  expect audited(all_sources: true).explained("lib/a.s") == "dead: {no_go_file}"
}

test "a companion's own conditions are the reason only if they're enough" with audit {
  write("sub/a.s")
  write("sub/a_windows.s")
  write("a_windows.s")
  write("b.s", "//go:build !ignore")
  today = "stranded: built today on windows (windows/amd64) with no custom tags"
  report = audited(all_sources: true)
  expect report.explained("sub/a.s") == "{today}; {no_go_file}"
  expect report.explained("sub/a_windows.s")
    == "{today}; its name needs windows; on linux, windows is off"
  expect report.explained(each("a_windows.s", "b.s")) == "dead: {no_go_file}"
}

test "a Go file whose conditions aren't known leaves its neighbor undecided" with audit {
  write("a.s")
  match each(0..5) {
    0 => write("x_plan9.go", "//go:build (\npackage p")
    1 => write("x_plan9.go", "//go:build a{" || a".repeat(300)}\npackage p")
    2 => file_details.make_pipe("src/x_plan9.go", 0o600)
    3 => file_details.make_symlink("nowhere", "src/x_plan9.go")
    else => {
      write("x_plan9.go", "package p")
      file_details.chmod("src/x_plan9.go", 0)
    }
  }

  expect audited(all_sources: true).explained("a.s")
    == "undecided: on linux, it may be compiled with x_plan9.go, whose conditions aren't known"
}

test "a Go file counts for its folder under its own name, even if it's a link or is spared"
    with audit {
  write("a.s")
  write("sub/a.s")
  file_details.make_symlink("../a_plan9.go", "src/sub/x.go")
  report = audited(all_sources: true)
  expect [report.status_of("a_plan9.go"), report.status_of("a.s"), report.status_of("sub/a.s")]
    == ["undecided", "dead", "live"]
}

test "a companion that can't be read is undecided, unless Go wouldn't read it" with audit {
  for name in ["a.s", "a.syso"] {
    write(name)
    file_details.chmod("src/{name}", 0)
  }

  report = audited(all_sources: true)
  expect report.explained("a.s") == "undecided: it can't be read: access is denied"
  expect report.status_of("a.syso") == "dead"
}

test "a companion is spared if it's embedded or unprintable, and embeds nothing itself" with audit {
  write_embedder("main.go", "a_aix.c")
  write_embedder("b.s", "a_plan9.go")
  write("a_aix.c")
  write("b\t_aix.h")
  report = audited(all_sources: true)
  expect report.explained("a_aix.c") == "undecided: main.go embeds it"
  expect report.explained("b\t_aix.h") == "undecided: its path can't be printed exactly"
  expect report.status_of("a_plan9.go") == "dead"
}
