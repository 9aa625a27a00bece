// Links, embeds and includes each have their own tests. These are of the passes together, and of
// paths that can't be printed.
import server/scenarios
import ./main { embedding, only_cgo_on, run_on, server_cgo_unstated, tagged }

test "a dead line never spells a live file's name" with scenarios {
  run = run_on(server_cgo_unstated, [
    ("a\tb.go", tagged("plan9")),
    ("a\u{fffd}b.go", "package p\n"),
    ("c\u{fffd}_plan9.go", "package p\n"),
  ])
  expect run.exit_code == 1
  expect run.stdout.lines() == [
    "undecided\tsrc/a\u{fffd}b.go\tits path can't be printed exactly",
    "live\tsrc/a\u{fffd}b.go\tserver (linux/amd64) with no custom tags",
    "dead\tsrc/c\u{fffd}_plan9.go\tits name needs plan9; on server, plan9 is off",
  ]
}

test "an embed or a path that can't be printed is given as the reason before an include"
    with scenarios {
  sources = [
    ("a.s", "#include \"both_aix.h\"\n#include \"one_plan9.h\"\n#include \"t\tb_plan9.h\"\n"),
    ("both_aix.h", "// Sizes.\n"),
    ("main.go", "package p\n\nimport \"embed\"\n\n//go:embed both_aix.h\nvar files embed.FS\n"),
    ("one_plan9.h", "// Sizes.\n"),
    ("t\tb_plan9.h", "// Sizes.\n"),
  ]
  run = run_on(only_cgo_on, sources, "--all-sources")
  expect run.exit_code == 1
  expect run.stdout.lines() == [
    "live\tsrc/a.s\tonly (linux/amd64) with no custom tags",
    "undecided\tsrc/both_aix.h\tmain.go embeds it",
    "live\tsrc/main.go\tonly (linux/amd64) with no custom tags",
    "undecided\tsrc/one_plan9.h\ta.s includes it",
    "undecided\tsrc/t\u{fffd}b_plan9.h\tits path can't be printed exactly",
  ]
}

test "files with cautions can spare each other, but none spares itself" with scenarios {
  run = run_on(
    only_cgo_on,
    sources: [
      ("a.go", "package p\n"),
      ("back_plan9.h", "#include \"probe.s\"\n"),
      ("gen1.go", "//go:build ignore\n\n" + embedding("//go:embed gen*.go")),
      ("gen2.go", "//go:build generate\n\n" + embedding("//go:embed gen*.go")),
      ("probe.s", "//go:build tools\n\n#include \"back_plan9.h\"\n"),
      ("self.s", "//go:build ignore\n\n#include \"self.s\"\n"),
    ],
    options: "--all-sources",
  )
  expect run.exit_code == 1
  expect run.stdout.lines() == [
    "live\tsrc/a.go\tonly (linux/amd64) with no custom tags",
    "undecided\tsrc/back_plan9.h\tprobe.s includes it",
    "undecided\tsrc/gen1.go\tgen2.go embeds it",
    "undecided\tsrc/gen2.go\tgen1.go embeds it",
    "undecided\tsrc/probe.s\tback_plan9.h includes it",
    "dead\tsrc/self.s\tits constraint needs ignore; on only, ignore is off; "
      + "CAUTION: files tagged ignore are often run by name, as by go generate",
  ]
}
