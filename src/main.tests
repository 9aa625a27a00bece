// These tests run the real main, and the real Go parser, on a simulated machine.
import server/scenarios { CommandResult, main_host, run_command, write_file }

const table_text = """
  *       |               | go1.26 !cgo |
  linux   | linux/amd64   |             | fast
  windows | windows/amd64 |             |
  """

fn with_tool(scene: fn()) {
  files = [
    ("table", table_text),
    ("src/a.go", "package p"),
    ("src/a_plan9.go", "package p"),
    ("src/notes.txt", "hello"),
    ("src/sub_plan9.d/fast.go", "//go:build fast\n\npackage p"),
    ("src/testdata/b_plan9.go", "package p"),
  ]

  scenarios.run(main, autostart: false, files: files.map(x => (x.0, x.1.bytes)), scene)
}

fn line_about(path: Str, arguments: Str = "src table") -> Text {
  run_command(arguments).stdout.lines().first_where(line => line.contains("\t{path}\t")) else "none"
}

test "each Go file gets a line" with scenarios {
  with_tool(() => {
    stdout = "live\tsrc/a.go\tlinux (linux/amd64) with no custom tags\n"
      + "dead\tsrc/a_plan9.go\tits name needs plan9; on every platform, plan9 is off\n"
      + "live\tsrc/sub_plan9.d/fast.go\tlinux (linux/amd64) with fast\n"
      + "skipped\tsrc/testdata\tGo's ./... passes over this folder\n"
    expected = CommandResult { stdout, stderr: "2 live, 1 dead, 0 undecided\n" }
    expect run_command("src table") == expected
    expect run_command("src/ table") == expected
  })
}

test "a drop shows what would be stranded" with scenarios {
  with_tool(() => {
    expect line_about("src/a.go", "src table --drop linux")
      == "live\tsrc/a.go\twindows (windows/amd64) with no custom tags"
    expect line_about("src/sub_plan9.d/fast.go", "src table --drop linux")
      == "stranded\tsrc/sub_plan9.d/fast.go\tbuilt today on linux (linux/amd64) with fast; "
        + "its constraint needs fast; on windows, fast is off"
    expect run_command("src table --drop linux --drop windows").stderr
      == "0 live, 1 dead, 2 stranded, 0 undecided\n"
  })
}

test "a malformed constraint is undecided, even if the name rules the file out" with scenarios {
  with_tool(() => {
    write_file("src/a_plan9.go", "//go:build (a\npackage p")
    expect line_about("src/a_plan9.go")
      == "undecided\tsrc/a_plan9.go\tits constraint is malformed: missing close paren"
    expect run_command("src table").exit_code == 1
  })
}

test "a search that runs too long is undecided" with scenarios {
  with_tool(() => {
    expect line_about("src/sub_plan9.d/fast.go", "src table --max-steps 0")
      == "undecided\tsrc/sub_plan9.d/fast.go\ton linux, the search ran out of steps"
  })
}

test "a source folder that can't be listed gives no advice" with scenarios {
  with_tool(() => {
    main_host().edit_disk(disk => disk.denied = ["src/a_plan9.go"])
    expect run_command("src table") == refusal("src: access is denied")
  })
}

test "a file's name can't forge a line" with scenarios {
  with_tool(() => {
    write_file("src/x\ndead\ta.go", "package p")
    expect run_command("src table").stdout.lines().count(line => line.starts_with("dead")) == 1
  })
}

fn refusal(message: Str) -> CommandResult {
  CommandResult { exit_code: 2, stderr: "unbuilt: {message}\n" }
}

test "bad input gives no advice" with scenarios {
  with_tool(() => {
    write_file("empty", "")
    expect run_command("src empty") == refusal("empty: it lists no platforms")
    expect run_command("src nothing") == refusal("nothing: no such file or folder")
    expect run_command("nothing table") == refusal("nothing: no such file or folder")
    expect run_command("src table --drop mac") == refusal("there's no platform named mac to drop")
    expect run_command("src table --max-steps=-1").exit_code == 2
  })
}
