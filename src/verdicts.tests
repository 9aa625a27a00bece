import ./constraints
import ./platform_table

const table_text = """
  linux   | linux/amd64   |      | a b
  mac     | darwin/arm64  | !cgo | a
  windows | windows/amd64 | cgo  |
  """

// Judges a constraint, with the last `drop` platforms of the table dropped.
fn verdict_on(constraint: Str, drop: Size = 0, max_steps: Size = 100) -> Verdict {
  all = platform_table.parse(table_text)
  kept = all.size - drop
  judge(constraints.parse(["//go:build {constraint}"]), all[..kept], all[kept..], max_steps)
}

test "a live file comes with the first platform that builds it" {
  expect verdict_on("a && !linux") is :live(example)
    and (example.platform.name, example.switched_on) == ("mac", ["a"])
}

test "tags from different platforms can't be combined" {
  expect verdict_on(each("darwin && b", "linux && arm64", "windows && a", "plan9")) == :dead
}

test "one platform in doubt keeps a file from being dead" {
  expect verdict_on("cgo && unix") == :undecided([:unsettled("linux", ["cgo"])])
  expect verdict_on("b && !b", max_steps: 1) == :undecided([:out_of_steps("linux")])
}

test "one platform in doubt doesn't keep a file from being live" {
  expect verdict_on(each("cgo", "(b && !b) || windows"), max_steps: 1) is :live(example)
    and example.platform.name == "windows"
}

test "a drop strands the files that only the dropped platforms build" {
  expect verdict_on("!unix", drop: 1) is :stranded(some(example))
    and example.platform.name == "windows"
  expect verdict_on("!linux", drop: 1) is :live(_)
  expect verdict_on("!linux", drop: 2) is :stranded(some(_))
  expect verdict_on("plan9", drop: each(1, 3)) == :dead
}

test "a drop can put a file in doubt, or end the doubt" {
  expect verdict_on("cgo", drop: 1) is :undecided(_)
  expect verdict_on("windows && race", drop: 1) == :stranded(none)
}
