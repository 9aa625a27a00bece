import ./constraints
import ./formulas { Formula }
import ./sample_tables { scope_of, three_platforms }

fn parsed(constraint: Str) -> Condition { constraints.parse(["//go:build {constraint}"]) }

// Judges a companion beside Go files with these constraints, of which "?" is one that isn't known.
// The last `drop` platforms of the table are dropped.
fn verdict_on(own: Str, beside: [Str], drop: Size = 0, max_steps: Size = 100) -> Verdict {
  scope = scope_of(three_platforms, drop, max_steps)
  go_files = beside.map(constraint => GoFile {
    name: "x.go",
    condition: if constraint == "?" { none } else { parsed(constraint) },
  })

  Package.of(go_files, scope).judge(parsed(own), scope)
}

fn example_for(own: Str, beside: [Str], max_steps: Size = 100) -> Text {
  :live(example) = verdict_on(own, beside, max_steps: max_steps) else return "none"
  ([example.platform.name] + example.switched_on.sorted()).join(" ")
}

test "an example satisfies both files, on the first platform that can" {
  expect example_for("a", ["b"]) == "linux a b"
  expect example_for("gc", ["windows", "darwin && a"]) == "mac a"
  expect example_for("!a", ["a", "b"]) == "linux b"
}

test "an example has no custom tags if any Go file lets it" {
  expect example_for(each("gc", "a || !b"), ["a && b", "a", "cgo", "!b"]) == "linux"
}

test "a companion is dead if no one build has it and a Go file" {
  expect verdict_on("a", ["!a", "plan9", "windows"]) == :dead
  expect verdict_on("gc", ["windows"], drop: 1) is :stranded(some(example))
    and example.platform.name == "windows"
}

test "a Go file that isn't known leaves doubt, and gives no example" {
  expect verdict_on("linux", ["?", "plan9"]) == :undecided([:unknown_go_file("linux", "x.go")])
  expect verdict_on("windows", ["?"], drop: 1) == :stranded(none)
  expect verdict_on(each("plan9", "a && !a"), ["?"]) == :dead
  expect example_for("gc", ["?", "windows"]) == "windows"
}

test "either file can hang on an unstated tag, or run out of steps" {
  expect verdict_on("linux", ["cgo", "race"]) == :undecided([:unsettled("linux", ["cgo"])])
  expect verdict_on("linux && cgo", ["gc"]) == :undecided([:unsettled("linux", ["cgo"])])
  expect verdict_on("b", ["a"], max_steps: 1) == :undecided([:out_of_steps("linux")])
  expect example_for("b", ["!a", "gc"], max_steps: 1) == "linux b"
}

test "the caps aren't on a whole folder" {
  crowd = List.filled_by(3000, n => "a && !t{n}")
  expect verdict_on("!a", crowd.map(constraint => constraint[..]), max_steps: 2) == :dead
}

type Name = a | b | linux | unix | cgo

test "the platform and its tags agree with a truth table" (
  own: Formula<Name>,
  beside: [Formula<Name>; 3],
) {
  scope = scope_of("win | windows/amd64 | | a cgo\nlinux | linux/amd64 | cgo | a b")

  // Each platform's builds, with the one that has no custom tags first.
  builds: List<(Str, List<Name>, List<Name>)> = [
    ("win", [], []),
    ("win", [], [:a]),
    ("win", [], [:cgo]),
    ("win", [], [:a, :cgo]),
    ("linux", [:linux, :unix, :cgo], []),
    ("linux", [:linux, :unix, :cgo], [:a]),
    ("linux", [:linux, :unix, :cgo], [:b]),
    ("linux", [:linux, :unix, :cgo], [:a, :b]),
  ]
  working = builds
    .filter(((_, fixed, custom)) => {
      own.is_true(fixed + custom) and beside.any(file => file.is_true(fixed + custom))
    })
    .map(((platform, _, custom)) => (platform, custom.map(tag => tag.name).join(",")))

  go_files = beside.map(file => GoFile { name: "x.go", condition: file.condition() })
  match Package.of(go_files, scope).judge(own.condition(), scope) {
    :live(example) => {
      tags = example.switched_on.sorted().join(",")
      expect working.has((example.platform.name, tags))
      expect example.platform.name == working[0].0 and tags.is_empty() == working[0].1.is_empty()
    }
    :dead => expect working.is_empty()
    :stranded(_) | :undecided(_) => panic("the table settles every tag")
  }
}
