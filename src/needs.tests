import ./go_syntax { GoSyntax }

fn needed_by(name: Str, source: Str = "package p") -> Text {
  Needs.of(name, source).condition().written()
}

test "a filename's ending adds a condition" {
  expect needed_by(each("a_linux.go", "a_linux_test.go", "a_linux.pb.go", "a_arm_linux.go"))
    == "linux"
  expect needed_by(each("a_arm.go", "linux_arm.go", "a_unix_arm.go")) == "arm"
  expect needed_by(each("a_linux_arm.go", "a_b_linux_arm_test.go")) == "linux && arm"
  expect needed_by(each("_a.go", ".a.go")) == "false"
}

test "other names add nothing" {
  expect needed_by(each("linux.go", "linux_test.go", "a_unix.go", "a_Linux.go", "a.b_linux.go"))
    == "true"
  expect needed_by(each("a_linux_b.go", "a_linux_.go", "a_linux_test_test.go")) == "true"
}

test "the name, the header and cgo all have to be satisfied" {
  expect needed_by("a_linux.go", "//go:build a || b\npackage p\nimport (\n\"os\"\n`C`\n)")
    == "linux && (a || b) && cgo"
  expect needed_by("a.go", "package p\n// import \"C\"\nimport \"a/C\"") == "true"
}

test "only the top of a file has to be valid Go" {
  expect needed_by("a.go", "package p\nfunc ???") == "true"
  expect needed_by("a.go", each("", "/* a", "hello", "package p\nimport (")) fails :not_go(_)
  expect Needs.of("a.go", concat([[0xff], "\npackage p"])) fails :not_go(_)
}

test "a parser that doesn't answer gives no condition" {
  GoSyntax.parse_preamble.answer_next(each(:timed_out, :canceled, :malformed))
  expect needed_by("a.go") fails :no_answer
}

test "a companion has its name, its leading comments and its language to satisfy" {
  expect needed_by("a_arm.s", "//go:build a\n#include \"b.h\"\n//go:build b\n") == "arm && a"
  expect needed_by("a_linux.c", "/* (c) */\n//go:build a\nint a;") == "linux && a && cgo"
  expect needed_by("a_linux.syso", "//go:build a &&\n") == "linux"
  expect needed_by("a_plan9.h", "//go:build a &&\n") fails :malformed(_)
}
