test "a //go:build line counts anywhere above the package clause" {
  above =
    each("", "\u{feff}", "// (c)\n\n", "/* a\n*/ /* b */\n", "\t", "// +build b\n\n", "// /*\n")
  expect constraint_lines(above + "//go:build a\r\npackage p\n") == ["//go:build a"]
}

test "other //go:build lines are only comments" {
  source = each(
    "package p\n//go:build a\n",
    "/*\n//go:build a\n*/\npackage p\n",
    "/*/\n//go:build a\n*/\npackage p\n",
    "/* */ //go:build a\npackage p\n",
    "/* */ package p\n//go:build a\n",
    "// go:build a\npackage p\n",
    "//go:builder a\npackage p\n",
  )

  expect constraint_lines(source).is_empty()
}

test "+build lines need a blank line below them, and no block comment above that" {
  expect constraint_lines("// +build a\n\n//+build b\n// x\n\n// +build c\npackage p\n")
    == ["// +build a", "//+build b"]
  expect constraint_lines(each("/* */\n// +build a\n", "// +build a\n/* */\n") + "\npackage p\n")
    .is_empty()
}

expect constraint_lines("//go:build a\n//go:build a\npackage p\n") fails :malformed(_)
