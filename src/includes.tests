fn names_in(source: [u8], is_go: Bool = false) -> List<Text> {
  included_names(source, is_go).keys()
}

test "spaces and tabs may come before each part of an include" {
  gap = each("", " ", "\t \t")
  (word, name) = (each("include", "import"), each(`"a b.h"`, "<sys/a b.h>", `"../x\y/a b.h"`))
  line = "{gap}#{gap}{word}{gap}{name}{each("", " // <c.h>", "*/")}"
  expect names_in(line, is_go: each(false, true)) == ["a b.h"]

  commented = gap + each("//", "/*") + line
  expect names_in(commented, is_go: true) == ["a b.h"]
  expect names_in(commented).is_empty()
}

test "other lines aren't includes" {
  line = each(
    "#include",
    "#include NAME",
    "#include \"a.h",
    "#include <a.h\"",
    "#include\n<a.h>",
    "#includes <a.h>",
    "#include_next <a.h>",
    "#INCLUDE <a.h>",
    "include <a.h>",
    "x #include <a.h>",
    " * #include <a.h>",
    "/// #include <a.h>",
  )
  expect names_in(line, is_go: each(false, true)).is_empty()
}

test "an include counts wherever its line is" {
  above = each("", "\u{feff}", "#if 0\n", "/*\n", "int a;\r\n", "int a;\r", "\u{0}\n")
  expect names_in(above + "#include <a.h>\r\n#import <b.h>\n#include <a.h>") == ["a.h", "b.h"]
}

expect names_in(`#include "sub\a.h"`) == [`sub\a.h`, "a.h"]
expect names_in(concat(["#include <", [0xff], ">"])) == [system.decode_file_name([0xff])]
