// These call the real Go parser.
import ./condition { Condition }
import ./go_syntax { GoSyntax }

test "both syntaxes are parsed" {
  expect parse([]) == :constant(true)
  expect parse(["//go:build a || b && !(c || d)"]).written() == "a || (b && !(c || d))"
  expect parse(["// +build a,!b c", "//+build d"]).written() == "((a && !b) || c) && d"
  expect parse(["// +build ignore x,!ignore"]).written() == "ignore || (x && !ignore)"
}

test "a malformed //go:build line is refused" {
  expect parse(["//go:build (a"]) fails :malformed("missing close paren")
  expect parse(["//go:build " + each("", "a b", "a & b", "a,b", "!!a", "a // b")]) fails :malformed(
    _
  )
}

test "a malformed +build line is refused, though Go reads it as ignore" {
  expect parse([
    "// +build " + each("", "a,", "!!a", "!", "a && b", "a-b", "ignore a-b", "!!ignore"),
  ]) fails :malformed(_)
}

fn chain(terms: Size, term: Str) -> Text { List.filled_by(terms, _ => "{term}").join(" || ") }

test "depth is capped" {
  expect parse(["//go:build " + chain(200, "a")]).tags() == ["a"]
  expect parse(["//go:build " + chain(each(201, 1000), "a")]) fails :too_deep
  expect parse(List.filled_by(201, _ => "// +build a")) fails :too_deep
}

test "size is capped" {
  lines = List.filled_by(10, _ => "//go:build " + chain(100, "a"))  // 1,999 nodes in all
  with_one_not = lines[1..] + ["//go:build !" + chain(100, "a")]
  expect parse(with_one_not).tags() == ["a"]
  expect parse(lines + ["//go:build a"]) fails :too_large
}

test "a parser that doesn't answer gives no condition" {
  GoSyntax.parse_constraint.answer_next(each(:timed_out, :canceled, :malformed))
  expect parse(["//go:build a"]) fails :no_answer
}

test "the parser isn't trusted to keep to the depth" {
  var tree = Condition.tag("a")
  for _ in 0..200 { tree = :negated(tree) }
  GoSyntax.parse_constraint.answer_next(:ok(tree))
  expect parse(["//go:build a"]) fails :too_deep
}
