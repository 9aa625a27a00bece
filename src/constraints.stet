// Turns a file's constraint lines into one condition, within caps on its size and depth.
import ./condition { Condition }
import ./go_syntax { GoSyntax }
import ./go_targets

// Real constraints have a few dozen nodes. Each tag and each operator is one, and a chain such as
// a || b || c is one level deeper for each operator.
const max_nodes = 2000
const max_depth = 200

pub type ConstraintError =
  | malformed(reason: Text)
  | not_go(reason: Text)
  | too_large
  | too_deep
  | no_answer

pub fn ConstraintError.message(self) -> Text {
  match self {
    :malformed(reason) => "its constraint is malformed: {reason}"
    :not_go(reason) => "it doesn't begin as valid Go: {reason}"
    :too_large => "its constraint has more than {max_nodes} tags and operators"
    :too_deep => "its constraint is more than {max_depth} levels deep"
    :no_answer => "Go's parser gave no answer"
  }
}

spec fn nodes(tree: Condition) -> Int {
  match tree {
    :constant(_) | :tag(_) => 1
    :negated(inner) => 1 + nodes(inner)
    :both(left, right) | :either(left, right) => 1 + nodes(left) + nodes(right)
  }
}

spec fn depth(tree: Condition) -> Int {
  claim result >= 1

  match tree {
    :constant(_) | :tag(_) => 1
    :negated(inner) => 1 + depth(inner)
    :both(left, right) | :either(left, right) => 1 + max(depth(left), depth(right))
  }
}

// Returns none if the tree has more than `levels` levels, and never descends below those.
fn count_nodes(tree: Condition, levels: Size) -> Int? {
  claim (result is none) == (depth(tree) > levels)
  claim if result is some(count) { count == nodes(tree) }

  if levels == 0 { return none }
  match tree {
    :constant(_) | :tag(_) => 1
    :negated(inner) => 1 + try count_nodes(inner, levels - 1)
    :both(left, right) | :either(left, right) =>
      1 + (try count_nodes(left, levels - 1)) + (try count_nodes(right, levels - 1))
  }
}

fn check_caps(tree: Condition) {
  claim succeeds == (nodes(tree) <= 2000 and depth(tree) <= 200)

  count = count_nodes(tree, max_depth) else fail ConstraintError.too_deep
  if count > max_nodes { fail ConstraintError.too_large }
}

// Otherwise the search could set a tag one way under its old name, and another under its new one.
fn with_current_names(tree: Condition) -> Condition {
  claim not result.mentions("boringcrypto")
  claim every build: Set<Text> {
    if build.has("boringcrypto") == build.has("goexperiment.boringcrypto") {
      result.holds(build) == tree.holds(build)
    }
  }

  match tree {
    :constant(value) => :constant(value)
    :tag(name) => :tag(go_targets.current_name(name))
    :negated(inner) => :negated(with_current_names(inner))
    :both(left, right) => :both(with_current_names(left), with_current_names(right))
    :either(left, right) => :either(with_current_names(left), with_current_names(right))
  }
}

fn parse_line(line: Str) -> Condition {
  // There's no condition unless Go's parser gave a tree for this line.
  claim if succeeds {
    any GoSyntax.parse_constraint(asked, _) returned answer {
      asked == line and answer is :ok(some(tree)) and result == with_current_names(tree)
    }
  }

  match GoSyntax.parse_constraint(line, max_depth) {
    :ok(tree) => with_current_names(tree else fail ConstraintError.too_deep)
    :failed(error) => fail ConstraintError.malformed(error.message)
    :timed_out | :canceled | :malformed => fail ConstraintError.no_answer
  }
}

// A file has to satisfy all of its lines, so the caps are on all of them together.
pub fn parse(lines: [Text]) -> Condition {
  claim if succeeds { nodes(result) <= 2000 and depth(result) <= 200 }

  // No line is passed over, even if it's malformed, and nothing else is required.
  claim if succeeds {
    every line in lines { parse_line(line) returned _ }
  }

  claim before parse_line(line) { lines.has(line) }
  claim if succeeds {
    every build: Set<Text> {
      result.holds(build) == every parse_line(_) returned tree { tree.holds(build) }
    }
  }

  var whole = Condition.constant(true)
  for line in lines {
    whole = condition.both(whole, parse_line(line))
    check_caps(whole)
  }

  whole
}
