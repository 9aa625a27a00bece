// What a file needs in order to be compiled, from its name and its contents.
import ./condition { Condition }
import ./constraints { ConstraintError }
import ./go_syntax { GoSyntax, Preamble }
import ./go_targets
import ./header
import ./sources { Companion }

pub data Needs {
  from_name: Condition,
  from_header: Condition,
  from_code: Condition = :constant(true),
  from_language: Condition = :constant(true),
}

// `name` has no folders in it.
pub fn Needs.of(name: Str, source: [u8]) -> Needs {
  // A file whose constraint is refused has no needs, whatever its name says.
  claim if succeeds {
    any header.constraint_lines(read) returned lines {
      (if sources.companion(name) is some(kind) {
        read == companion_header(kind, source)
      } else {
        read == source
      })
        and any constraints.parse(given) returned whole {
          given == lines and whole == result.from_header
        }
    }
  }

  if sources.companion(name) is some(kind) {
    return Needs {
      from_name: name_condition(name),
      from_header: constraints.parse(header.constraint_lines(companion_header(kind, source))),
      from_language: if kind == :cgo { :tag("cgo") } else { :constant(true) },
    }
  }

  // This comes first, since the header is only well defined if it's valid Go.
  preamble = match GoSyntax.parse_preamble(source) {
    :ok(parsed) => parsed
    :failed(error) => fail ConstraintError.not_go(error.message)
    :timed_out | :canceled | :malformed => fail ConstraintError.no_answer
  }

  if preamble.imports_c and name.ends_with("_test.go") {
    fail ConstraintError.not_go("a test can't use cgo")
  }

  Needs {
    from_name: name_condition(name),
    from_header: constraints.parse(header.constraint_lines(source)),
    from_code: code_condition(preamble),
  }
}

fn companion_header(kind: Companion, source: [u8]) -> [u8] {
  if kind == :object { "" } else { header.leading_comments(source) }
}

pub fn Needs.condition(self) -> Condition {
  claim every build: Set<Text> {
    result.holds(build)
      == (@from_name.holds(build)
        and @from_header.holds(build)
        and @from_code.holds(build)
        and @from_language.holds(build))
  }

  condition.both(
    condition.both(@from_name, @from_header),
    condition.both(@from_code, @from_language),
  )
}

fn code_condition(preamble: Preamble) -> Condition {
  // Go never compiles a package of this name.
  if preamble.package_name == "documentation" { return :constant(false) }
  if preamble.imports_c { :tag("cgo") } else { :constant(true) }
}

pub fn is_hidden(name: Str) -> Bool { name.starts_with("_") or name.starts_with(".") }

// Go looks for _GOOS, _GOARCH or _GOOS_GOARCH before the first dot, and before any _test.
fn name_condition(name: Str) -> Condition {
  if is_hidden(name) { return :constant(false) }

  (stem, _) = name.cut('.')
  (front, some(last)) = stem.trim_suffix("_test").cut_last('_') else return :constant(true)
  if go_targets.is_architecture(last)
      and front.cut_last('_').1 is some(system)
      and go_targets.is_system(system) {
    return :both(:tag(system), :tag(last))
  }

  if go_targets.is_system(last) or go_targets.is_architecture(last) {
    :tag(last)
  } else {
    :constant(true)
  }
}
