// Go's own parsers, which run in a sandbox. The other half is go_syntax.go.
import glue
import ./condition { Condition }

pub type LineKind = go_build | plus_build | comment

pub data Preamble { package_name: Text, imports_c: Bool }

pub port GoSyntax {
  // Says whether a // comment is a constraint, and in which syntax.
  classify(line: Str) readonly -> LineKind

  // Returns the expression tree of a constraint. A value of over 256 levels can't leave the
  // sandbox, so the result is none if the tree has more than `max_depth`.
  parse_constraint(line: Str, max_depth: Int) readonly within 30s
    -> ok(Condition?) | failed(glue.LibraryError)

  // Fails unless the file is valid Go up to the end of its imports.
  parse_preamble(source: [u8]) readonly within 30s -> ok(Preamble) | failed(glue.LibraryError)

  // Returns the patterns on a file's //go:embed lines, without their quotes. There are none if the
  // file is known not to import "embed".
  embed_patterns(source: [u8]) readonly -> List<Text>

  // Returns the names that match a pattern which has no slash. A malformed one matches none.
  matching_names(pattern: Str, names: [Text]) readonly -> List<Text>
}
