// Finds the constraint lines that Go obeys at the top of a file.
import ./constraints { ConstraintError }
import ./go_syntax { GoSyntax }

// Skips the comments on a line. Returns whether there's code on it too.
fn has_code(line: [u8], edit in_block_comment: Bool) -> Bool {
  var rest = line
  loop {
    if in_block_comment {
      (_, some(after)) = rest.cut_bytes("*/") else return false
      in_block_comment = false
      rest = after.trim_start()
    }

    if rest.is_empty() or rest.starts_with("//") { return false }
    rest = rest.strip_prefix("/*") else return true
    in_block_comment = true
  }
}

// Returns the //go:build line, which may be anywhere above the package clause. If there's none,
// returns the +build lines, which only count above a blank line and above any /* comment.
pub fn constraint_lines(source: [u8]) -> List<Text> {
  var go_build = List<Text>(), plus_build = List<Text>(), awaiting_blank = List<Text>()
  var in_block_comment = false, has_seen_block_comment = false
  for untrimmed in (source.strip_prefix("\u{feff}") else source).split('\n') {
    line = untrimmed.trim()
    if in_block_comment or not (line.is_empty() or line.starts_with("//")) {
      if has_code(line, edit in_block_comment) { break }
      has_seen_block_comment = true
    } else if line.is_empty() {
      if not has_seen_block_comment { plus_build.append(replace(edit awaiting_blank, [])) }
    } else {
      comment = line.utf8_lossy()
      match GoSyntax.classify(comment) {
        :go_build => go_build.push(comment)
        :plus_build => awaiting_blank.push(comment)
        :comment => {}
      }
    }
  }

  if go_build.size > 1 {
    fail ConstraintError.malformed("there's more than one //go:build line")
  }

  if go_build.is_empty() { plus_build } else { go_build }
}

const spacing = ascii_set(" \t\r\n\u{c};")

// Returns as much of a file that isn't Go as Go looks at, which is what comes before its first
// code. If Go can't read those comments, it builds the file as if there were none.
pub fn leading_comments(source: [u8]) -> [u8] {
  text = source.strip_prefix("\u{feff}") else source
  var rest = text.trim_start_chars(spacing)
  while rest.starts_with("/") {
    if rest.starts_with("//") {
      rest = rest[rest.find_or_end('\n')..]
    } else {
      inside = rest.strip_prefix("/*") else return ""
      rest = inside.cut_bytes("*/").1 else return ""
    }

    rest = rest.trim_start_chars(spacing)
  }

  comments = text[..text.size - rest.size]
  if comments.has(0) or rest.first() == 0 { return "" }

  // The last line's ending doesn't begin a blank line, though the indent of the first code does.
  comments.strip_suffix("\n") else comments
}
