// Withdraws the advice to delete a file, if a build may include it.
import system

const blank = ascii_set(" \t")

// Returns what's between the quotes or the angle brackets, if the line is an include.
fn included_path(line: [u8], is_go: Bool) -> [u8]? {
  var rest = line.trim_start_chars(blank)
  if is_go and (rest.starts_with("//") or rest.starts_with("/*")) {
    rest = rest[2..].trim_start_chars(blank)
  }

  directive = (try rest.strip_prefix("#")).trim_start_chars(blank)
  operand = try (directive.strip_prefix("include") else directive.strip_prefix("import"))
  rest = operand.trim_start_chars(blank)
  closing: u8 = match try rest.first() {
    '"' => '"'
    '<' => '>'
    else => return none
  }

  (path, some(_)) = rest[1..].cut(closing) else return none
  path
}

// Returns the last part of each include. A backslash only separates folders on Windows, so a part
// that has one is taken both ways.
fn included_names(source: [u8], is_go: Bool) -> Set<Text> {
  var names = Set<Text>()
  for up_to_line_feed in (source.strip_prefix("\u{feff}") else source).split('\n') {
    for line in up_to_line_feed.split('\r') {
      path = included_path(line, is_go) else continue
      last = path.cut_last('/').1 else path
      names.add(system.decode_file_name(last))
      if last.cut_last('\\').1 is some(on_windows) {
        names.add(system.decode_file_name(on_windows))
      }
    }
  }

  names
}
