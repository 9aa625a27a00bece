// The user's question, and which files and folders it gives a line in the report.
import ./findings { base_name }
import ./left_out { LeftOut }
import ./needs
import ./packages { Package }
import ./scope { Scope }
import ./sources { is_companion }

pub data Question { scope: Scope, all_sources: Bool = false, left_out: LeftOut = LeftOut.of([]) }

// Whether the name is that of a source file, of a kind that's judged.
pub fn Question.covers(self, name: Str) -> Bool {
  name.ends_with(".go") or (@all_sources and is_companion(name))
}

// Go's ./... passes over these. What's in them is often data, so its constraints prove nothing.
fn is_skipped_folder(name: Str) -> Bool {
  base_name(name) == "testdata" or needs.is_hidden(base_name(name))
}

pub fn is_in_skipped_folder(name: Str) -> Bool {
  (parent, some(_)) = name.cut_last('/') else return false
  parent.split('/').any(folder => is_skipped_folder(folder))
}

// Returns the explanation on a folder's skipped line, if it gets one.
pub fn why_skipped(folder: Str, left_out: LeftOut) -> Str? {
  if is_in_skipped_folder(folder) or left_out.hides(folder) { return none }
  if is_skipped_folder(folder) { return "Go's ./... passes over this folder" }
  if left_out.has(folder) { "left out by --leave-out" } else { none }
}

// Whether a file or a link belongs to a package that Go's ./... finds, as a Go file or as a
// companion. Those are the ones that get lines, unless they're left out.
pub fn is_in_package(name: Str, package: read Package?) -> Bool {
  package is not none or (name.ends_with(".go") and not is_in_skipped_folder(name))
}

pub fn Question.gives_line(self, name: Str, package: read Package?) -> Bool {
  is_in_package(name, package) and not @left_out.hides(name)
}
