// Withdraws the advice to delete a file, if a build may include it.
import io
import system
import ./findings { FileId, Finding, base_name, only_spares }
import ./first_two { FirstTwo }
import ./go_syntax { GoSyntax }
import ./sources

const blank = ascii_set(" \t")

// Returns what's between the quotes or the angle brackets, if the line is an include.
fn included_path(line: [u8], is_go: Bool) -> [u8]? {
  var rest = line.trim_start_chars(blank)
  if is_go and (rest.starts_with("//") or rest.starts_with("/*")) {
    rest = rest[2..].trim_start_chars(blank)
  }

  directive = (try rest.strip_prefix("#")).trim_start_chars(blank)
  operand = try (directive.strip_prefix("include") else directive.strip_prefix("import"))
  rest = operand.trim_start_chars(blank)
  closing: u8 = match try rest.first() {
    '"' => '"'
    '<' => '>'
    else => return none
  }

  (path, some(_)) = rest[1..].cut(closing) else return none
  path
}

// Returns the last part of each include. A backslash only separates folders on Windows, so a part
// that has one is taken both ways.
fn included_names(source: [u8], is_go: Bool) -> Set<Text> {
  var names = Set<Text>()
  for up_to_line_feed in (source.strip_prefix("\u{feff}") else source).split('\n') {
    for line in up_to_line_feed.split('\r') {
      path = included_path(line, is_go) else continue
      last = path.cut_last('/').1 else path
      names.add(system.decode_file_name(last))
      if last.cut_last('\\').1 is some(on_windows) {
        names.add(system.decode_file_name(on_windows))
      }
    }
  }

  names
}

fn may_import_c(source: [u8]) -> Bool {
  if GoSyntax.parse_preamble(source) is :ok(preamble) { return preamble.imports_c }
  source.contains(`"C"`)
}

// Returns the names that a file includes, or none if it isn't searched until an include reaches it.
fn search(file: Finding, path: Path, is_reached: Bool) -> Set<Text>? {
  is_go = file.name.ends_with(".go")
  if is_reached or sources.companion(file.name) is some(:plain | :cgo) {
    if sources.contents(path) is some(source) { return included_names(source, is_go) }

    // A link that can't be followed may come back into the folder, under the name that it ends in.
    var names = Set<Text>()
    if file.lost_target is some(name) { names.add(name) }
    return names
  }

  if not is_go { return none }
  names_if_cgo(try sources.contents(path))
}

fn names_if_cgo(source: [u8]) -> Set<Text>? {
  // Most files include nothing, and needn't be sent to Go again.
  names = included_names(source, is_go: true)
  if names.is_empty() or may_import_c(source) { names } else { none }
}

// The files with one name. Those that are stranded are only spared by an includer that isn't.
data Reach { name: Text, is_stranded: Bool }

pub type Includes { includers: Map<Reach, FirstTwo> = Map() }

// Returns a finding for each entry, since a file that wasn't examined may still be an includer.
fn by_entry(findings: [Finding], entries: [io.WalkEntry]) -> List<Finding> {
  examined = Map.of(findings, finding => (finding.name, finding))
  entries.map(entry => examined.get(entry.name)
    else Finding { name: entry.name, status: :undecided, explanation: "", has_line: false })
}

// Follows the includes among the entries of the source folder, from every file that isn't dead or
// has a caution. It foresees what links.spare_linked will spare, since those files count too.
pub fn Includes.of(findings: [Finding], entries: [io.WalkEntry]) -> Includes {
  files = by_entry(findings, entries)
  var named = Map<Text, List<Int>>(), same_file = Map<FileId, List<Int>>()
  for at, file in files {
    named.get_or_insert(base_name(file.name), []).push(at)
    if file.file is some(id) { same_file.get_or_insert(id, []).push(at) }
  }

  // A file is looked at again whenever it gains an includer or a link, which is six times at most.
  var includes = Includes {}, links = Map<FileId, FirstTwo>(), searched = Set<(Int, Bool)>()
  var pending = List.filled_by(files.size, at => at)
  while pending.pop() is some(at) {
    file = files[at]
    var status = if includes.includer_of(file) is none { file.status } else { :undecided }
    if not file.has_line { status = :undecided }
    if file.file is some(id) {
      if file.is_link and status != :dead and links.get_or_insert(id, FirstTwo()).add(file.name) {
        pending.extend(same_file[id])
      }

      if links.get(id)?.other_than(file.name) is not none { status = :undecided }
    }

    // This comes after the links, since a caution doesn't make a link spare its file.
    status = Finding { ..file, status }.counts_as()
    if status == :dead or searched.has((at, status == :stranded)) { continue }

    is_reached = includes.first_includer(file.name, is_stranded: false) is not none
    names = search(file, entries[at].path, is_reached) else continue
    searched.add((at, status == :stranded))
    for name in names {
      reached = named.get(name) else continue
      for is_stranded in [false, true] {
        if is_stranded and status == :stranded { continue }
        if includes.includers.get_or_insert(Reach { name, is_stranded }, FirstTwo())
            .add(file.name) {
          pending.extend(reached)
        }
      }
    }
  }

  includes
}

fn Includes.first_includer(self, path: Str, is_stranded: Bool) -> Text? {
  (try @includers.get(Reach { name: base_name(path), is_stranded })).other_than(path)
}

// Returns the first other file whose include would spare this one.
fn Includes.includer_of(self, finding: Finding) -> Text? {
  @first_includer(finding.name, is_stranded: finding.status == :stranded)
}

// Whether the finding is advice to delete a file that's included.
pub spec fn Includes.forbids(self, finding: Finding) -> Bool {
  finding.is_deletable() and @includer_of(finding) is not none
}

pub fn Includes.spare(self, edit findings: List<Finding>) {
  claim only_spares(old findings, findings)
  claim every finding in findings { not @forbids(finding) }

  for edit finding in findings {
    if finding.is_deletable() and @includer_of(finding) is some(includer) {
      finding.spare("{includer} includes it")
    }
  }
}
