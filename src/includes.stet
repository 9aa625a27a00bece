// Withdraws the advice to delete a file, if a build may include it.
import io
import system
import ./findings { FileId, Finding, Status, base_name, only_spares }
import ./first_two { FirstTwo }
import ./go_syntax { GoSyntax }
import ./links { Links }
import ./sources

const blank = ascii_set(" \t")

// Returns what's between the quotes or the angle brackets, if the line is an include.
fn included_path(line: [u8], is_go: Bool) -> [u8]? {
  var rest = line.trim_start_chars(blank)
  if is_go and (rest.starts_with("//") or rest.starts_with("/*")) {
    rest = rest[2..].trim_start_chars(blank)
  }

  directive = (try rest.strip_prefix("#")).trim_start_chars(blank)
  operand = try (directive.strip_prefix("include") else directive.strip_prefix("import"))
  rest = operand.trim_start_chars(blank)
  closing: u8 = match try rest.first() {
    '"' => '"'
    '<' => '>'
    else => return none
  }

  (path, some(_)) = rest[1..].cut(closing) else return none
  path
}

// Returns the last part of each include. A backslash only separates folders on Windows, so a part
// that has one is taken both ways.
fn included_names(source: [u8], is_go: Bool) -> Set<Text> {
  var names = Set<Text>()
  for up_to_line_feed in (source.strip_prefix("\u{feff}") else source).split('\n') {
    for line in up_to_line_feed.split('\r') {
      path = included_path(line, is_go) else continue
      last = path.cut_last('/').1 else path
      names.add(system.decode_file_name(last))
      if last.cut_last('\\').1 is some(on_windows) {
        names.add(system.decode_file_name(on_windows))
      }
    }
  }

  names
}

fn may_import_c(source: [u8]) -> Bool {
  if GoSyntax.parse_preamble(source) is :ok(preamble) { return preamble.imports_c }
  source.contains(`"C"`)
}

// Returns the names that a file includes, or none if it isn't searched until an include reaches it.
fn search(file: io.WalkEntry, lost_target: Text?, is_reached: Bool) -> Set<Text>? {
  is_go = file.name.ends_with(".go")
  if is_reached or sources.companion(file.name) is some(:plain | :cgo) {
    if sources.contents(file.path) is some(source) { return included_names(source, is_go) }

    // A link that can't be followed may come back into the folder, under the name that it ends in.
    var names = Set<Text>()
    if lost_target is some(name) { names.add(name) }
    return names
  }

  if not is_go { return none }
  names_if_cgo(try sources.contents(file.path))
}

fn names_if_cgo(source: [u8]) -> Set<Text>? {
  // Most files include nothing, and needn't be sent to Go again.
  names = included_names(source, is_go: true)
  if names.is_empty() or may_import_c(source) { names } else { none }
}

// The files with one name. Those that are stranded are only spared by an includer that isn't.
data Namesakes { name: Text, is_stranded: Bool }

pub type Includes { includers: Map<Namesakes, FirstTwo> = Map() }

// The includes and links that have been found so far. Each Int is the position of an entry.
//
// An entry is pending at first, and again whenever its name gains an includer or its file gains a
// link. Only the first few of those matter, since one of any two isn't the entry itself. A name has
// two Namesakes, which each keep two includers, and a file keeps three links. So an entry comes
// back seven times at most, however many files share its name.
type Chains {
  named: Map<Text, List<Int>> = Map(),
  same_file: Map<FileId, List<Int>> = Map(),
  pending: List<Int> = [],
  includes: Includes = Includes {},
  links: Links = Links(),
}

fn Chains.add_entry(edit self, at: Int, path: Str, file: FileId?) {
  @named.get_or_insert(base_name(path), []).push(at)
  if file is some(id) { @same_file.get_or_insert(id, []).push(at) }
  @pending.push(at)
}

fn Chains.add_include(edit self, includer: Text, status: Status, name: Text) {
  reached = @named.get(name) else return
  for is_stranded in [false, true] {
    if is_stranded and status == :stranded { continue }
    if @includes.includers.get_or_insert(Namesakes { name, is_stranded }, FirstTwo())
        .add(includer) {
      @pending.extend(reached)
    }
  }
}

// Does to a copy of the finding what Includes.spare and then links.spare_linked will do, as far as
// that's known yet. Returns the status that it then has as an includer.
fn Chains.rehearse(edit self, take finding: Finding) -> Status {
  @includes.spare_file(edit finding)
  if @links.add(finding) and finding.file is some(id) { @pending.extend(@same_file[id]) }
  @links.spare_file(edit finding)
  if finding.has_line { finding.counts_as() } else { :undecided }
}

// Follows the includes among the entries of the source folder, from every file that won't count as
// dead once all the sparing is done.
pub fn Includes.of(findings: [Finding], entries: [io.WalkEntry]) -> Includes {
  examined = Map.of(findings, finding => (finding.name, finding))
  var chains = Chains {}
  for at, entry in entries {
    chains.add_entry(at, entry.name, examined.get(entry.name)?.file)
  }

  // A file that was searched while it was stranded is searched once more if it's spared.
  var searched = Set<(Int, Bool)>()
  while chains.pending.pop() is some(at) {
    entry = entries[at]
    finding = examined.get(entry.name)
    status = if finding is some(found) { chains.rehearse(found) } else { Status.undecided }
    if status == :dead or searched.has((at, status == :stranded)) { continue }

    is_reached = chains.includes.first_includer(entry.name, is_stranded: false) is not none
    names = search(entry, finding?.lost_target, is_reached) else continue
    searched.add((at, status == :stranded))
    for name in names { chains.add_include(entry.name, status, name) }
  }

  chains.includes
}

fn Includes.first_includer(self, path: Str, is_stranded: Bool) -> Text? {
  (try @includers.get(Namesakes { name: base_name(path), is_stranded })).other_than(path)
}

// Returns the first other file whose include would spare this one.
fn Includes.includer_of(self, finding: Finding) -> Text? {
  @first_includer(finding.name, is_stranded: finding.status == :stranded)
}

// Whether the finding is advice to delete a file that's included.
pub spec fn Includes.forbids(self, finding: Finding) -> Bool {
  finding.is_deletable() and @includer_of(finding) is not none
}

fn Includes.spare_file(self, edit finding: Finding) {
  if finding.is_deletable() and @includer_of(finding) is some(includer) {
    finding.spare("{includer} includes it")
  }
}

pub fn Includes.spare(self, edit findings: List<Finding>) {
  claim only_spares(old findings, findings)
  claim every finding in findings { not @forbids(finding) }

  for edit finding in findings { @spare_file(edit finding) }
}
