// Goes through a source folder, and reports on each Go file in it.
import io
import printf
import ./explain
import ./needs { Needs }
import ./platforms { Platform }
import ./verdicts

pub data Question { kept: List<Platform>, dropped: List<Platform>, max_steps: Size }

pub type Status = live | dead | stranded | undecided | skipped

pub type FileId = (Int, Int)  // a device and an inode

// `name` is the path below the source folder.
pub data Finding { name: Text, status: Status, explanation: Text, file: FileId? = none }

// Control characters are replaced, so that no name or comment can pose as another line.
pub fn Finding.line(self, folder: Str) -> Text {
  path = if folder.ends_with("/") { folder + @name } else { "{folder}/{@name}" }
  [@status.name, path[..], @explanation[..]]
      .map(cell => printf.replace_control_chars(cell))
      .join("\t")
    + "\n"
}

fn base_name(name: Str) -> Str { name.cut_last('/').1 else name }

// Go's ./... passes over these. What's in them is often data, so its constraints prove nothing.
fn is_skipped_folder(name: Str) -> Bool {
  base_name(name) == "testdata" or needs.is_hidden(base_name(name))
}

fn undecided(name: Str, explanation: Str) -> Finding {
  Finding { name, status: :undecided, explanation }
}

fn examine_source(name: Str, source: [u8], question: Question) -> Finding {
  file = Needs.of(base_name(name), source) catch e { return undecided(name, e.message()) }
  verdict = verdicts.judge(file.condition(), question.kept, question.dropped, question.max_steps)
  status: Status = match verdict {
    :live(_) => :live
    :dead => :dead
    :stranded(_) => :stranded
    :undecided(_) => :undecided
  }

  Finding {
    name,
    status,
    explanation: explain.verdict(verdict, file, question.kept, question.dropped),
  }
}

// Go judges a symbolic link by the link's own name, and the contents that it leads to.
fn examine_file(entry: io.WalkEntry, question: Question) -> Finding {
  {
    target = io.stat(entry.path) else return undecided(entry.name, "it leads to no file")
    if target.kind != :file { return undecided(entry.name, "it isn't a regular file") }
    Finding {
      ..examine_source(entry.name, io.read(entry.path), question),
      file: (target.device, target.inode),
    }
  } catch e {
    undecided(entry.name, "it can't be read: {e.reason}")
  }
}

// A file that's dead under its own name may be compiled through a link, which deleting it would
// break. `links` has the names of the links that may be in use, by the file that each leads to.
fn spare_if_linked(edit finding: Finding, links: Map<FileId, List<Text>>) {
  if finding.status is not :dead | :stranded { return }
  file = finding.file else return
  names = links.get(file) else return
  link = names.first_where(name => name != finding.name) else return
  finding = undecided(finding.name, "the link {link} leads to the same file, and isn't dead")
}

// Returns the findings in order of name. Fails only if the folder itself can't be read.
pub fn audit(folder: Path, question: Question) -> List<Finding> {
  var findings = List<Finding>()
  entries = io.walk(
    folder,
    enter: name => not is_skipped_folder(name),
    on_failure: (name, e) => findings.push(undecided(name, "the folder can't be read: {e.reason}")),
  )

  var links = Map<FileId, List<Text>>()
  for entry in entries {
    if entry.stat.kind == :folder {
      if is_skipped_folder(entry.name) {
        findings.push(Finding {
          name: entry.name,
          status: :skipped,
          explanation: "Go's ./... passes over this folder",
        })
      }
    } else if entry.name.ends_with(".go") {
      finding = examine_file(entry, question)
      if entry.stat.kind == :link and finding.status != :dead and finding.file is some(file) {
        links.get_or_insert(file, []).push(entry.name)
      }

      findings.push(finding)
    }
  }

  for edit finding in findings { spare_if_linked(edit finding, links) }
  findings.sort_by(finding => finding.name[..])
  findings
}
