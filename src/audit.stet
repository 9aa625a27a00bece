// Goes through a source folder, and reports on each Go file in it.
import file_details
import io
import printf
import system
import ./condition { Condition }
import ./explain
import ./needs { Needs }
import ./platforms { Platform }
import ./verdicts { Example, is_dead }

pub data Question { kept: List<Platform>, dropped: List<Platform>, max_steps: Size }

pub type Status = live | dead | stranded | undecided | skipped

// The words that README.md gives, which people delete files on.
spec fn Status.word(self) -> [u8] {
  match self {
    :live => "live"
    :dead => "dead"
    :stranded => "stranded"
    :undecided => "undecided"
    :skipped => "skipped"
  }
}

pub type FileId = (Int, Int)  // a device and an inode

pub data Finding {
  name: Text,  // the path below the source folder
  status: Status,
  explanation: Text,
  file: FileId? = none,
  is_link: Bool = false,
  lost_target: Text? = none,  // the last name in a link that can't be followed
}

fn Finding.is_deletable(self) -> Bool { @status is :dead | :stranded }

fn Finding.spare(edit self, explanation: Str) {
  @status = :undecided
  @explanation = explanation
}

// Control characters are replaced, so that no name or comment can pose as another line.
pub fn Finding.line(self, folder: Str) -> Text {
  // The line has the status, the file's own path and the explanation, in three cells.
  spec full_path = if folder.ends_with("/") { folder + @name } else { folder + "/" + @name }
  claim result
    == @status.word()
      + "\t"
      + printf.replace_control_chars(full_path)
      + "\t"
      + printf.replace_control_chars(@explanation)
      + "\n"
  claim result.bytes.count_of('\n') == 1 and result.bytes.count_of('\t') == 2

  path = if folder.ends_with("/") { folder + @name } else { "{folder}/{@name}" }
  [@status.name, path[..], @explanation[..]]
      .map(cell => printf.replace_control_chars(cell))
      .join("\t")
    + "\n"
}

fn base_name(name: Str) -> Str {
  claim not result.has('/') and (name == result or name.ends_with("/" + result))

  name.cut_last('/').1 else name
}

// Go's ./... passes over these. What's in them is often data, so its constraints prove nothing.
fn is_skipped_folder(name: Str) -> Bool {
  base_name(name) == "testdata" or needs.is_hidden(base_name(name))
}

fn undecided(name: Str, explanation: Str) -> Finding {
  Finding { name, status: :undecided, explanation }
}

// Whether a finding is true of a file that has this condition.
spec fn Finding.is_true_of(self, condition: Condition, question: Question) -> Bool {
  match @status {
    :dead => is_dead(condition, question.kept) and is_dead(condition, question.dropped)
    :stranded => is_dead(condition, question.kept)
    :live => any example: Example {
      example.is_valid(condition, question.kept) and @explanation == explain.example_text(example)
    }
    :undecided => true
    :skipped => false
  }
}

fn advise(name: Str, file: Needs, question: Question) -> Finding {
  claim result.name == name and result.is_true_of(file.condition(), question)

  // No verdict is passed off as another, or as undecided.
  claim match verdicts.judge(
    file.condition(),
    question.kept,
    question.dropped,
    question.max_steps,
  ) {
    :live(_) => result.status is :live
    :dead => result.status is :dead
    :stranded(_) => result.status is :stranded
    :undecided(_) => result.status is :undecided
  }

  verdict = verdicts.judge(file.condition(), question.kept, question.dropped, question.max_steps)
  status: Status = match verdict {
    :live(_) => :live
    :dead => :dead
    :stranded(_) => :stranded
    :undecided(_) => :undecided
  }

  Finding {
    name,
    status,
    explanation: explain.verdict(verdict, file, question.kept, question.dropped),
  }
}

fn examine_source(name: Str, source: [u8], question: Question) -> Finding {
  file = Needs.of(base_name(name), source) catch e { return undecided(name, e.message()) }
  advise(name, file, question)
}

// Go judges a symbolic link by the link's own name, and the contents that it leads to.
fn examine_file(entry: io.WalkEntry, question: Question) -> Finding {
  claim result.name == entry.name and result.is_link == (entry.stat.kind is :link)

  // Whatever its status, a finding says which file it is, if that could be found.
  claim io.stat(entry.path) called
  claim every io.stat(_) returned found {
    result.file == found.map(target => (target.device, target.inode))
  }

  // A link that can't be followed says which name it ends in.
  claim not result.is_link
    or io.stat never failed
    or any target_name(link) returned name { link == entry.path and result.lost_target == name }

  // A file is undecided unless it was read and its condition was found. Then the advice is true.
  claim result.status is :undecided
    or any Needs.of(name, source) returned file {
      name == base_name(entry.name)
        and (any io.read(path, _) returned contents { path == entry.path and contents == source })
        and result.is_true_of(file.condition(), question)
    }

  is_link = entry.stat.kind == :link
  found = io.stat(entry.path) catch e {
    lost_target = if is_link { target_name(entry.path) } else { none }
    return Finding { ..unreadable(entry.name, e), is_link, lost_target }
  }

  target = found else return Finding { ..undecided(entry.name, "it leads to no file"), is_link }
  finding = if target.kind == :file {
    examine_source(entry.name, io.read(entry.path), question) catch e { unreadable(entry.name, e) }
  } else {
    undecided(entry.name, "it isn't a regular file")
  }

  Finding { ..finding, is_link, file: (target.device, target.inode) }
}

fn unreadable(name: Str, error: io.Error) -> Finding {
  undecided(name, "it can't be read: {error.reason}")
}

// Returns the last name in the path that a link holds, unless even that can't be read.
fn target_name(link: Path) -> Text? {
  target = file_details.link_target(link) catch _ { return none }
  "{base_name(system.decode_file_name(target))}"
}

// Whether the findings are as they were, except that some dead or stranded ones are now undecided.
spec fn only_spares(was: [Finding], now: [Finding]) -> Bool {
  now.size == was.size and every at in 0..now.size { now[at].is_same_or_spared(was[at]) }
}

spec fn Finding.is_same_or_spared(self, was: Finding) -> Bool {
  self == was
    or (was.status is :dead | :stranded
      and self == Finding { ..was, status: :undecided, explanation: @explanation })
}

// A link that leaves the source folder can't be followed, but Go may follow it back in.
fn spare_namesakes(edit findings: List<Finding>) {
  claim only_spares(old findings, findings)
  claim every link in old findings {
    every finding in findings {
      if link.lost_target == base_name(finding.name) { not finding.is_deletable() }
    }
  }

  var links = Map<Text, Text>()
  for at, link in findings {
    invariant every seen in findings[..at] {
      if seen.lost_target is some(name) { links.has(name) }
    }

    if link.lost_target is some(name) { links[name] = link.name }
  }

  for at, edit finding in findings {
    invariant every done in findings[..at] {
      not (done.is_deletable() and links.has(base_name(done.name)))
    }

    if finding.is_deletable() and links.get(base_name(finding.name)) is some(link) {
      finding.spare("the link {link} can't be followed, and may lead to this file")
    }
  }
}

// Whether this is a link that Go may compile, which deleting the other would break.
spec fn Finding.needs(self, other: Finding) -> Bool {
  @is_link
    and @status is not :dead
    and @name != other.name
    and @file is not none
    and @file == other.file
}

// A file that's dead under its own name may be compiled through a link, which deleting it would
// break.
fn spare_linked(edit findings: List<Finding>) {
  claim only_spares(old findings, findings)
  claim every link in old findings {
    every finding in findings {
      if link.needs(finding) { finding.status is not :dead | :stranded }
    }
  }

  var links = Map<FileId, List<Text>>()
  for at, link in findings {
    invariant every seen in findings[..at] {
      if seen.is_link and seen.status is not :dead and seen.file is some(file) {
        links.get(file) is some(names) and names.has(seen.name)
      }
    }

    if link.is_link and link.status != :dead and link.file is some(file) {
      links.get_or_insert(file, []).push(link.name)
    }
  }

  for at, edit finding in findings {
    invariant every done in findings[..at] {
      every link in old findings {
        if link.needs(done) { not done.is_deletable() }
      }
    }

    if finding.is_deletable()
        and finding.file is some(file)
        and links.get(file) is some(names)
        and names.first_where(name => name != finding.name) is some(link) {
      finding.spare("the link {link} leads to the same file, and isn't dead")
    }
  }
}

spec fn is_examined(finding: Finding) -> Bool {
  finding.status is :undecided | :skipped
    or any examine_file(_, _) returned examined { examined == finding }
}

// Returns the findings in order of name. Fails only if the folder itself can't be read.
pub fn audit(folder: Path, question: Question) -> List<Finding> {
  // All advice comes unchanged from examining that file in this folder, with this question.
  claim if succeeds {
    every finding in result { is_examined(finding) }
  }

  // Every Go file in the listing is examined and reported.
  claim if succeeds {
    any io.walk(_, _, _) returned entries {
      every entry in entries {
        if entry.stat.kind is not :folder and entry.name.ends_with(".go") {
          examine_file(entry, _) returned _
        }
      }
    }
  }

  claim if succeeds {
    every examine_file(_, _) returned examined {
      result.any(finding => finding.is_same_or_spared(examined))
    }
  }

  // Deleting the dead and stranded files breaks no link that Go may compile.
  claim if succeeds {
    every examine_file(_, _) returned link {
      every finding in result {
        if link.needs(finding) or link.lost_target == base_name(finding.name) {
          finding.status is not :dead | :stranded
        }
      }
    }
  }

  claim before examine_file(entry, asked) {
    identical(asked, question)
      and any io.walk(top, _, _) returned entries { top == folder and entries.has(entry) }
  }

  var findings = List<Finding>()
  entries = io.walk(folder, enter: name => not is_skipped_folder(name), on_failure: (name, e) => {
    invariant every finding in findings { finding.status is :undecided }

    findings.push(undecided(name, "the folder can't be read: {e.reason}"))
  })

  for at, entry in entries {
    invariant every examine_file(_, _) returned examined { findings.has(examined) }
    invariant every done in entries[..at] {
      if done.stat.kind is not :folder and done.name.ends_with(".go") {
        examine_file(done, _) returned _
      }
    }

    invariant every finding in findings { is_examined(finding) }

    if entry.stat.kind == :folder {
      if is_skipped_folder(entry.name) {
        findings.push(Finding {
          name: entry.name,
          status: :skipped,
          explanation: "Go's ./... passes over this folder",
        })
      }
    } else if entry.name.ends_with(".go") {
      findings.push(examine_file(entry, question))
    }
  }

  spare_namesakes(edit findings)  // This comes first, since a namesake may be a link itself.
  spare_linked(edit findings)
  findings.sort_by(finding => finding.name[..])
  findings
}
