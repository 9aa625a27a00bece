// Withdraws the advice to delete a file, if Go may open it through a symbolic link.
import ./findings { FileId, Finding, base_name, only_spares }
import ./first_two { FirstTwo }

// A link that leaves the source folder can't be followed, but Go may follow it back in, and then
// through links of any name.
pub fn spare_namesakes(edit findings: List<Finding>) {
  claim only_spares(old findings, findings)
  claim every link in old findings {
    every finding in findings {
      if link.lost_target == base_name(finding.name) { not finding.is_deletable() }
    }
  }

  var links = Map<Text, Text>()
  for at, link in findings {
    invariant every seen in findings[..at] {
      if seen.lost_target is some(name) { links.has(name) }
    }

    if link.lost_target is some(name) { links[name] = link.name }
  }

  for at, edit finding in findings {
    invariant every done in findings[..at] {
      not (done.is_deletable() and links.has(base_name(done.name)))
    }

    if finding.is_deletable() and links.get(base_name(finding.name)) is some(link) {
      finding.spare("the link {link} wasn't followed, and may lead to this file")
    }
  }
}

// The links that keep each file. A file that's dead under its own name may be compiled through a
// link, which deleting it would break. Go may open a dead link too, so one that isn't offered for
// deletion also keeps its file.
pub type Links { not_dead: Map<FileId, FirstTwo>, without_line: Map<FileId, Text> }

pub fn Links.new() -> Links { Links { not_dead: Map(), without_line: Map() } }

spec fn Links.keep(self, finding: Finding) -> Bool {
  finding.file is some(file)
    and (@without_line.has(file)
      or (@not_dead.get(file) is some(names) and names.has_other_than(finding.name)))
}

// Takes note of a finding, if it's a link that keeps its file. Returns whether that may spare any
// more of the file's names, which is so for the first two links that aren't dead, and the first
// that has no line.
pub fn Links.add(edit self, link: Finding) -> Bool {
  claim every other: Finding {
    if link.is_link_keeping(other) or (old self).keep(other) { @keep(other) }
  }

  if not link.is_link { return false }
  file = link.file else return false
  is_new = link.status != :dead and @not_dead.get_or_insert(file, FirstTwo()).add(link.name)
  if link.has_line or @without_line.has(file) { return is_new }
  @without_line[file] = link.name
  true
}

pub fn Links.spare_file(self, edit finding: Finding) {
  claim finding.is_same_or_spared(old finding)
  claim if @keep(finding) { not finding.is_deletable() }

  if not finding.is_deletable() { return }
  file = finding.file else return
  if @not_dead.get(file)?.other_than(finding.name) is some(link) {
    finding.spare("the link {link} leads to the same file, and isn't dead")
  } else if @without_line.get(file) is some(link) {
    finding.spare("the link {link} leads to the same file, and gets no line")
  }
}

// Links count as they were before this, so one that's only spared by another keeps nothing.
pub fn spare_linked(edit findings: List<Finding>) {
  claim only_spares(old findings, findings)
  claim every link in old findings {
    every finding in findings {
      if link.is_link_keeping(finding) { finding.status is not :dead | :stranded }
    }
  }

  var links = Links()
  for link in findings { _ = links.add(link) }
  for edit finding in findings { links.spare_file(edit finding) }
}
