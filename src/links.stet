// Withdraws the advice to delete a file, if Go may open it through a symbolic link.
import ./findings { FileId, Finding, base_name, only_spares }

// A link that leaves the source folder can't be followed, but Go may follow it back in, and then
// through links of any name.
pub fn spare_namesakes(edit findings: List<Finding>) {
  claim only_spares(old findings, findings)
  claim every link in old findings {
    every finding in findings {
      if link.lost_target == base_name(finding.name) { not finding.is_deletable() }
    }
  }

  var links = Map<Text, Text>()
  for at, link in findings {
    invariant every seen in findings[..at] {
      if seen.lost_target is some(name) { links.has(name) }
    }

    if link.lost_target is some(name) { links[name] = link.name }
  }

  for at, edit finding in findings {
    invariant every done in findings[..at] {
      not (done.is_deletable() and links.has(base_name(done.name)))
    }

    if finding.is_deletable() and links.get(base_name(finding.name)) is some(link) {
      finding.spare("the link {link} wasn't followed, and may lead to this file")
    }
  }
}

// A file that's dead under its own name may be compiled through a link, which deleting it would
// break. Go may open a dead link too, so one that isn't offered for deletion also keeps its file.
pub fn spare_linked(edit findings: List<Finding>) {
  claim only_spares(old findings, findings)
  claim every link in old findings {
    every finding in findings {
      if link.needs(finding) { finding.status is not :dead | :stranded }
    }
  }

  var links = Map<FileId, List<Text>>(), without_line = Map<FileId, Text>()
  for at, link in findings {
    invariant every seen in findings[..at] {
      if seen.is_link and seen.file is some(file) {
        (seen.status is :dead or (links.get(file) is some(names) and names.has(seen.name)))
          and (seen.has_line or without_line.has(file))
      }
    }

    if link.is_link and link.file is some(file) {
      if link.status != :dead { links.get_or_insert(file, []).push(link.name) }
      if not link.has_line { _ = without_line.get_or_insert(file, link.name) }
    }
  }

  for at, edit finding in findings {
    invariant every done in findings[..at] {
      every link in old findings {
        if link.needs(done) { not done.is_deletable() }
      }
    }

    if not finding.is_deletable() { continue }
    file = finding.file else continue
    if links.get(file) is some(names)
        and names.first_where(name => name != finding.name) is some(link) {
      finding.spare("the link {link} leads to the same file, and isn't dead")
    } else if without_line.get(file) is some(link) {
      finding.spare("the link {link} leads to the same file, and gets no line")
    }
  }
}
