// Goes through a source folder, and reports on each Go file in it, and on their companions if
// asked.
import file_details
import io
import system
import ./condition { Condition }
import ./embeds { Embeds }
import ./explain
import ./findings { Finding, Status, base_name, only_spares }
import ./go_syntax { GoSyntax }
import ./includes { Includes }
import ./links
import ./needs { Needs }
import ./package_reader { package_of, read_packages }
import ./packages { GoFile, Package, is_dead_beside, is_valid_beside }
import ./scope { Scope }
import ./selection { Question, is_in_package, why_skipped }
import ./sources { is_companion }
import ./verdicts { Example, Verdict, is_dead }

fn undecided(name: Str, explanation: Str) -> Finding {
  Finding { name, status: :undecided, explanation }
}

// Whether a finding is true of a file that has this condition.
spec fn is_true_of(finding: Finding, condition: Condition, scope: Scope) -> Bool {
  match finding.status {
    :dead => is_dead(condition, scope.kept) and is_dead(condition, scope.dropped)
    :stranded => is_dead(condition, scope.kept)
    :live => any example: Example {
      example.is_valid(condition, scope.kept)
        and finding.explanation == explain.example_text(example)
    }
    :undecided => true
    :skipped => false
  }
}

// The same for a companion, in a folder that has these Go files.
spec fn is_true_beside(finding: Finding, own: Condition, go_files: [GoFile], scope: Scope) -> Bool {
  match finding.status {
    :dead =>
      is_dead_beside(own, go_files, scope.kept) and is_dead_beside(own, go_files, scope.dropped)
    :stranded => is_dead_beside(own, go_files, scope.kept)
    :live => any example: Example {
      is_valid_beside(example, own, go_files, scope.kept)
        and finding.explanation == explain.example_text(example)
    }
    :undecided => true
    :skipped => false
  }
}

spec fn is_true_in(finding: Finding, own: Condition, package: read Package?, scope: Scope) -> Bool {
  match package {
    none => is_true_of(finding, own, scope)
    some(beside) => is_true_beside(finding, own, beside.go_files, scope)
  }
}

spec fn suits(package: read Package?, scope: Scope) -> Bool {
  if package is some(beside) { beside.is_for(scope) }
}

spec fn stands_for(status: Status, verdict: Verdict) -> Bool {
  match verdict {
    :live(_) => status is :live
    :dead => status is :dead
    :stranded(_) => status is :stranded
    :undecided(_) => status is :undecided
  }
}

fn advise(name: Str, file: Needs, package: read Package?, scope: Scope) -> Finding {
  proved require suits(package, scope)
  claim result.name == name and is_true_in(result, file.condition(), package, scope)

  // No verdict is passed off as another, or as undecided.
  claim match package {
    none => stands_for(result.status, verdicts.judge(file.condition(), scope))
    some(beside) => stands_for(result.status, beside.judge(file.condition(), scope))
  }

  own = file.condition()
  alone = verdicts.judge(own, scope)
  verdict = match package {
    none => copy alone
    some(beside) => beside.judge(own, scope)
  }

  status: Status = match verdict {
    :live(_) => :live
    :dead => :dead
    :stranded(_) => :stranded
    :undecided(_) => :undecided
  }

  explanation = explain.verdict(verdict, alone, file, scope)
  Finding {
    name,
    status,
    explanation: explanation.text,
    has_tag_caution: explanation.has_tag_caution,
  }
}

fn examine_source(name: Str, source: [u8], package: read Package?, scope: Scope) -> Finding {
  proved require suits(package, scope)

  finding = advise(name, Needs.of(base_name(name), source), package, scope) catch e {
    undecided(name, e.message())
  }

  if finding.counts_as() == :dead { return finding }

  // Most files never mention embed, and needn't be sent to Go again.
  if is_companion(name) or not source.contains("embed") { return finding }

  Finding { ..finding, embed_patterns: GoSyntax.embed_patterns(source) }
}

// Go judges a symbolic link by the link's own name, and the contents that it leads to.
fn examine_file(entry: io.WalkEntry, package: read Package?, question: Question) -> Finding {
  proved require suits(package, question.scope)
  claim result.name == entry.name and result.is_link == (entry.stat.kind is :link)
  claim result.has_line
    == (is_in_package(entry.name, package) and not question.left_out.hides(entry.name))

  // Whatever its status, a source file's finding says which file it is, if that could be found.
  claim if question.covers(entry.name) { io.stat(entry.path) called }
  claim every io.stat(_) returned found {
    result.file == found.map(target => (target.device, target.inode))
  }

  // A link that wasn't followed says which name it ends in.
  claim not result.is_link
    or io.stat returned _
    or any target_name(link) returned name { link == entry.path and result.lost_target == name }

  // A file is undecided unless it was read, or is an object, and its condition was found. Then the
  // advice is true.
  claim result.status is :undecided
    or any Needs.of(name, source) returned file {
      name == base_name(entry.name)
        and (sources.companion(entry.name) is some(:object)
          or any io.read(path, _) returned contents { path == entry.path and contents == source })
        and is_true_in(result, file.condition(), package, question.scope)
    }

  is_link = entry.stat.kind == :link
  has_line = question.gives_line(entry.name, package)
  lost_target = if is_link { target_name(entry.path) } else { none }

  // A link with any other name only matters as a step on the way from one that Go compiles.
  if not question.covers(entry.name) {
    return Finding {
      ..undecided(entry.name, "it isn't a source file"),
      is_link,
      has_line,
      lost_target,
    }
  }

  found = io.stat(entry.path) catch e {
    return Finding { ..unreadable(entry.name, e), is_link, has_line, lost_target }
  }

  target = found
    else return Finding { ..undecided(entry.name, "it leads to no file"), is_link, has_line }
  finding = if target.kind != :file {
    undecided(entry.name, "it isn't a regular file")
  } else if sources.companion(entry.name) == :object {
    examine_source(entry.name, "", package, question.scope)
  } else {
    examine_source(entry.name, io.read(entry.path), package, question.scope) catch e {
      unreadable(entry.name, e)
    }
  }

  Finding { ..finding, is_link, has_line, file: (target.device, target.inode) }
}

fn unreadable(name: Str, error: io.Error) -> Finding {
  undecided(name, "it can't be read: {error.reason}")
}

// Returns the last name in the path that a link holds, unless even that can't be read.
fn target_name(link: Path) -> Text? {
  target = file_details.link_target(link) catch _ { return none }
  "{base_name(system.decode_file_name(target))}"
}

spec fn is_examined(finding: Finding) -> Bool {
  finding.status is :undecided | :skipped
    or any examine_file(_, _, _) returned examined { examined == finding }
}

fn is_printable(text: Str) -> Bool { text.chars.all(char => not char.is_unsafe_to_print()) }

// A path that's printed with U+FFFD in it may spell the name of another file.
fn spare_misprinted(edit findings: List<Finding>, shown_folder: Str) {
  claim only_spares(old findings, findings)
  claim every finding in findings {
    if finding.is_deletable() and finding.has_line { finding.is_printed_exactly(shown_folder) }
  }

  for edit finding in findings {
    if finding.is_deletable()
        and finding.has_line
        and not (is_printable(shown_folder) and is_printable(finding.name)) {
      finding.spare("its path can't be printed exactly")
    }
  }
}

// Returns the findings in order of name, for a report whose paths begin with `shown_folder`. Fails
// only if the folder itself can't be read, or one that's to be left out isn't found in it.
pub fn audit(folder: Path, shown_folder: Str, question: Question) -> List<Finding> {
  // All advice comes unchanged from examining that file in this folder, with this question.
  claim if succeeds {
    every finding in result { is_examined(finding) }
  }

  // Every Go file in the listing is examined, unless Go passes over its folder. It's then reported,
  // unless it's left out.
  claim if succeeds {
    any io.walk(_, _, _) returned entries {
      every entry in entries {
        if entry.stat.kind is not :folder and is_in_package(entry.name, none) {
          examine_file(entry, _, _) returned _
        }
      }
    }
  }

  claim if succeeds {
    every examine_file(_, _, _) returned examined {
      if examined.has_line { result.any(finding => finding.is_same_or_spared(examined)) }
    }
  }

  // No file that's left out is judged, and each folder that's left out is one in the listing.
  claim if succeeds {
    every finding in result {
      if finding.status is :live | :dead | :stranded { not question.left_out.hides(finding.name) }
    }
  }

  claim if succeeds {
    any io.walk(_, _, _) returned entries { question.left_out.is_among(entries) }
  }

  // Deleting the dead and stranded files breaks no link, except a dead one that has a line.
  claim if succeeds {
    any io.walk(_, _, _) returned entries {
      every entry in entries {
        if entry.stat.kind is :link { examine_file(entry, _, _) returned _ }
      }
    }
  }

  claim if succeeds {
    every examine_file(_, _, _) returned link {
      every finding in result {
        if link.is_link_keeping(finding) or link.lost_target == base_name(finding.name) {
          finding.status is not :dead | :stranded
        }
      }
    }
  }

  // No advice is to delete a file that's found to be embedded by any of those that were examined.
  claim if succeeds {
    any Embeds.of(embedders, _) returned found {
      (every examine_file(_, _, _) returned examined { embedders.has(examined) })
        and every finding in result { not found.forbids(finding) }
    }
  }

  // Nor to delete one that's found to be included.
  claim if succeeds and question.all_sources {
    any Includes.of(_, _) returned found {
      every finding in result { not found.forbids(finding) }
    }
  }

  claim if succeeds {
    every finding in result {
      if finding.is_deletable() { finding.is_printed_exactly(shown_folder) }
    }
  }

  // A companion is judged with the package that was read for its own folder.
  claim before examine_file(entry, package, _) {
    any read_packages(listed, _) returned packages {
      (any io.walk(_, _, _) returned entries { entries == listed })
        and package == package_of(entry.name, packages)
    }
  }

  claim before examine_file(entry, _, asked) {
    identical(asked, question)
      and any io.walk(top, _, _) returned entries { top == folder and entries.has(entry) }
  }

  // Go can import a package from a skipped folder, so the links in one count too.
  var findings = List<Finding>()
  entries = io.walk(folder, enter: _ => true, on_failure: (name, e) => {
    invariant every finding in findings { finding.status is :undecided }

    findings.push(undecided(name, "the folder can't be read: {e.reason}"))
  })

  question.left_out.check(entries)
  packages = read_packages(entries, question)
  for at, entry in entries {
    invariant every examine_file(_, _, _) returned examined { findings.has(examined) }
    invariant every done in entries[..at] {
      if done.stat.kind is :link
          or (done.stat.kind is not :folder
            and is_in_package(done.name, package_of(done.name, packages))) {
        examine_file(done, _, _) returned _
      }
    }

    invariant every finding in findings { is_examined(finding) }

    package = package_of(entry.name, packages)
    if entry.stat.kind == :folder {
      if why_skipped(entry.name, question.left_out) is some(explanation) {
        findings.push(Finding { name: entry.name, status: :skipped, explanation })
      }
    } else if entry.stat.kind == :link or is_in_package(entry.name, package) {
      // A file that's left out is examined too, since it may embed a link to one that isn't.
      findings.push(examine_file(entry, package, question))
    }
  }

  // spare_linked comes last, since what the others spare may be a link itself.
  Embeds.of(findings, entries).spare(edit findings)
  spare_misprinted(edit findings, shown_folder)
  links.spare_namesakes(edit findings)

  // A file that's been spared for any reason counts as an includer.
  if question.all_sources { Includes.of(findings, entries).spare(edit findings) }
  prove every examine_file(_, _, _) returned examined {
    findings.any(finding => finding.is_same_or_spared(examined))
  }

  links.spare_linked(edit findings)
  prove every finding in findings { is_examined(finding) }
  prove every examine_file(_, _, _) returned examined {
    if examined.has_line { not question.left_out.hides(examined.name) }
  }

  prove every finding in findings {
    if finding.has_line and finding.status is :live | :dead | :stranded {
      not question.left_out.hides(finding.name)
    }
  }

  prove every examine_file(_, _, _) returned link {
    every finding in findings {
      if link.is_link_keeping(finding) { not finding.is_deletable() }
    }
  }

  prove every examine_file(_, _, _) returned link {
    every finding in findings {
      if link.lost_target == base_name(finding.name) { not finding.is_deletable() }
    }
  }

  findings.retain(finding => finding.has_line)
  findings.sort_by(finding => finding.name[..])
  findings
}
