// Goes through a source folder, and reports on each Go file in it.
import file_details
import io
import system
import ./condition { Condition }
import ./embeds { Embeds }
import ./explain
import ./findings { Finding, Status, base_name, only_spares }
import ./go_syntax { GoSyntax }
import ./links
import ./needs { Needs }
import ./platforms { Platform }
import ./verdicts { Example, is_dead }

pub data Question { kept: List<Platform>, dropped: List<Platform>, max_steps: Size }

// Go's ./... passes over these. What's in them is often data, so its constraints prove nothing.
fn is_skipped_folder(name: Str) -> Bool {
  base_name(name) == "testdata" or needs.is_hidden(base_name(name))
}

fn is_in_skipped_folder(name: Str) -> Bool {
  (parent, some(_)) = name.cut_last('/') else return false
  parent.split('/').any(folder => is_skipped_folder(folder))
}

// Whether a file or a link gets a line in the report.
fn is_reported(name: Str) -> Bool { name.ends_with(".go") and not is_in_skipped_folder(name) }

// Some links are only examined for the sake of the files that they lead to.
fn has_line(finding: Finding) -> Bool { not finding.is_link or is_reported(finding.name) }

fn undecided(name: Str, explanation: Str) -> Finding {
  Finding { name, status: :undecided, explanation }
}

// Whether a finding is true of a file that has this condition.
spec fn is_true_of(finding: Finding, condition: Condition, question: Question) -> Bool {
  match finding.status {
    :dead => is_dead(condition, question.kept) and is_dead(condition, question.dropped)
    :stranded => is_dead(condition, question.kept)
    :live => any example: Example {
      example.is_valid(condition, question.kept)
        and finding.explanation == explain.example_text(example)
    }
    :undecided => true
    :skipped => false
  }
}

fn advise(name: Str, file: Needs, question: Question) -> Finding {
  claim result.name == name and is_true_of(result, file.condition(), question)

  // No verdict is passed off as another, or as undecided.
  claim match verdicts.judge(
    file.condition(),
    question.kept,
    question.dropped,
    question.max_steps,
  ) {
    :live(_) => result.status is :live
    :dead => result.status is :dead
    :stranded(_) => result.status is :stranded
    :undecided(_) => result.status is :undecided
  }

  verdict = verdicts.judge(file.condition(), question.kept, question.dropped, question.max_steps)
  status: Status = match verdict {
    :live(_) => :live
    :dead => :dead
    :stranded(_) => :stranded
    :undecided(_) => :undecided
  }

  Finding {
    name,
    status,
    explanation: explain.verdict(verdict, file, question.kept, question.dropped),
  }
}

fn examine_source(name: Str, source: [u8], question: Question) -> Finding {
  finding = advise(name, Needs.of(base_name(name), source), question) catch e {
    undecided(name, e.message())
  }

  // Most files never mention embed, and needn't be sent to Go again.
  if finding.status == :dead or not source.contains("embed") { return finding }
  Finding { ..finding, embed_patterns: GoSyntax.embed_patterns(source) }
}

// Go judges a symbolic link by the link's own name, and the contents that it leads to.
fn examine_file(entry: io.WalkEntry, question: Question) -> Finding {
  claim result.name == entry.name and result.is_link == (entry.stat.kind is :link)

  // Whatever its status, a Go file's finding says which file it is, if that could be found.
  claim if entry.name.ends_with(".go") { io.stat(entry.path) called }
  claim every io.stat(_) returned found {
    result.file == found.map(target => (target.device, target.inode))
  }

  // A link that wasn't followed says which name it ends in.
  claim not result.is_link
    or io.stat returned _
    or any target_name(link) returned name { link == entry.path and result.lost_target == name }

  // A file is undecided unless it was read and its condition was found. Then the advice is true.
  claim result.status is :undecided
    or any Needs.of(name, source) returned file {
      name == base_name(entry.name)
        and (any io.read(path, _) returned contents { path == entry.path and contents == source })
        and is_true_of(result, file.condition(), question)
    }

  is_link = entry.stat.kind == :link
  lost_target = if is_link { target_name(entry.path) } else { none }

  // A link with any other name only matters as a step on the way from one that Go compiles.
  if not entry.name.ends_with(".go") {
    return Finding { ..undecided(entry.name, "it isn't a Go file"), is_link, lost_target }
  }

  found = io.stat(entry.path) catch e {
    return Finding { ..unreadable(entry.name, e), is_link, lost_target }
  }

  target = found else return Finding { ..undecided(entry.name, "it leads to no file"), is_link }
  finding = if target.kind == :file {
    examine_source(entry.name, io.read(entry.path), question) catch e { unreadable(entry.name, e) }
  } else {
    undecided(entry.name, "it isn't a regular file")
  }

  Finding { ..finding, is_link, file: (target.device, target.inode) }
}

fn unreadable(name: Str, error: io.Error) -> Finding {
  undecided(name, "it can't be read: {error.reason}")
}

// Returns the last name in the path that a link holds, unless even that can't be read.
fn target_name(link: Path) -> Text? {
  target = file_details.link_target(link) catch _ { return none }
  "{base_name(system.decode_file_name(target))}"
}

spec fn is_examined(finding: Finding) -> Bool {
  finding.status is :undecided | :skipped
    or any examine_file(_, _) returned examined { examined == finding }
}

fn is_printable(text: Str) -> Bool { text.chars.all(char => not char.is_unsafe_to_print()) }

// A path that's printed with U+FFFD in it may spell the name of another file.
fn spare_misprinted(edit findings: List<Finding>, shown_folder: Str) {
  claim only_spares(old findings, findings)
  claim every finding in findings {
    if finding.is_deletable() and has_line(finding) { finding.is_printed_exactly(shown_folder) }
  }

  for edit finding in findings {
    if finding.is_deletable()
        and has_line(finding)
        and not (is_printable(shown_folder) and is_printable(finding.name)) {
      finding.spare("its path can't be printed exactly")
    }
  }
}

// Returns the findings in order of name, for a report whose paths begin with `shown_folder`. Fails
// only if the folder itself can't be read.
pub fn audit(folder: Path, shown_folder: Str, question: Question) -> List<Finding> {
  // All advice comes unchanged from examining that file in this folder, with this question.
  claim if succeeds {
    every finding in result { is_examined(finding) }
  }

  // Every Go file in the listing is examined and reported, unless it's in a skipped folder.
  claim if succeeds {
    any io.walk(_, _, _) returned entries {
      every entry in entries {
        if entry.stat.kind is not :folder and is_reported(entry.name) {
          examine_file(entry, _) returned _
        }
      }
    }
  }

  claim if succeeds {
    every examine_file(_, _) returned examined {
      if is_reported(examined.name) { result.any(finding => finding.is_same_or_spared(examined)) }
    }
  }

  // Deleting the dead and stranded files breaks no link that Go may compile, or pass through.
  claim if succeeds {
    any io.walk(_, _, _) returned entries {
      every entry in entries {
        if entry.stat.kind is :link { examine_file(entry, _) returned _ }
      }
    }
  }

  claim if succeeds {
    every examine_file(_, _) returned link {
      every finding in result {
        if link.needs(finding) or link.lost_target == base_name(finding.name) {
          finding.status is not :dead | :stranded
        }
      }
    }
  }

  // No advice is to delete a file that's found to be embedded by any of those that were examined.
  claim if succeeds {
    any Embeds.of(embedders, _) returned found {
      (every examine_file(_, _) returned examined { embedders.has(examined) })
        and every finding in result { not found.forbids(finding) }
    }
  }

  claim if succeeds {
    every finding in result {
      if finding.is_deletable() { finding.is_printed_exactly(shown_folder) }
    }
  }

  claim before examine_file(entry, asked) {
    identical(asked, question)
      and any io.walk(top, _, _) returned entries { top == folder and entries.has(entry) }
  }

  // Go can import a package from a skipped folder, so the links in one count too.
  var findings = List<Finding>()
  entries = io.walk(folder, enter: _ => true, on_failure: (name, e) => {
    invariant every finding in findings { finding.status is :undecided }

    findings.push(undecided(name, "the folder can't be read: {e.reason}"))
  })

  for at, entry in entries {
    invariant every examine_file(_, _) returned examined { findings.has(examined) }
    invariant every done in entries[..at] {
      if done.stat.kind is :link or (done.stat.kind is not :folder and is_reported(done.name)) {
        examine_file(done, _) returned _
      }
    }

    invariant every finding in findings { is_examined(finding) }

    if entry.stat.kind == :folder {
      if is_skipped_folder(entry.name) and not is_in_skipped_folder(entry.name) {
        findings.push(Finding {
          name: entry.name,
          status: :skipped,
          explanation: "Go's ./... passes over this folder",
        })
      }
    } else if entry.stat.kind == :link or is_reported(entry.name) {
      findings.push(examine_file(entry, question))
    }
  }

  // spare_linked comes last, since what the others spare may be a link itself.
  Embeds.of(findings, entries).spare(edit findings)
  spare_misprinted(edit findings, shown_folder)
  links.spare_namesakes(edit findings)
  prove every examine_file(_, _) returned examined {
    findings.any(finding => finding.is_same_or_spared(examined))
  }

  links.spare_linked(edit findings)
  prove every examine_file(_, _) returned link {
    every finding in findings {
      if link.needs(finding) { not finding.is_deletable() }
    }
  }

  findings.retain(has_line)
  findings.sort_by(finding => finding.name[..])
  findings
}
