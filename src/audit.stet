// Goes through a source folder, and reports on each Go file in it, and on their companions if
// asked.
import io
import ./embeds { Embeds }
import ./examine { examine_file }
import ./findings { Finding, base_name, undecided }
import ./includes { Includes }
import ./package_reader { package_of, read_packages }
import ./selection { Question, is_in_package, why_skipped }
import ./sparing

spec fn is_examined(finding: Finding) -> Bool {
  finding.status is :undecided | :skipped
    or any examine_file(_, _, _) returned examined { examined == finding }
}

// Returns the findings in order of name, for a report whose paths begin with `shown_folder`. Fails
// only if the folder itself can't be read, or one that's to be left out isn't found in it.
pub fn audit(folder: Path, shown_folder: Str, question: Question) -> List<Finding> {
  // All advice comes unchanged from examining that file in this folder, with this question.
  claim if succeeds {
    every finding in result { is_examined(finding) }
  }

  // Every Go file in the listing is examined, unless Go passes over its folder. It's then reported,
  // unless it's left out.
  claim if succeeds {
    any io.walk(_, _, _) returned entries {
      every entry in entries {
        if entry.stat.kind is not :folder and is_in_package(entry.name, none) {
          examine_file(entry, _, _) returned _
        }
      }
    }
  }

  claim if succeeds {
    every examine_file(_, _, _) returned examined {
      if examined.has_line { result.any(finding => finding.is_same_or_spared(examined)) }
    }
  }

  // No file that's left out is judged, and each folder that's left out is one in the listing.
  claim if succeeds {
    every finding in result {
      if finding.status is :live | :dead | :stranded { not question.left_out.hides(finding.name) }
    }
  }

  claim if succeeds {
    any io.walk(_, _, _) returned entries { question.left_out.is_among(entries) }
  }

  // Deleting the dead and stranded files breaks no link, except a dead one that has a line.
  claim if succeeds {
    any io.walk(_, _, _) returned entries {
      every entry in entries {
        if entry.stat.kind is :link { examine_file(entry, _, _) returned _ }
      }
    }
  }

  claim if succeeds {
    every examine_file(_, _, _) returned link {
      every finding in result {
        if link.is_link_keeping(finding) or link.lost_target == base_name(finding.name) {
          finding.status is not :dead | :stranded
        }
      }
    }
  }

  // No advice is to delete a file that's found to be embedded by any of those that were examined.
  claim if succeeds {
    any Embeds.of(embedders, _) returned found {
      (every examine_file(_, _, _) returned examined { embedders.has(examined) })
        and every finding in result { not found.forbids(finding) }
    }
  }

  // Nor to delete one that's found to be included.
  claim if succeeds and question.all_sources {
    any Includes.of(_, _) returned found {
      every finding in result { not found.forbids(finding) }
    }
  }

  claim if succeeds {
    every finding in result {
      if finding.is_deletable() { finding.is_printed_exactly(shown_folder) }
    }
  }

  // A companion is judged with the package that was read for its own folder.
  claim before examine_file(entry, package, _) {
    any read_packages(listed, _) returned packages {
      (any io.walk(_, _, _) returned entries { entries == listed })
        and package == package_of(entry.name, packages)
    }
  }

  claim before examine_file(entry, _, asked) {
    identical(asked, question)
      and any io.walk(top, _, _) returned entries { top == folder and entries.has(entry) }
  }

  // Go can import a package from a skipped folder, so the links in one count too.
  var findings = List<Finding>()
  entries = io.walk(folder, enter: _ => true, on_failure: (name, e) => {
    invariant every finding in findings { finding.status is :undecided }

    findings.push(undecided(name, "the folder can't be read: {e.reason}"))
  })

  question.left_out.check(entries)
  packages = read_packages(entries, question)
  for at, entry in entries {
    invariant every examine_file(_, _, _) returned examined { findings.has(examined) }
    invariant every done in entries[..at] {
      if done.stat.kind is :link
          or (done.stat.kind is not :folder
            and is_in_package(done.name, package_of(done.name, packages))) {
        examine_file(done, _, _) returned _
      }
    }

    invariant every finding in findings { is_examined(finding) }
    invariant every finding in findings {
      if finding.has_line and finding.status is :live | :dead | :stranded {
        not question.left_out.hides(finding.name)
      }
    }

    package = package_of(entry.name, packages)
    if entry.stat.kind == :folder {
      if why_skipped(entry.name, question.left_out) is some(explanation) {
        findings.push(Finding { name: entry.name, status: :skipped, explanation })
      }
    } else if entry.stat.kind == :link or is_in_package(entry.name, package) {
      // A file that's left out is examined too, since it may embed a link to one that isn't.
      findings.push(examine_file(entry, package, question))
    }
  }

  sparing.spare_all(edit findings, entries, shown_folder, question.all_sources)
  findings.retain(finding => finding.has_line)
  findings.sort_by(finding => finding.name[..])
  findings
}
