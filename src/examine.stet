// Judges one file or link, before anything spares it.
import file_details
import io
import system
import ./condition { Condition }
import ./explain
import ./findings { Finding, Status, base_name, undecided }
import ./go_syntax { GoSyntax }
import ./needs { Needs }
import ./packages { GoFile, Package, is_dead_beside, is_valid_beside }
import ./scope { Scope }
import ./selection { Question, is_in_package }
import ./sources { is_companion }
import ./verdicts { Example, Verdict, is_dead }

// Whether a finding is true of a file that has this condition.
spec fn is_true_of(finding: Finding, condition: Condition, scope: Scope) -> Bool {
  match finding.status {
    :dead => is_dead(condition, scope.kept) and is_dead(condition, scope.dropped)
    :stranded => is_dead(condition, scope.kept)
    :live => any example: Example {
      example.is_valid(condition, scope.kept)
        and finding.explanation == explain.example_text(example)
    }
    :undecided => true
    :skipped => false
  }
}

// The same for a companion, in a folder that has these Go files.
spec fn is_true_beside(finding: Finding, own: Condition, go_files: [GoFile], scope: Scope) -> Bool {
  match finding.status {
    :dead =>
      is_dead_beside(own, go_files, scope.kept) and is_dead_beside(own, go_files, scope.dropped)
    :stranded => is_dead_beside(own, go_files, scope.kept)
    :live => any example: Example {
      is_valid_beside(example, own, go_files, scope.kept)
        and finding.explanation == explain.example_text(example)
    }
    :undecided => true
    :skipped => false
  }
}

spec fn is_true_in(finding: Finding, own: Condition, package: read Package?, scope: Scope) -> Bool {
  match package {
    none => is_true_of(finding, own, scope)
    some(beside) => is_true_beside(finding, own, beside.go_files, scope)
  }
}

spec fn suits(package: read Package?, scope: Scope) -> Bool {
  if package is some(beside) { beside.is_for(scope) }
}

spec fn stands_for(status: Status, verdict: Verdict) -> Bool {
  match verdict {
    :live(_) => status is :live
    :dead => status is :dead
    :stranded(_) => status is :stranded
    :undecided(_) => status is :undecided
  }
}

fn advise(name: Str, file: Needs, package: read Package?, scope: Scope) -> Finding {
  proved require suits(package, scope)
  claim result.name == name and is_true_in(result, file.condition(), package, scope)

  // No verdict is passed off as another, or as undecided.
  claim match package {
    none => stands_for(result.status, verdicts.judge(file.condition(), scope))
    some(beside) => stands_for(result.status, beside.judge(file.condition(), scope))
  }

  own = file.condition()
  alone = verdicts.judge(own, scope)
  verdict = match package {
    none => copy alone
    some(beside) => beside.judge(own, scope)
  }

  status: Status = match verdict {
    :live(_) => :live
    :dead => :dead
    :stranded(_) => :stranded
    :undecided(_) => :undecided
  }

  explanation = explain.verdict(verdict, alone, file, scope)
  Finding {
    name,
    status,
    explanation: explanation.text,
    has_tag_caution: explanation.has_tag_caution,
  }
}

fn examine_source(name: Str, source: [u8], package: read Package?, scope: Scope) -> Finding {
  proved require suits(package, scope)

  finding = advise(name, Needs.of(base_name(name), source), package, scope) catch e {
    undecided(name, e.message())
  }

  if finding.counts_as() == :dead { return finding }

  // Most files never mention embed, and needn't be sent to Go again.
  if is_companion(name) or not source.contains("embed") { return finding }

  Finding { ..finding, embed_patterns: GoSyntax.embed_patterns(source) }
}

// Go judges a symbolic link by the link's own name, and the contents that it leads to.
pub fn examine_file(entry: io.WalkEntry, package: read Package?, question: Question) -> Finding {
  proved require suits(package, question.scope)
  claim result.name == entry.name and result.is_link == (entry.stat.kind is :link)
  claim result.has_line
    == (is_in_package(entry.name, package) and not question.left_out.hides(entry.name))

  // Whatever its status, a source file's finding says which file it is, if that could be found.
  claim if question.covers(entry.name) { io.stat(entry.path) called }
  claim every io.stat(_) returned found {
    result.file == found.map(target => (target.device, target.inode))
  }

  // A link that wasn't followed says which name it ends in.
  claim not result.is_link
    or io.stat returned _
    or any target_name(link) returned name { link == entry.path and result.lost_target == name }

  // A file is undecided unless it was read, or is an object, and its condition was found. Then the
  // advice is true.
  claim result.status is :undecided
    or any Needs.of(name, source) returned file {
      name == base_name(entry.name)
        and (sources.companion(entry.name) is some(:object)
          or any io.read(path, _) returned contents { path == entry.path and contents == source })
        and is_true_in(result, file.condition(), package, question.scope)
    }

  // A link with any other name only matters as a step on the way from one that Go compiles.
  finding = if question.covers(entry.name) {
    examine_target(entry, package, question.scope)
  } else {
    not_followed(entry, "it isn't a source file")
  }

  Finding {
    ..finding,
    is_link: entry.stat.kind == :link,
    has_line: question.gives_line(entry.name, package),
  }
}

// Examines the file that the entry is, or that it leads to.
fn examine_target(entry: io.WalkEntry, package: read Package?, scope: Scope) -> Finding {
  proved require suits(package, scope)

  found = io.stat(entry.path) catch e { return not_followed(entry, why_unreadable(e)) }
  target = found else return undecided(entry.name, "it leads to no file")
  finding = if target.kind != :file {
    undecided(entry.name, "it isn't a regular file")
  } else if sources.companion(entry.name) == :object {
    examine_source(entry.name, "", package, scope)
  } else {
    examine_source(entry.name, io.read(entry.path), package, scope) catch e {
      undecided(entry.name, why_unreadable(e))
    }
  }

  Finding { ..finding, file: (target.device, target.inode) }
}

fn why_unreadable(error: io.Error) -> Text { "it can't be read: {error.reason}" }

fn not_followed(entry: io.WalkEntry, explanation: Str) -> Finding {
  lost_target = if entry.stat.kind == :link { target_name(entry.path) } else { none }
  Finding { ..undecided(entry.name, explanation), lost_target }
}

// Returns the last name in the path that a link holds, unless even that can't be read.
fn target_name(link: Path) -> Text? {
  target = file_details.link_target(link) catch _ { return none }
  "{base_name(system.decode_file_name(target))}"
}
