// unbuilt SOURCE PLATFORMS [--drop NAME]... [--max-steps N] [--all-sources] [--leave-out FOLDER]...
//
// Prints a line for each Go file below SOURCE, which says whether any platform would compile it.
import cli
import io
import system
import ./audit
import ./findings { Finding, Status }
import ./left_out { LeftOut, NoSuchFolder, is_bare, is_inside, spells }
import ./platform_table
import ./platforms { Platform }
import ./scope { Scope }
import ./selection { Question }

// It changes no file, and runs no other program that could.
claim never uses files except [files.read]
claim never uses programs

// Only the findings and --help go to standard output.
claim never uses Stdout except [print_findings, cli.read, cli.report]

// Finds Go files that none of your supported platforms would compile.
data Options {
  source: cli.File,
  platforms: cli.File,
  drop: List<Text>,          // show what dropping this platform would strand
  max_steps: Size = 10_000,  // give up on a file and platform after this many guesses
  all_sources: Bool,         // judge assembly, C and other such files too
  leave_out: List<Text>,     // leave this folder below SOURCE out of the report
}

Options is cli.Cli {
  source as "SOURCE",
  platforms as "PLATFORMS",
  drop as "--drop NAME",
  max_steps as "--max-steps N",
  leave_out as "--leave-out FOLDER"
}

type BadInput { message: Text }

fn split(all: [Platform], drop: [Text], max_steps: Size) -> Scope {
  // Every platform is searched, and is only dropped if it was named.
  claim if succeeds {
    every platform in all {
      side = if drop.has(platform.name) { result.dropped } else { result.kept }
      side.any(other => identical(other, platform))
    }
  }

  // No example can come from outside the table, and a live one can't come from a dropped platform.
  claim if succeeds {
    every platform in result.kept {
      all.any(other => identical(other, platform)) and not drop.has(platform.name)
    }
  }

  claim if succeeds {
    every platform in result.dropped {
      all.any(other => identical(other, platform)) and drop.has(platform.name)
    }
  }

  // A misspelled name is refused, and nothing else is.
  claim succeeds == every name in drop { all.any(platform => platform.name == name) }

  for name in drop {
    if not all.any(platform => platform.name == name) {
      fail BadInput { message: "there's no platform named {name} to drop" }
    }
  }

  Scope {
    kept: all.filter(platform => not drop.has(platform.name)),
    dropped: all.filter(platform => drop.has(platform.name)),
    max_steps,
  }
}

fn read_question(options: Options) -> Question {
  // The question is about the whole table that's in the file, and the options that were given.
  claim if succeeds {
    any io.read_text(path, _) returned text {
      path == options.platforms.path()
        and platform_table.parse(text) returns all
        and split(all, options.drop, options.max_steps) returns scope
        and identical(result, Question {
          scope,
          all_sources: options.all_sources,
          left_out: LeftOut.of(options.leave_out),
        })
    }
  }

  text = io.read_text(options.platforms.path()) catch e { fail BadInput { message: e.unquoted() } }
  all = platform_table.parse(text) catch e {
    fail BadInput { message: "{options.platforms.text()}: {e.message()}" }
  }

  Question {
    scope: split(all, options.drop, options.max_steps),
    all_sources: options.all_sources,
    left_out: LeftOut.of(options.leave_out),
  }
}

fn summary(findings: [Finding], has_drop: Bool) -> Text {
  shown = Status.all.filter(status => status != :skipped and (status != :stranded or has_drop))
  shown
    .map(status => "{findings.count(finding => finding.status == status)} {status.name}")
    .join(", ")
}

fn report_error(exit_code: u8, message: Str) -> u8 {
  io.report(exit_code, "unbuilt: {system.unquoted_line(message)}")
}

fn print_findings(findings: [Finding], folder: Str) {
  claim if succeeds {
    io.printed() == findings.flat_map(finding => finding.line(folder).bytes)
  }

  io.with_stdout(print => {
    for finding in findings { print(finding.line(folder)) }
  })
}

fn main() -> u8 {
  // Apart from --help, it only exits with 0 or 1 if the findings were printed, once and in full.
  claim if result <= 1 { print_findings returned _ or cli.read<Options> failed _ }
  claim print_findings.calls.size <= 1

  // People delete by the path on a dead or a stranded line, so it has to be that file's.
  claim before print_findings(printed, shown) {
    every finding in printed {
      if finding.is_deletable() { finding.is_printed_exactly(shown) }
    }
  }

  // No file in a folder that --leave-out names is offered for deletion.
  claim before print_findings(printed, _) {
    any cli.read<Options>(_, _, _, _, _) returned options {
      every typed in options.leave_out {
        every folder: Text {
          if is_bare(folder) and spells(typed, folder) {
            every finding in printed {
              not (finding.is_deletable() and is_inside(finding.name, folder))
            }
          }
        }
      }
    }
  }

  // What's printed is the audit of the folder, the table and the options on the command line.
  claim before print_findings(printed, shown) {
    any cli.read<Options>(_, _, _, _, _) returned options {
      shown == options.source.text() and any audit.audit(folder, _, question) returned findings {
        folder == options.source.path()
          and findings == printed
          and any read_question(given) returned asked {
            identical(given, options) and identical(asked, question)
          }
      }
    }
  }

  options = cli.read<Options>("unbuilt") catch e { return cli.report(e) }
  question = read_question(options) catch e { return report_error(2, e.message) }
  findings = audit.audit(options.source.path(), options.source.text(), question) catch e {
    return report_error(2, match e {
      io.Error(error) => error.unquoted()
      NoSuchFolder(folder) =>
        "--leave-out {folder.typed}: it names no folder below the source folder"
    })
  }

  print_findings(findings, options.source.text()) catch e {
    return report_error(3, "the output is incomplete: {e.unquoted()}")
  }

  io.print_error(summary(findings, has_drop: not question.scope.dropped.is_empty()))
  if findings.any(finding => finding.status == :undecided) { 1 } else { 0 }
}
