// unbuilt SOURCE PLATFORMS [--drop NAME]... [--max-steps N]
//
// Prints a line for each Go file below SOURCE, which says whether any platform would compile it.
import cli
import io
import system
import ./audit { Finding, Question, Status }
import ./platform_table

// Finds Go files that none of your supported platforms would compile.
data Options {
  source: cli.File,
  platforms: cli.File,
  drop: List<Text>,          // show what dropping this platform would strand
  max_steps: Size = 10_000,  // give up on a file and platform after this many guesses
}

Options is cli.Cli {
  source as "SOURCE", platforms as "PLATFORMS", drop as "--drop NAME", max_steps as "--max-steps N"
}

type BadInput { message: Text }

fn read_question(options: Options) -> Question {
  text = io.read_text(options.platforms.path()) catch e { fail BadInput { message: e.unquoted() } }
  all = platform_table.parse(text) catch e {
    fail BadInput { message: "{options.platforms.text()}: {e.message()}" }
  }

  for name in options.drop {
    if not all.any(platform => platform.name == name) {
      fail BadInput { message: "there's no platform named {name} to drop" }
    }
  }

  Question {
    kept: all.filter(platform => not options.drop.has(platform.name)),
    dropped: all.filter(platform => options.drop.has(platform.name)),
    max_steps: options.max_steps,
  }
}

fn summary(findings: [Finding], has_drop: Bool) -> Text {
  shown = Status.all.filter(status => status != :skipped and (status != :stranded or has_drop))
  shown
    .map(status => "{findings.count(finding => finding.status == status)} {status.name}")
    .join(", ")
}

fn report_error(exit_code: u8, message: Str) -> u8 {
  io.report(exit_code, "unbuilt: {system.unquoted_line(message)}")
}

fn main() -> u8 {
  options = cli.read<Options>("unbuilt") catch e { return cli.report(e) }
  question = read_question(options) catch e { return report_error(2, e.message) }
  findings = audit.audit(options.source.path(), question) catch e {
    return report_error(2, e.unquoted())
  }

  io.with_stdout(print => {
    for finding in findings { print(finding.line(options.source.text())) }
  }) catch e {
    return report_error(3, "the output is incomplete: {e.unquoted()}")
  }

  io.print_error(summary(findings, has_drop: not question.dropped.is_empty()))
  if findings.any(finding => finding.status == :undecided) { 1 } else { 0 }
}
