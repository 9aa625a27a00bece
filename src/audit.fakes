// A source folder named src on a fake disk, for the tests that say `with audit`.
import system { FakeDisk }
import ./left_out { LeftOut }
import ./sample_tables { scope_of }

// The first file is dead and the second is stranded, until a test adds something that spares them.
fn disk_with_sources() -> FakeDisk {
  var disk = FakeDisk.new()
  for path in ["src/a_plan9.go", "src/sub/b_windows.go"] {
    disk.files[path] = copy "package p".bytes
  }

  disk
}

with Fs, Disk, FileInfo, FileControl = disk_with_sources()

pub fn write(name: Str, contents: Str = "") { Fs.files["src/{name}"] = copy contents.bytes }

// Writes a file that has one //go:embed line.
pub fn write_embedder(name: Str, patterns: Str, top: Str = "package p\nimport \"embed\"") {
  write(name, "{top}\n//go:embed {patterns}\nvar files embed.FS")
}

pub data Report { findings: List<Finding> }

// Audits src for Linux, with Windows dropped and cgo unstated. Only `all_sources` judges
// companions.
pub fn audited(all_sources: Bool = false, leave_out: [Text] = []) -> Report {
  scope = scope_of("linux | linux/amd64 | |\nwindows | windows/amd64 | |", drop: 1)
  question = Question { scope, all_sources, left_out: LeftOut.of(leave_out) }
  Report { findings: audit("src", "src", question) }
}

// Returns each line's name and status, as in "a_plan9.go dead".
pub fn Report.statuses(self) -> List<Text> {
  @findings.map(finding => "{finding.name} {finding.status.name}")
}

// Returns a status and its explanation, as in "undecided: main.go embeds it", or else "no line".
pub fn Report.explained(self, name: Str) -> Text {
  finding = @findings.first_where(found => found.name == name) else return "no line"
  "{finding.status.name}: {finding.explanation}"
}

pub fn Report.status_of(self, name: Str) -> Text { @explained(name).cut(':').0 }
