import file_details
import system { FakeDisk }
import ./platform_table

fn disk_with_sources() -> FakeDisk {
  var disk = FakeDisk.new()
  for path in ["src/a_plan9.go", "src/sub/b_windows.go"] {
    disk.files[path] = copy "package p".bytes
  }

  disk
}

with Fs, Disk, FileInfo, FileControl = disk_with_sources()

// Audits src for Linux, with Windows dropped.
fn findings() -> List<Finding> {
  all = platform_table.parse("linux | linux/amd64 | |\nwindows | windows/amd64 | |")
  audit("src", Question { kept: copy all[..1], dropped: copy all[1..], max_steps: 100 })
}

test "what can't be read is undecided" {
  file_details.chmod("src/a_plan9.go", 0)
  file_details.chmod("src/sub", 0)
  expect findings() == [
    undecided("a_plan9.go", "it can't be read: access is denied"),
    undecided("sub", "the folder can't be read: access is denied"),
  ]
}

test "a pipe isn't waited for" {
  file_details.make_pipe("src/a.go", 0o600)
  expect findings()[0] == undecided("a.go", "it isn't a regular file")
}

test "folders that Go passes over aren't entered" {
  folder = each("testdata", "_old", ".git")
  Fs.files["src/sub/{folder}/c_plan9.go"] = []
  expect findings().count(finding => finding.name.contains(folder)) == 1
  expect findings().any(finding => finding.name == "sub/{folder}" and finding.status == :skipped)
}

fn statuses() -> List<Text> {
  findings().map(finding => "{finding.name} {finding.status.name}")
}

test "a file that's compiled through a link is spared" {
  file_details.make_symlink("a_plan9.go", "src/x_linux.go")
  file_details.make_symlink("sub/b_windows.go", "src/y.go")
  expect statuses()
    == ["a_plan9.go undecided", "sub/b_windows.go undecided", "x_linux.go live", "y.go live"]
  expect findings()[0].explanation == "the link x_linux.go leads to the same file, and isn't dead"
}

test "a link is judged by its own name" {
  file_details.make_symlink("a_plan9.go", "src/x_aix.go")
  file_details.make_symlink("nowhere.go", "src/y.go")
  expect statuses()
    == ["a_plan9.go dead", "sub/b_windows.go stranded", "x_aix.go dead", "y.go undecided"]
}

test "a stranded link keeps its file from being dead today" {
  file_details.make_symlink("a_plan9.go", "src/x_windows.go")
  expect statuses()
    == ["a_plan9.go undecided", "sub/b_windows.go stranded", "x_windows.go stranded"]
}
