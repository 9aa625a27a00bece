import file_details

with audit

test "what can't be read is undecided" {
  file_details.chmod("src/a_plan9.go", 0)
  file_details.chmod("src/sub", 0)
  expect audited().findings.map(finding => finding.line("src")) == [
    "undecided\tsrc/a_plan9.go\tit can't be read: access is denied\n",
    "undecided\tsrc/sub\tthe folder can't be read: access is denied\n",
  ]
}

test "a pipe isn't waited for" {
  file_details.make_pipe("src/a.go", 0o600)
  expect audited().findings[0].line("src") == "undecided\tsrc/a.go\tit isn't a regular file\n"
}

test "what's in a folder that Go passes over gets no line" {
  folder = each("testdata", "_old", ".git")
  write("sub/{folder}/c_plan9.go")
  write("sub/{folder}/_inner/d.go")
  expect audited().findings.count(finding => finding.name.contains(folder)) == 1
  expect audited().findings
    .any(finding => finding.name == "sub/{folder}" and finding.status == :skipped)
}

test "tests and vendored files are judged, and only .go files" {
  for path in [
    "vendor/c.go", "testdata2/c_test.go", "cargo", "c.go.txt", "c_plan9.s", "d.go/e.go",
  ] {
    write(path, "package p")
  }

  expect audited().statuses() == [
    "a_plan9.go dead",
    "d.go/e.go live",
    "sub/b_windows.go stranded",
    "testdata2/c_test.go live",
    "vendor/c.go live",
  ]
}
