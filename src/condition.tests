const sample: Condition =
  :both(:either(:tag("linux"), :tag("darwin")), :negated(:both(:tag("cgo"), :tag("linux"))))

expect sample.written() == "(linux || darwin) && !(cgo && linux)"
expect sample.tags() == ["linux", "darwin", "cgo"]

test "assuming a tag folds away what it decides" {
  expect sample.assuming("linux", true).written() == "!cgo"
  expect sample.assuming("linux", false).written() == "darwin"
  expect sample.assuming("linux", true).assuming("cgo", true) == :constant(false)
  expect sample.assuming("windows", true) == sample
}
