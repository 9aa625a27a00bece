// Tables of platforms that several modules' tests share.
import ./platform_table
import ./scope { Scope }

// cgo is unstated for linux, off for mac and on for windows.
pub const three_platforms = """
  linux   | linux/amd64   |      | a b
  mac     | darwin/arm64  | !cgo | a
  windows | windows/amd64 | cgo  |
  """

// The last `drop` platforms of the table are dropped.
pub fn scope_of(rows: Str, drop: Size = 0, max_steps: Size = 100) -> Scope {
  all = platform_table.parse(rows)
  Scope { kept: copy all[..all.size - drop], dropped: copy all[all.size - drop..], max_steps }
}
