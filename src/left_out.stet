// The folders that --leave-out keeps out of the report.
import io

// Each folder's path below the source folder, and its name as it was typed.
pub type LeftOut { folders: Map<Text, Text> }

pub fn LeftOut.of(names: [Text]) -> LeftOut {
  var folders = Map<Text, Text>()
  for typed in names { folders[typed.trim_prefix("./").trim_suffix("/")] = typed }
  LeftOut { folders }
}

pub data NoSuchFolder { typed: Text }

// Fails unless each folder is among the entries. A walk follows no link, and lists only plain paths
// below its top, so this also refuses an absolute path, a `..` and the source folder itself.
pub fn LeftOut.check(self, entries: [io.WalkEntry]) {
  var listed = Set<Text>()
  for entry in entries {
    if entry.stat.kind == :folder { listed.add(entry.name) }
  }

  for folder, typed in @folders {
    if not listed.has(folder) { fail NoSuchFolder { typed } }
  }
}

pub fn LeftOut.has(self, folder: Str) -> Bool { @folders.has(folder) }

// Whether the path is inside one of the folders, at any depth.
pub fn LeftOut.hides(self, path: Str) -> Bool {
  for at, byte in path.bytes {
    if byte == '/' and @has(path[..at]) { return true }
  }

  false
}
