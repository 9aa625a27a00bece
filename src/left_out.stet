// The folders that --leave-out keeps out of the report.
import io

// Each folder's path below the source folder, and its name as it was typed.
pub type LeftOut { pub readonly folders: Map<Text, Text> }

// Whether `typed` is the folder's path, with or without a ./ before it and a / after it.
pub spec fn spells(typed: Text, folder: Text) -> Bool {
  typed == folder or typed == "./" + folder or typed == folder + "/" or typed == "./" + folder + "/"
}

// Whether a path has nothing left that could be taken for that ./ or that /.
pub spec fn is_bare(folder: Text) -> Bool {
  folder != "." and not folder.starts_with("./") and not folder.ends_with("/")
}

pub spec fn is_inside(path: Str, folder: Text) -> Bool { path.starts_with(folder + "/") }

fn folder_named(typed: Text) -> Text {
  claim spells(typed, result)
  claim every folder: Text {
    if is_bare(folder) and spells(typed, folder) { result == folder }
  }

  typed.trim_prefix("./").trim_suffix("/")
}

pub fn LeftOut.of(names: [Text]) -> LeftOut {
  // A folder is left out if it was named, and only then.
  claim every typed in names {
    every folder: Text {
      if is_bare(folder) and spells(typed, folder) { result.folders.has(folder) }
    }
  }

  claim every folder, typed in result.folders { names.has(typed) and spells(typed, folder) }

  var folders = Map<Text, Text>()
  for typed in names { folders[folder_named(typed)] = typed }
  LeftOut { folders }
}

pub data NoSuchFolder { typed: Text }

pub spec fn LeftOut.is_among(self, entries: [io.WalkEntry]) -> Bool {
  every folder, _ in @folders {
    any entry in entries { entry.name == folder and entry.stat.kind is :folder }
  }
}

// Fails unless each folder is among the entries. A walk follows no link, and lists only plain paths
// below its top, so this also refuses an absolute path, a `..` and the source folder itself.
pub fn LeftOut.check(self, entries: [io.WalkEntry]) {
  claim succeeds == @is_among(entries)

  var listed = Set<Text>()
  for at, entry in entries {
    invariant every done in entries[..at] {
      if done.stat.kind is :folder { listed.has(done.name) }
    }

    invariant every name in listed {
      any other in entries { other.name == name and other.stat.kind is :folder }
    }

    if entry.stat.kind == :folder { listed.add(entry.name) }
  }

  for folder, typed in @folders {
    if not listed.has(folder) { fail NoSuchFolder { typed } }
  }
}

pub fn LeftOut.has(self, folder: Str) -> Bool { @folders.has(folder) }

// Whether the path is inside one of the folders, at any depth.
pub fn LeftOut.hides(self, path: Str) -> Bool {
  claim result == any folder, _ in @folders { is_inside(path, folder) }

  for at, byte in path.bytes {
    if byte == '/' and @has(path[..at]) { return true }
  }

  false
}
