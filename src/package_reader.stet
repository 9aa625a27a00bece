// Reads the Go files of each folder whose companions are to be judged.
import io
import ./findings { base_name, folder_of }
import ./needs { Needs }
import ./packages { GoFile, Package }
import ./selection { Question, is_in_skipped_folder }
import ./sources { is_companion }

fn read_go_file(entry: io.WalkEntry) -> GoFile {
  // Its condition is only known if it was found from this file's own name and contents.
  claim if result.condition is some(known) {
    any Needs.of(name, source) returned file {
      name == base_name(entry.name)
        and (any io.read(path, _) returned contents { path == entry.path and contents == source })
        and known == file.condition()
    }
  }

  name = base_name(entry.name)
  source = sources.contents(entry.path) else return GoFile { name, condition: none }
  GoFile { name, condition: Needs.of(name, source).condition() catch _ { none } }
}

fn is_go_file(entry: io.WalkEntry) -> Bool {
  entry.stat.kind != :folder and entry.name.ends_with(".go")
}

// Whether the Go files were read from entries in this folder, and there's at least one.
spec fn come_from(go_files: [GoFile], folder: Text, entries: [io.WalkEntry]) -> Bool {
  not go_files.is_empty() and every file in go_files {
    any read_go_file(entry) returned read {
      read == file and entries.has(entry) and is_go_file(entry) and folder_of(entry.name) == folder
    }
  }
}

spec fn is_read_into(entry: io.WalkEntry, go_files: [GoFile]) -> Bool {
  any read_go_file(read) returned file { read == entry and go_files.has(file) }
}

// Returns the package in each folder that has both a Go file and a companion that's to be judged.
pub fn read_packages(entries: [io.WalkEntry], question: Question) -> Map<Text, Package> {
  claim every _, package in result { package.is_for(question.scope) }

  // A package has every Go file of its folder, and no others.
  claim every folder, package in result { come_from(package.go_files, folder, entries) }
  claim every entry in entries {
    if is_go_file(entry) and result.get(folder_of(entry.name)) is some(package) {
      is_read_into(entry, package.go_files)
    }
  }

  if not question.all_sources { return Map() }

  var wanted = Set<Text>()
  for entry in entries {
    if is_companion(entry.name) and not is_in_skipped_folder(entry.name) {
      wanted.add(folder_of(entry.name))
    }
  }

  var go_files = Map<Text, List<GoFile>>()
  for at, entry in entries {
    invariant every folder, files in go_files {
      wanted.has(folder) and come_from(files, folder, entries)
    }

    invariant every done in entries[..at] {
      if is_go_file(done) and wanted.has(folder_of(done.name)) {
        go_files.get(folder_of(done.name)) is some(files) and is_read_into(done, files)
      }
    }

    if is_go_file(entry) and wanted.has(folder_of(entry.name)) {
      go_files.get_or_insert(folder_of(entry.name), []).push(read_go_file(entry))
    }
  }

  var packages = Map<Text, Package>()
  for folder, files in go_files { packages[folder] = Package.of(files, question.scope) }

  packages
}

pub fn package_of(name: Str, packages: Map<Text, Package>) -> read Package? {
  from packages
  claim if result is some(package) { packages.get(folder_of(name)) == package }

  if is_companion(name) { packages.get(folder_of(name)) } else { none }
}
