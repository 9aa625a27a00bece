// The files that Go builds a package from: .go files, and their companions in other languages.
import io

pub type Companion =
  | plain   // assembly for Go's own assembler, or a header
  | cgo     // Go hands it to another compiler, and only if cgo is on.
  | object  // It's linked as it is, and Go never looks inside.

table by_ending(ending: Str) -> Companion? {
  "s" or "h" or "hh" or "hpp" or "hxx" => :plain
  "S" or "sx" or "c" or "cc" or "cpp" or "cxx" or "m" => :cgo
  "f" or "F" or "for" or "f90" or "swig" or "swigcxx" => :cgo
  "syso"                               => :object
  else                                 => none
}

pub fn companion(name: Str) -> Companion? { by_ending(try name.cut_last('.').1) }

pub fn is_companion(name: Str) -> Bool { companion(name) is not none }

// Returns none unless the path leads to a regular file that can be read. A pipe isn't waited for.
pub fn contents(path: Path) -> List<u8>? {
  claim if result is some(bytes) {
    any io.read(read, _) returned found { read == path and found == bytes }
  }

  target = io.stat(path) catch _ { return none }
  if target?.kind != :file { return none }
  io.read(path) catch _ { return none }
}
