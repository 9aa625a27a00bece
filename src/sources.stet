// The files that Go builds a package from: .go files, and their companions in other languages.

pub type Companion =
  | plain   // assembly for Go's own assembler, or a header
  | cgo     // Go hands it to another compiler, and only if cgo is on.
  | object  // It's linked as it is, and Go never looks inside.

table by_ending(ending: Str) -> Companion? {
  "s" or "h" or "hh" or "hpp" or "hxx" => :plain
  "S" or "sx" or "c" or "cc" or "cpp" or "cxx" or "m" => :cgo
  "f" or "F" or "for" or "f90" or "swig" or "swigcxx" => :cgo
  "syso"                               => :object
  else                                 => none
}

pub fn companion(name: Str) -> Companion? { by_ending(try name.cut_last('.').1) }
