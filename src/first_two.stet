// Keeps track of which file to name in an explanation, when many could be.

// The first two of some paths, in the report's order. That's enough to find the first one that
// isn't a file's own.
pub type FirstTwo { pub readonly paths: List<Text> }

pub fn FirstTwo.new() -> FirstTwo { FirstTwo { paths: [] } }

// Returns whether there are more than before.
pub fn FirstTwo.add(edit self, path: Text) -> Bool {
  size_before = @paths.size
  @paths.push_unique(path)
  @paths.sort()
  @paths.truncate(2)
  @paths.size > size_before
}

pub fn FirstTwo.other_than(self, own: Str) -> Text? { @paths.first_where(path => path != own) }
