// Keeps track of which file to name in an explanation, when many could be.

// The first two of some paths, in the report's order. That's enough to find the first one that
// isn't a file's own.
pub type FirstTwo { pub readonly paths: List<Text> }
  claim @paths.size <= 1 or (@paths.size == 2 and @paths[0] != @paths[1])

pub fn FirstTwo.new() -> FirstTwo { FirstTwo { paths: [] } }

pub spec fn FirstTwo.has_other_than(self, own: Text) -> Bool {
  any path in @paths { path != own }
}

// Returns whether there are more than before.
pub fn FirstTwo.add(edit self, path: Text) -> Bool {
  claim every own: Text {
    if path != own or (old self).has_other_than(own) { @has_other_than(own) }
  }

  size_before = @paths.size
  @paths.push_unique(path)
  @paths.sort()
  @paths.truncate(2)
  @paths.size > size_before
}

pub fn FirstTwo.other_than(self, own: Str) -> Text? { @paths.first_where(path => path != own) }
