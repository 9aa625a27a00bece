// A Boolean formula over build tags, which says when a file is compiled.

pub type Condition =
  | constant(Bool)
  | tag(Text)
  | negated(Condition)
  | both(Condition, Condition)
  | either(Condition, Condition)

// What a condition means: whether it's true in a build that has exactly these tags on.
pub spec fn Condition.holds(self, build: Set<Text>) -> Bool {
  match self {
    :constant(value) => value
    :tag(name) => build.has(name)
    :negated(inner) => not inner.holds(build)
    :both(left, right) => left.holds(build) and right.holds(build)
    :either(left, right) => left.holds(build) or right.holds(build)
  }
}

pub spec fn Condition.mentions(self, tag: Text) -> Bool {
  match self {
    :constant(_) => false
    :tag(name) => name == tag
    :negated(inner) => inner.mentions(tag)
    :both(left, right) | :either(left, right) => left.mentions(tag) or right.mentions(tag)
  }
}

// This and the next two build a node, and fold away any operand that's a constant.
fn negated(take inner: Condition) -> Condition {
  if inner is :constant(value) { :constant(not value) } else { :negated(inner) }
}

pub fn both(take left: Condition, take right: Condition) -> Condition {
  if left is :constant(value) {
    return if value { right } else { :constant(false) }
  }

  if right is :constant(value) {
    return if value { left } else { :constant(false) }
  }

  :both(left, right)
}

fn either(take left: Condition, take right: Condition) -> Condition {
  if left is :constant(value) {
    return if value { :constant(true) } else { right }
  }

  if right is :constant(value) {
    return if value { :constant(true) } else { left }
  }

  :either(left, right)
}

// Returns what's left to satisfy once `tag` is known to be on or off.
pub fn Condition.assuming(self, tag: Text, is_on: Bool) -> Condition {
  claim every build: Set<Text> {
    if build.has(tag) == is_on { result.holds(build) == @holds(build) }
  }

  claim every other: Text {
    if result.mentions(other) { @mentions(other) and other != tag }
  }

  match self {
    :constant(value) => :constant(value)
    :tag(name) => if name == tag { :constant(is_on) } else { :tag(name) }
    :negated(inner) => negated(inner.assuming(tag, is_on))
    :both(left, right) => both(left.assuming(tag, is_on), right.assuming(tag, is_on))
    :either(left, right) => either(left.assuming(tag, is_on), right.assuming(tag, is_on))
  }
}

// Returns each tag once, in the order that they first appear.
pub fn Condition.tags(self) -> List<Text> {
  var found = Set<Text>()
  @collect_tags(edit found)
  found.keys()
}

fn Condition.collect_tags(self, edit found: Set<Text>) {
  match self {
    :constant(_) => {}
    :tag(name) => found.add(name)
    :negated(inner) => inner.collect_tags(edit found)
    :both(left, right) | :either(left, right) => {
      left.collect_tags(edit found)
      right.collect_tags(edit found)
    }
  }
}

// Writes the condition as it would stand on a //go:build line.
pub fn Condition.written(self) -> Text {
  match self {
    :constant(value) => "{value}"
    :tag(name) => name
    :negated(inner) => "!" + inner.operand(is_bare: inner is :tag(_))
    :both(left, right) =>
      [left, right].map(side => side.operand(side is not :either(_, _))).join(" && ")
    :either(left, right) =>
      [left, right].map(side => side.operand(side is not :both(_, _))).join(" || ")
  }
}

fn Condition.operand(self, is_bare: Bool) -> Text {
  if is_bare { @written() } else { "({@written()})" }
}
