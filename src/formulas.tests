// Generated conditions, for comparing with truth tables. Each test chooses a variant for the tags,
// with few enough cases that they often repeat.
import ./condition { Condition }

pub type Formula<Tag: Equal + Shown> =
  | leaf(Tag)
  | no(Formula<Tag>)
  | all(Formula<Tag>, Formula<Tag>)
  | one(Formula<Tag>, Formula<Tag>)

pub fn Formula.condition(self) -> Condition {
  match self {
    :leaf(tag) => :tag("{tag}")
    :no(inner) => :negated(inner.condition())
    :all(left, right) => :both(left.condition(), right.condition())
    :one(left, right) => :either(left.condition(), right.condition())
  }
}

pub fn Formula.is_true(self, on: [Tag]) -> Bool {
  match self {
    :leaf(tag) => on.has(tag)
    :no(inner) => not inner.is_true(on)
    :all(left, right) => left.is_true(on) and right.is_true(on)
    :one(left, right) => left.is_true(on) or right.is_true(on)
  }
}
