import ./condition { Condition }
import ./formulas { Formula }
import ./platforms { Platform }

fn linux_with(custom: [Text]) -> Platform {
  listed = Map.of(custom, tag => (tag, platforms.Setting.custom))
  Platform { name: "linux", system: "linux", architecture: "amd64", listed }
}

// On `linux_with(["a", "b", "c"])`, linux is on, windows is off and cgo is unstated.
type Name = a | b | c | linux | windows | cgo

fn is_true_on_linux(formula: Formula<Name>, on: [Text]) -> Bool {
  formula.is_true(Name.all.filter(tag => tag == :linux or on.has(tag.name)))
}

fn subsets(tags: [Text]) -> List<List<Text>> {
  var found: List<List<Text>> = [[]]
  for tag in tags { found += found.map(subset => subset + [tag]) }
  found
}

test "the search agrees with a truth table" (
  first: Formula<Name>,
  second: Formula<Name>,
  third: Formula<Name>,
) {
  formula: Formula<Name> = :all(first, :all(second, third))
  condition = formula.condition()
  match search(condition, linux_with(["a", "b", "c"]), 14) {  // 14 steps try all of three tags.
    :builds(on) => expect is_true_on_linux(formula, on) and is_true_on_linux(formula, on + ["cgo"])
    :ruled_out =>
      expect not subsets(["a", "b", "c", "cgo"]).any(on => is_true_on_linux(formula, on))
    :unsettled(tags) => expect tags == ["cgo"] and condition.tags().has("cgo")
    :out_of_steps => panic("the search repeated itself")
  }
}

test "an unstated tag only matters if nothing else decides" {
  linux = linux_with(["a"])
  expect search(:either(:tag("cgo"), :tag("a")), linux, 9) == :builds(["a"])
  expect search(:both(:tag("cgo"), :tag("windows")), linux, 9) == :ruled_out
  expect search(:both(:tag("cgo"), :tag("a")), linux, 9) == :unsettled(["cgo"])
  expect search(:negated(:tag("cgo")), linux, 9) == :unsettled(["cgo"])
}

test "an example leaves tags off where it can" {
  expect search(:either(:tag("a"), :negated(:tag("b"))), linux_with(["a", "b"]), 9) == :builds([])
}

test "a search that's cut short rules nothing out" {
  contradiction = Condition.both(:tag("a"), :negated(:tag("a")))
  expect search(contradiction, linux_with(["a"]), each(0, 1)) == :out_of_steps
  expect search(contradiction, linux_with(["a"]), 2) == :ruled_out
}

test "a contradiction is found without trying the tags that don't matter" {
  var hard = Condition.both(:tag("z"), :negated(:tag("z")))
  for n in 0..40 { hard = :both(:either(:tag("x{n}"), :tag("y{n}")), hard) }
  expect search(hard, linux_with(hard.tags()), 2) == :ruled_out
}

test "tags that exclude each other are chosen without backtracking" {
  // Each of 8 parts needs one of 8 slots, and no two may share.
  var whole = Condition.constant(true)
  for part in 0..8 {
    var some_slot = Condition.constant(false)
    for slot in 0..8 {
      some_slot = :either(some_slot, :tag("t{part}_{slot}"))
      for other in 0..part {
        whole = :both(whole, :negated(:both(:tag("t{part}_{slot}"), :tag("t{other}_{slot}"))))
      }
    }

    whole = :both(whole, some_slot)
  }

  expect search(whole, linux_with(whole.tags()), 64) is :builds(on) and on.size == 8
}
