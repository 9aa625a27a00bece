// The satisfiability search: can any choice of a platform's custom tags satisfy a condition?
//
// It assumes one tag at a time, simplifies, and backtracks when the condition becomes false.
import ./condition { Condition }
import ./platforms { Platform }

pub type Outcome =
  | builds(List<Text>)  // with these custom tags on, and the others off
  | ruled_out
  | unsettled(List<Text>)  // The answer hangs on these unstated tags.
  | out_of_steps

// Whether every build that the platform allows makes the condition false.
pub spec fn never_builds(condition: Condition, platform: Platform) -> Bool {
  every build: Set<Text> {
    if platform.allows(build) { not condition.holds(build) }
  }
}

// Whether `switched_on` are custom tags, and switching on just those makes the condition true,
// however Go sets the unstated tags.
pub spec fn is_example(condition: Condition, platform: Platform, switched_on: [Text]) -> Bool {
  (every tag in switched_on { platform.setting(tag) is :custom }) and every build: Set<Text> {
    if platform.allows(build) and switches_on(build, platform, switched_on) {
      condition.holds(build)
    }
  }
}

spec fn switches_on(build: Set<Text>, platform: Platform, switched_on: [Text]) -> Bool {
  every tag: Text {
    if platform.setting(tag) is :custom { build.has(tag) == switched_on.has(tag) }
  }
}

// A step is one value tried for one tag.
pub fn search(condition: Condition, platform: Platform, max_steps: Size) -> Outcome {
  claim if result is :ruled_out { never_builds(condition, platform) }
  claim if result is :builds(switched_on) { is_example(condition, platform, switched_on) }
  claim terminates

  var steps_left = max_steps
  explore(left_open(condition, platform), platform, edit steps_left)
}

// Returns what's left of the condition once the tags that the platform fixes are filled in.
pub fn left_open(condition: Condition, platform: Platform) -> Condition {
  claim every build: Set<Text> {
    if platform.allows(build) { result.holds(build) == condition.holds(build) }
  }

  var rest = condition
  for tag in condition.tags() {
    match platform.setting(tag) {
      :on => rest = rest.assuming(tag, true)
      :off => rest = rest.assuming(tag, false)
      :custom | :unstated => {}
    }
  }

  rest
}

// Whether the build agrees with `switched_on` about each custom tag that the condition mentions.
spec fn follows(
  build: Set<Text>,
  condition: Condition,
  platform: Platform,
  switched_on: [Text],
) -> Bool {
  every tag: Text {
    if condition.mentions(tag) and platform.setting(tag) is :custom {
      build.has(tag) == switched_on.has(tag)
    }
  }
}

fn explore(condition: Condition, platform: Platform, edit steps_left: Size) -> Outcome {
  claim if result is :ruled_out {
    every build: Set<Text> { not condition.holds(build) }
  }

  claim if result is :builds(switched_on) {
    every tag in switched_on { condition.mentions(tag) and platform.setting(tag) is :custom }
  }

  claim if result is :builds(switched_on) {
    every build: Set<Text> {
      if follows(build, condition, platform, switched_on) { condition.holds(build) }
    }
  }

  claim if result is :out_of_steps { steps_left == 0 }
  claim steps_left <= old steps_left
  decreases steps_left

  if condition is :constant(value) {
    return if value { :builds([]) } else { :ruled_out }
  }

  guess = best_guess(condition, true, platform) else return :unsettled(condition.tags())

  var outcome = Outcome.ruled_out
  for is_on in [guess.is_on, not guess.is_on] {
    if steps_left == 0 { return :out_of_steps }
    steps_left -= 1
    match explore(condition.assuming(guess.tag, is_on), platform, edit steps_left) {
      :builds(others) => return :builds(if is_on { [guess.tag] + others } else { others })
      :ruled_out => {}
      :unsettled(tags) => outcome = :unsettled(tags)
      :out_of_steps => return :out_of_steps
    }
  }

  outcome
}

// A value to try for a tag, which is one of `alternatives` ways to satisfy part of a condition.
type Guess { tag: Text, is_on: Bool, alternatives: Int }

// Forced tags come first. Next come the parts that need a tag switched on, since leaving tags off
// satisfies the others. Among equals, fewer alternatives make a wrong guess fail sooner.
fn Guess.rank(self) -> (Bool, Bool, Int) { (@alternatives > 1, not @is_on, @alternatives) }

// Picks a custom tag that helps to make the condition equal `wanted`.
fn best_guess(condition: Condition, wanted: Bool, platform: Platform) -> Guess? {
  claim if result is some(guess) {
    condition.mentions(guess.tag) and platform.setting(guess.tag) is :custom
  }

  match condition {
    :constant(_) => none
    :tag(tag) => if platform.setting(tag) is :custom {
      Guess { tag, is_on: wanted, alternatives: 1 }
    } else {
      none
    }
    :negated(inner) => best_guess(inner, not wanted, platform)
    :both(left, right) | :either(left, right) => {
      first = best_guess(left, wanted, platform) else return best_guess(right, wanted, platform)
      second = best_guess(right, wanted, platform) else return first
      needs_both = (condition is :both(_, _)) == wanted
      if needs_both {
        return if second.rank() < first.rank() { second } else { first }
      }

      // Leaving a tag off is preferred, since that makes for a simpler example.
      alternatives = first.alternatives + second.alternatives
      Guess { ..(if first.is_on and not second.is_on { second } else { first }), alternatives }
    }
  }
}
