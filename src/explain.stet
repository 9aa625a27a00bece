// Puts verdicts into words.
import ./condition { Condition }
import ./needs { Needs }
import ./platforms { Platform }
import ./scope { Scope }
import ./search
import ./verdicts { Doubt, Example, Verdict }

const no_go_file =
  "no Go file in its folder is compiled with it; CAUTION: tools other than Go may build it"

// has_tag_caution is about the cautions for a RiskyTag, and not the one in no_go_file.
pub data Explanation { text: Text, has_tag_caution: Bool = false }

// `alone` is the verdict from the file's own needs, which leaves out a companion's package.
pub fn verdict(verdict: Verdict, alone: Verdict, needs: Needs, scope: Scope) -> Explanation {
  claim if verdict is :live(example) { result.text == example_text(example) }

  all_kept = if scope.dropped.is_empty() { "every platform" } else { "every platform that's left" }
  match verdict {
    :live(example) => Explanation { text: example_text(example) }
    :dead => if alone is :dead {
      why_dead(needs, scope.kept + scope.dropped, "every platform")
    } else {
      Explanation { text: no_go_file }
    }
    :stranded(today) => {
      before = today.map(example => "built today on {example_text(example)}") else "undecided today"
      reason = if alone is :dead | :stranded(_) {
        why_dead(needs, scope.kept, all_kept)
      } else {
        Explanation { text: no_go_file }
      }

      Explanation { ..reason, text: "{before}; {reason.text}" }
    }
    :undecided(doubts) => Explanation {
      text: by_platform(doubts.map(doubt_text), scope.kept.size, all_kept),
    }
  }
}

pub fn example_text(example: Example) -> Text {
  platform = example.platform
  tags = if example.switched_on.is_empty() {
    "no custom tags"
  } else {
    example.switched_on.sorted().join(",")
  }

  "{platform.name} ({platform.system}/{platform.architecture}) with {tags}"
}

data Remark { platform: Text, text: Text }

// Joins the remarks, and says each only once for the platforms that share it. If they all do,
// `all` stands for their names.
fn by_platform(remarks: [Remark], platform_count: Size, all: Text) -> Text {
  var sharing = Map<Text, List<Text>>()
  for remark in remarks { sharing.get_or_insert(remark.text, []).push(remark.platform) }

  var parts = List<Text>()
  for text, names in sharing {
    subject = if names.size > 1 and names.size == platform_count { all } else { names.join(",") }
    parts.push("on {subject}, {text}")
  }

  parts.join("; ")
}

fn doubt_text(doubt: Doubt) -> Remark {
  match doubt {
    :out_of_steps(platform) => Remark { platform, text: "the search ran out of steps" }
    :unsettled(platform, tags) => Remark {
      platform,
      text: "the table has to say how Go sets {tags.join(", ")}",
    }
    :unknown_go_file(platform, name) => Remark {
      platform,
      text: "it may be compiled with {name}, whose conditions aren't known",
    }
  }
}

// A file with one of these tags may be needed, though no platform compiles it.
table RiskyTag | caution: Str {
  ignore       | "files tagged ignore are often run by name, as by go generate"
  generate     | "go generate reads files tagged generate"
  tools        | "files tagged tools keep modules in go.mod"
}

fn why_dead(needs: Needs, platforms: [Platform], all: Text) -> Explanation {
  if needs.from_name is :constant(false) {
    return Explanation { text: "Go ignores names that begin with _ or ." }
  }

  if needs.from_code is :constant(false) {
    return Explanation { text: "Go ignores package documentation" }
  }

  if platforms.is_empty() { return Explanation { text: "no platform is left" } }

  sources = [
    ("its name", needs.from_name),
    ("its constraint", needs.from_header),
    ("its import of C", needs.from_code),
    ("its language", needs.from_language),
  ]
  var parts = List<Text>()
  for (source, needed) in sources {
    if needed is not :constant(true) { parts.push("{source} needs {needed.written()}") }
  }

  whole = needs.condition()
  remarks =
    platforms.map(platform => Remark { platform: platform.name, text: obstacle(whole, platform) })
  parts.push(by_platform(remarks, platforms.size, all))
  tags = whole.tags()
  risky = RiskyTag.all.filter(tag => tags.has(tag.name))
  for tag in risky { parts.push("CAUTION: {tag.caution}") }

  Explanation { text: parts.join("; "), has_tag_caution: not risky.is_empty() }
}

// Says why a platform that was ruled out can't satisfy the condition.
fn obstacle(whole: Condition, platform: Platform) -> Text {
  deciding = fixed_value(whole, platform)
    else return "no choice of tags satisfies {search.left_open(whole, platform).written()}"

  var parts = List<Text>()
  for setting in [platforms.Setting.on, platforms.Setting.off] {
    tags = Set.of(deciding.tags.filter(tag => platform.setting(tag) == setting)).keys()
    verb = if tags.size == 1 { "is" } else { "are" }
    if not tags.is_empty() { parts.push("{tags.join(", ")} {verb} {setting.name}") }
  }

  parts.join(" and ")
}

// A value that a condition has in all of a platform's builds, and tags that are enough to fix it.
data Fixed { value: Bool, tags: List<Text> }

fn fixed_value(condition: Condition, platform: Platform) -> Fixed? {
  match condition {
    :constant(value) => Fixed { value, tags: [] }
    :tag(tag) => match platform.setting(tag) {
      :on => Fixed { value: true, tags: [tag] }
      :off => Fixed { value: false, tags: [tag] }
      :custom | :unstated => none
    }
    :negated(inner) =>
      fixed_value(inner, platform).map(fixed => Fixed { ..fixed, value: not fixed.value })
    :both(left, right) | :either(left, right) => {
      decisive = condition is :either(_, _)  // One operand with this value fixes the whole.
      first = fixed_value(left, platform)
      if first?.value == decisive { return first }
      second = fixed_value(right, platform)
      if second?.value == decisive { return second }
      Fixed { value: not decisive, tags: (try first).tags + (try second).tags }
    }
  }
}
