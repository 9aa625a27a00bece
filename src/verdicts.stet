// Decides a file's fate from a search on each platform.
import ./condition { Condition }
import ./platforms { Platform }
import ./scope { Scope }
import ./search { is_example, never_builds }

pub data Example { platform: Platform, switched_on: List<Text> }

// A platform on which the search gave no answer.
pub type Doubt =
  | out_of_steps(platform: Text)
  | unsettled(platform: Text, tags: List<Text>)
  | unknown_go_file(platform: Text, name: Text)  // A companion might be compiled along with it.

pub type Verdict =
  | live(Example)
  | dead
  | stranded(Example?)  // It's dead once the platforms are dropped, and wasn't known to be before.
  | undecided(List<Doubt>)

pub spec fn is_dead(condition: Condition, platforms: [Platform]) -> Bool {
  every platform in platforms { never_builds(condition, platform) }
}

pub spec fn Example.is_valid(self, condition: Condition, platforms: [Platform]) -> Bool {
  platforms.any(platform => identical(platform, @platform))
    and is_example(condition, @platform, @switched_on)
}

// What was learned about a file on one platform.
pub type Attempt = builds(List<Text>) | ruled_out | in_doubt(Doubt)

pub fn attempt(condition: Condition, platform: Platform, max_steps: Size) -> Attempt {
  claim if result is :ruled_out { never_builds(condition, platform) }
  claim if result is :builds(switched_on) { is_example(condition, platform, switched_on) }

  match search.search(condition, platform, max_steps) {
    :builds(switched_on) => :builds(switched_on)
    :ruled_out => :ruled_out
    :unsettled(tags) => :in_doubt(:unsettled(platform.name, tags))
    :out_of_steps => :in_doubt(:out_of_steps(platform.name))
  }
}

type Survey = found(Example) | all_ruled_out | in_doubt(List<Doubt>)

// Each platform gets its own attempt, so a long search on one can't hide an easy answer on another.
fn survey(platforms: [Platform], attempt_on: fn(Int) -> Attempt) -> Survey {
  claim if result is :all_ruled_out {
    every at in 0..platforms.size { attempt_on(at) is :ruled_out }
  }

  claim if result is :found(example) {
    any at in 0..platforms.size {
      identical(platforms[at], example.platform)
        and attempt_on(at) is :builds(switched_on)
        and switched_on == example.switched_on
    }
  }

  var doubts = List<Doubt>()
  for at, platform in platforms {
    // Each platform so far was either ruled out or left a doubt.
    invariant if doubts.is_empty() {
      every done in 0..at { attempt_on(done) is :ruled_out }
    }

    match attempt_on(at) {
      :builds(switched_on) => return :found(Example { platform, switched_on })
      :ruled_out => {}
      :in_doubt(doubt) => doubts.push(doubt)
    }
  }

  if doubts.is_empty() { :all_ruled_out } else { :in_doubt(doubts) }
}

// Reaches a verdict from attempts on the platforms, each of which is given by its position.
pub fn decide(
  scope: Scope,
  on_kept: fn(Int) -> Attempt,
  on_dropped: fn(Int) -> Attempt,
) -> Verdict {
  match survey(scope.kept, on_kept) {
    :found(example) => :live(example)
    :in_doubt(doubts) => :undecided(doubts)
    :all_ruled_out => match survey(scope.dropped, on_dropped) {
      :found(example) => :stranded(example)
      :in_doubt(_) => :stranded(none)
      :all_ruled_out => :dead
    }
  }
}

pub fn judge(condition: Condition, scope: Scope) -> Verdict {
  // Deleting a dead or a stranded file changes no build on a platform that's kept.
  claim if result is :dead | :stranded(_) {
    every platform in scope.kept {
      every build: Set<Text> {
        if condition.holds(build) { not platform.allows(build) }
      }
    }
  }

  claim if result is :dead {
    is_dead(condition, scope.kept) and is_dead(condition, scope.dropped)
  }

  claim if result is :live(example) { example.is_valid(condition, scope.kept) }
  claim if result is :stranded(some(example)) { example.is_valid(condition, scope.dropped) }

  decide(
    scope,
    on_kept: at => attempt(condition, scope.kept[at], scope.max_steps),
    on_dropped: at => attempt(condition, scope.dropped[at], scope.max_steps),
  )
}
