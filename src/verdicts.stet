// Decides a file's fate from a search on each platform.
import ./condition { Condition }
import ./platforms { Platform }
import ./scope { Scope }
import ./search { is_example, never_builds }

pub data Example { platform: Platform, switched_on: List<Text> }

// A platform on which the search gave no answer.
pub type Doubt =
  | out_of_steps(platform: Text)
  | unsettled(platform: Text, tags: List<Text>)
  | unknown_go_file(platform: Text, name: Text)  // A companion might be compiled along with it.

pub type Verdict =
  | live(Example)
  | dead
  | stranded(Example?)  // It's dead once the platforms are dropped, and wasn't known to be before.
  | undecided(List<Doubt>)

pub spec fn is_dead(condition: Condition, platforms: [Platform]) -> Bool {
  every platform in platforms { never_builds(condition, platform) }
}

pub spec fn Example.is_valid(self, condition: Condition, platforms: [Platform]) -> Bool {
  platforms.any(platform => identical(platform, @platform))
    and is_example(condition, @platform, @switched_on)
}

pub type Survey = found(Example) | all_ruled_out | in_doubt(List<Doubt>)

// Each platform gets its own steps, so a long search on one can't hide an easy answer on another.
fn survey(condition: Condition, platforms: [Platform], max_steps: Size) -> Survey {
  claim if result is :all_ruled_out { is_dead(condition, platforms) }
  claim if result is :found(example) { example.is_valid(condition, platforms) }

  var doubts = List<Doubt>()
  for at, platform in platforms {
    // Each platform so far was either ruled out or left a doubt.
    invariant if doubts.is_empty() { is_dead(condition, platforms[..at]) }

    match search.search(condition, platform, max_steps) {
      :builds(switched_on) => return :found(Example { platform, switched_on })
      :ruled_out => {}
      :unsettled(tags) => doubts.push(:unsettled(platform.name, tags))
      :out_of_steps => doubts.push(:out_of_steps(platform.name))
    }
  }

  if doubts.is_empty() { :all_ruled_out } else { :in_doubt(doubts) }
}

pub fn judge(condition: Condition, scope: Scope) -> Verdict {
  // Deleting a dead or a stranded file changes no build on a platform that's kept.
  claim if result is :dead | :stranded(_) {
    every platform in scope.kept {
      every build: Set<Text> {
        if condition.holds(build) { not platform.allows(build) }
      }
    }
  }

  claim if result is :dead {
    is_dead(condition, scope.kept) and is_dead(condition, scope.dropped)
  }

  claim if result is :live(example) { example.is_valid(condition, scope.kept) }
  claim if result is :stranded(some(example)) { example.is_valid(condition, scope.dropped) }

  match survey(condition, scope.kept, scope.max_steps) {
    :found(example) => :live(example)
    :in_doubt(doubts) => :undecided(doubts)
    :all_ruled_out => match survey(condition, scope.dropped, scope.max_steps) {
      :found(example) => :stranded(example)
      :in_doubt(_) => :stranded(none)
      :all_ruled_out => :dead
    }
  }
}
