// Decides the fate of a companion, which is only compiled along with a Go file of its folder.
import ./condition { Condition }
import ./platforms { Platform }
import ./scope { Scope }
import ./search { Outcome, is_example, never_builds }
import ./verdicts { Attempt, Doubt, Example, Verdict }

pub data GoFile { name: Text, condition: Condition? }  // It's none if the condition isn't known.

// Whether no build on the platforms satisfies `own`, and may compile one of the Go files as well.
pub spec fn is_dead_beside(own: Condition, go_files: [GoFile], platforms: [Platform]) -> Bool {
  every platform in platforms { never_builds_beside(own, go_files, platform) }
}

spec fn never_builds_beside(own: Condition, go_files: [GoFile], platform: Platform) -> Bool {
  every file in go_files {
    never_builds(:both(own, file.condition else :constant(true)), platform)
  }
}

// Whether the example satisfies both `own` and the known condition of one of the Go files.
pub spec fn is_valid_beside(
  example: Example,
  own: Condition,
  go_files: [GoFile],
  platforms: [Platform],
) -> Bool {
  example.is_valid(own, platforms) and any file in go_files {
    file.condition is some(known) and example.is_valid(known, platforms)
  }
}

// What a folder's Go files need on one platform. Most come to the same few conditions there, so a
// companion isn't searched once for each file.
type Choices {
  conditions: List<Condition>,  // Those that need the fewest custom tags come first.
  unknown: Text?,               // the first file whose condition isn't known
}

spec fn agree(left: Condition, right: Condition, platform: Platform) -> Bool {
  every build: Set<Text> {
    if platform.allows(build) { left.holds(build) == right.holds(build) }
  }
}

spec fn Choices.stand_for(self, go_files: [GoFile], platform: Platform) -> Bool {
  (every file in go_files {
    if file.condition is some(known) {
      any choice in @conditions { agree(choice, known, platform) }
    } else {
      @unknown is not none
    }
  })
    and every choice in @conditions {
      any file in go_files {
        file.condition is some(known) and agree(choice, known, platform)
      }
    }
}

fn Choices.of(go_files: [GoFile], platform: Platform, max_steps: Size) -> Choices {
  claim result.stand_for(go_files, platform)

  var distinct = Set<Condition>()
  for at, file in go_files {
    invariant every done in go_files[..at] {
      if done.condition is some(known) {
        any choice in distinct { agree(choice, known, platform) }
      }
    }

    invariant every choice in distinct {
      any other in go_files {
        other.condition is some(known) and agree(choice, known, platform)
      }
    }

    if file.condition is some(known) { distinct.add(search.left_open(known, platform)) }
  }

  Choices {
    conditions: distinct.keys()
      .sorted_by(choice => rank(search.search(choice, platform, max_steps))),
    unknown: go_files.first_where(file => file.condition is none)?.name,
  }
}

fn rank(outcome: Outcome) -> (Bool, Int) {
  if outcome is :builds(switched_on) { (false, switched_on.size) } else { (true, 0) }
}

// Each choice gets its own steps, so a crowded folder doesn't use them up.
fn Choices.attempt(self, own: Condition, platform: Platform, max_steps: Size) -> Attempt {
  claim if result is :builds(switched_on) {
    any choice in @conditions { is_example(:both(own, choice), platform, switched_on) }
  }

  claim if result is :ruled_out {
    never_builds(own, platform)
      or (@unknown is none
        and every choice in @conditions { never_builds(:both(own, choice), platform) })
  }

  open = search.left_open(own, platform)
  if search.search(open, platform, max_steps) is :ruled_out { return :ruled_out }

  var doubt: Doubt? = none
  for choice in @conditions {
    match verdicts.attempt(condition.both(copy open, choice), platform, max_steps) {
      :builds(switched_on) => return :builds(switched_on)
      :ruled_out => {}
      :in_doubt(found) => doubt = doubt else found
    }
  }

  if doubt is some(first) { return :in_doubt(first) }
  if @unknown is some(name) { :in_doubt(:unknown_go_file(platform.name, name)) } else { :ruled_out }
}

spec fn all_stand_for(choices: [Choices], go_files: [GoFile], platforms: [Platform]) -> Bool {
  choices.size == platforms.size
    and every at in 0..platforms.size { choices[at].stand_for(go_files, platforms[at]) }
}

// The Go files of one folder, and their choices on each platform that's kept or dropped.
pub type Package {
  pub readonly go_files: List<GoFile>,
  kept: List<Choices>,
  dropped: List<Choices>,
}

pub spec fn Package.is_for(self, scope: Scope) -> Bool {
  opaque  // Other modules only pass this on, and their proofs are slow if they look inside.
  all_stand_for(@kept, @go_files, scope.kept) and all_stand_for(@dropped, @go_files, scope.dropped)
}

pub fn Package.of(go_files: [GoFile], scope: Scope) -> Package {
  claim result.go_files == go_files and result.is_for(scope)

  Package {
    go_files,
    kept: scope.kept.map(platform => Choices.of(go_files, platform, scope.max_steps)),
    dropped: scope.dropped.map(platform => Choices.of(go_files, platform, scope.max_steps)),
  }
}

pub fn Package.judge(self, own: Condition, scope: Scope) -> Verdict {
  proved require @is_for(scope)

  // Deleting a dead or a stranded companion changes no build of this package that's kept.
  claim if result is :dead | :stranded(_) {
    every platform in scope.kept {
      every file in @go_files {
        every build: Set<Text> {
          if platform.allows(build) and own.holds(build) {
            file.condition is some(known) and not known.holds(build)
          }
        }
      }
    }
  }

  claim if result is :dead | :stranded(_) { is_dead_beside(own, @go_files, scope.kept) }
  claim if result is :dead { is_dead_beside(own, @go_files, scope.dropped) }
  claim if result is :live(example) { is_valid_beside(example, own, @go_files, scope.kept) }
  claim if result is :stranded(some(example)) {
    is_valid_beside(example, own, @go_files, scope.dropped)
  }

  // This is what is_for says.
  prove all_stand_for(@kept, @go_files, scope.kept)
    and all_stand_for(@dropped, @go_files, scope.dropped)

  verdicts.decide(
    scope,
    on_kept: at => @kept[at].attempt(own, scope.kept[at], scope.max_steps),
    on_dropped: at => @dropped[at].attempt(own, scope.dropped[at], scope.max_steps),
  )
}
