// Reads the team's table of platforms, which has a row such as this for each:
//
//     server | linux/amd64 | go1.26 !race | cgo netgo
//
// A slip in the table could get live files deleted, so anything doubtful is refused.
import unicode
import ./go_rules
import ./go_targets
import ./platforms { Platform, Setting }
import ./table_rules {
  cell, describe_all, is_name, is_other_compiler, names_release, rows, shared_row, words_name,
  words_say,
}

pub type Problem =
  | bad_line_end
  | wrong_columns
  | bad_name(Text)
  | repeated_name(Text)
  | bad_target(Text)
  | misplaced_shared_row
  | bad_tag(Text)
  | bad_release(Text)
  | two_releases(u64, u64)
  | conflicting_tag(Text)
  | set_by_target(Text)
  | foreign_feature(Text)
  | implied_only(Text)

pub type TableError = no_platforms | bad_row(line_number: Int, Problem)

fn Problem.message(self) -> Text {
  match self {
    :bad_line_end => "lines have to end in LF or CR LF, and not in CR alone"
    :wrong_columns => "expected NAME | GOOS/GOARCH | implied tags | custom tags"
    :bad_name(name) => "a platform's name has to be one word with no commas, unlike '{name}'"
    :repeated_name(name) => "there's already a platform named {name}"
    :bad_target(target) => "'{target}' isn't a GOOS/GOARCH that Go knows"
    :misplaced_shared_row => "the * row has to be the first, and have no GOOS/GOARCH"
    :bad_tag(word) => "'{word}' isn't a build tag"
    :bad_release(word) => "'{word}' looks like a release, which has to be written as go1.N"
    :two_releases(first, second) =>
      "go1.{first} and go1.{second} are different releases, so give each a row"
    :conflicting_tag(tag) => "{tag} is listed in two ways"
    :set_by_target(tag) => "{tag} is always on for this GOOS/GOARCH"
    :foreign_feature(tag) => "{tag} is a feature of another GOARCH"
    :implied_only(tag) => "{tag} can only be implied, so give each release or compiler a row"
  }
}

pub fn TableError.message(self) -> Text {
  match self {
    :no_platforms => "it lists no platforms"
    :bad_row(line_number, problem) => "line {line_number}: {problem.message()}"
  }
}

// What a row's last two columns say.
type Tags { release: u64? = none, listed: Map<Text, Setting> = Map() }

fn is_tag(word: Str) -> Bool {
  not word.is_empty()
    and word.chars.all(char => unicode.is_letter(char) or char.is_digit() or char is '_' | '.')
}

// Go has no tag such as go1.20.14 or 1.20, and taking one as ordinary would lose the row's release.
fn looks_like_release(word: Str) -> Bool { word.lower_ascii().trim_prefix("go").starts_with("1.") }

// Either no compiler is listed, or one is on and the other is off.
spec fn Tags.has_one_compiler(self) -> Bool {
  (@listed.get("gc"), @listed.get("gccgo")) is (none, none)
    | (some(:on), some(:off))
    | (some(:off), some(:on))
}

fn Tags.add(edit self, word: Str, setting: Setting) {
  proved require @has_one_compiler()
  claim if succeeds { @has_one_compiler() }
  claim if succeeds {
    every tag: Text {
      every wanted: Setting {
        (@listed.get(tag) == wanted)
          == ((old @listed).get(tag) == wanted
            or (wanted == setting and is_name(word, tag))
            or (wanted is :off and is_other_compiler(word, tag)))
      }
    }
  }

  claim if succeeds and setting is not :on {
    go_targets.release_number(word) is none and word is not "gc" | "gccgo"
  }

  claim if succeeds {
    if go_targets.release_number(word) is some(number) {
      @release == number and (old @release else number) == number
    } else {
      @release == old @release
    }
  }

  if not is_tag(word) { fail Problem.bad_tag(word) }

  tag = go_targets.current_name(word)
  release = go_targets.release_number(tag)
  if release is none and looks_like_release(tag) { fail Problem.bad_release(word) }

  is_compiler = tag is "gc" | "gccgo"
  if (release is not none or is_compiler) and setting != :on { fail Problem.implied_only(tag) }

  if release is some(number) {
    if @release is some(first) and first != number { fail Problem.two_releases(first, number) }
    @release = number
    return
  }

  if @listed.get_or_insert(tag, setting) != setting { fail Problem.conflicting_tag(tag) }

  // A row's compiler replaces the * row's.
  if is_compiler {
    @listed[if tag == "gc" { "gccgo" } else { "gc" }] = :off
  }
}

// Whether these are just the tags that the words of the two columns give.
spec fn Tags.is_from(self, implied: [[u8]], custom: [[u8]]) -> Bool {
  (every tag: Text {
    every setting: Setting {
      (@listed.get(tag) == setting) == words_say(implied, custom, tag, setting)
    }
  }) and every number: u64 { (@release == number) == words_name(implied, number) }
}

fn parse_tags(implied: [Str], custom: [Str]) -> Tags {
  claim if succeeds { result.is_from(implied, custom) }

  var tags = Tags {}
  for at, word in implied {
    invariant tags.has_one_compiler() and tags.is_from(implied[..at], [])

    if word.strip_prefix("!") is some(tag) { tags.add(tag, :off) } else { tags.add(word, :on) }
  }

  for at, word in custom {
    invariant tags.has_one_compiler() and tags.is_from(implied, custom[..at])

    tags.add(word, :custom)
  }

  tags
}

spec fn Tags.has_feature_of(self, architecture: Text) -> Bool {
  any tag, _ in @listed { go_rules.is_own_feature(tag, architecture) }
}

// Returns the * row's tags that reach a row. A row with features of its own is for other machines.
fn inherited_tags(shared: Tags, own: Tags, architecture: Text) -> Map<Text, Setting> {
  claim every tag: Text {
    is_withheld = go_rules.is_foreign_feature(tag, architecture)
      or (go_rules.is_own_feature(tag, architecture) and own.has_feature_of(architecture))
    result.get(tag) == if is_withheld { none } else { shared.listed.get(tag) }
  }

  var listed = shared.listed
  listed.retain((tag, _) => not go_targets.is_foreign_feature(tag, architecture))
  if own.listed.any((tag, _) => go_targets.is_own_feature(tag, architecture)) {
    listed.retain((tag, _) => not go_targets.is_own_feature(tag, architecture))
  }

  listed
}

fn parse_platform(name: Str, target: Str, own: Tags, shared: Tags) -> Platform {
  claim if succeeds {
    result.name == name and target == result.system + "/" + result.architecture
  }

  claim if succeeds { result.release == (own.release else shared.release) }
  claim if succeeds {
    every tag, setting in result.listed { result.setting(tag) == setting }
  }

  claim if succeeds {
    every tag: Text {
      if go_rules.is_foreign_feature(tag, result.architecture) {
        result.listed.get(tag) == own.listed.get(tag) and result.setting(tag) is :off
      } else if go_rules.is_own_feature(tag, result.architecture)
          and own.has_feature_of(result.architecture) {
        result.listed.get(tag) == own.listed.get(tag)
      } else {
        result.listed.get(tag) == (own.listed.get(tag) else shared.listed.get(tag))
      }
    }
  }

  // A row that lists a feature of its own architecture never gets one from the * row.
  claim if succeeds {
    every feature, _ in own.listed {
      every tag, setting in result.listed {
        if go_rules.is_own_feature(feature, result.architecture)
            and go_rules.is_own_feature(tag, result.architecture) {
          own.listed.get(tag) == setting
        }
      }
    }
  }

  if name.words().count() != 1 or name.has(',') { fail Problem.bad_name(name) }

  (system, some(architecture)) = target.cut('/') else fail Problem.bad_target(target)
  if not go_targets.is_system(system) or not go_targets.is_architecture(architecture) {
    fail Problem.bad_target(target)
  }

  for tag, setting in own.listed {
    if setting != :off and go_targets.is_foreign_feature(tag, architecture) {
      fail Problem.foreign_feature(tag)
    }
  }

  var listed = inherited_tags(shared, own, architecture)
  spec inherited = listed
  for tag, setting in own.listed {
    invariant every other: Text {
      listed.get(other)
        == if own.listed.has(other) and not _rest.has(other) {
          own.listed.get(other)
        } else {
          inherited.get(other)
        }
    }

    listed[tag] = setting
  }

  platform = Platform {
    name,
    system,
    architecture,
    release: own.release else shared.release,
    listed,
  }

  for tag, setting in platform.listed {
    if platform.setting(tag) != setting { fail Problem.set_by_target(tag) }
  }

  prove every tag: Text {
    if go_rules.is_foreign_feature(tag, architecture) { platform.setting(tag) is :off }
  }

  platform
}

spec fn Tags.is_from_row(self, row: [u8]) -> Bool {
  @is_from(cell(row, 2).word_list(), cell(row, 3).word_list())
}

type Reader {
  shared: Tags? = none,
  platforms: List<Platform> = [],
  rows: ProofOnly<List<List<u8>>> = proof_only([]),
}

spec fn Reader.has_read_rows(self) -> Bool {
  (@shared is none) == shared_row(@rows).is_empty()
    and (@shared else Tags {}).is_from_row(shared_row(@rows))
    and describe_all(@rows, @platforms)
}

fn Reader.add_row(edit self, row: Str) {
  claim if succeeds { @rows == old @rows + [row.bytes] }
  claim if succeeds and (old self).has_read_rows() { @has_read_rows() }

  @rows = proof_only(@rows + [row.bytes])
  [name, target, implied, custom] =
    row.split('|').map(part => part.trim()) else fail Problem.wrong_columns

  tags = parse_tags(implied.words().list(), custom.words().list())
  if name == "*" {
    is_first = @shared is none and @platforms.is_empty()
    if not is_first or not target.is_empty() { fail Problem.misplaced_shared_row }
    @shared = tags
    return
  }

  if @platforms.any(platform => platform.name == name) { fail Problem.repeated_name(name) }
  prove if tags.release is some(number) { names_release(row, number) }
  @platforms.push(parse_platform(name, target, tags, @shared else Tags {}))
}

pub fn parse(text: Str) -> List<Platform> {
  // With no platforms, every file would be dead.
  claim if succeeds { result.size > 0 }

  // Whatever the table says, no build has a feature of another architecture.
  claim if succeeds {
    every platform in result {
      every tag: Text {
        if go_rules.is_foreign_feature(tag, platform.architecture) { platform.setting(tag) is :off }
      }
    }
  }

  // No row is lost or misread.
  claim if succeeds {
    describe_all(rows(text.trim_prefix("\u{feff}").lines()), result)
  }

  var reader = Reader {}
  lines = text.trim_prefix("\u{feff}").lines()
  for index, line in lines {
    invariant reader.rows == rows(lines[..index]) and reader.has_read_rows()

    if line.trim_end().has('\r') { fail TableError.bad_row(index + 1, :bad_line_end) }

    (row, _comment) = line.cut('#')
    if row.is_blank() { continue }
    reader.add_row(row) catch problem { fail TableError.bad_row(index + 1, problem) }
  }

  if reader.platforms.is_empty() { fail TableError.no_platforms }
  reader.platforms
}
