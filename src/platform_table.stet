// Reads the team's table of platforms, which has a row such as this for each:
//
//     server | linux/amd64 | go1.26 !race | cgo netgo
//
// A slip in the table could get live files deleted, so anything doubtful is refused.
import unicode
import ./go_targets
import ./platforms { Platform, Setting }

pub type Problem =
  | wrong_columns
  | bad_name(Text)
  | repeated_name(Text)
  | bad_target(Text)
  | misplaced_shared_row
  | bad_tag(Text)
  | conflicting_tag(Text)
  | set_by_target(Text)
  | implied_only(Text)

pub type TableError = no_platforms | bad_row(line_number: Int, Problem)

fn Problem.message(self) -> Text {
  match self {
    :wrong_columns => "expected NAME | GOOS/GOARCH | implied tags | custom tags"
    :bad_name(name) => "a platform's name has to be one word with no commas, unlike '{name}'"
    :repeated_name(name) => "there's already a platform named {name}"
    :bad_target(target) => "'{target}' isn't a GOOS/GOARCH that Go knows"
    :misplaced_shared_row => "the * row has to be the first, and have no GOOS/GOARCH"
    :bad_tag(word) => "'{word}' isn't a build tag"
    :conflicting_tag(tag) => "{tag} is listed in two ways"
    :set_by_target(tag) => "{tag} is always on for this GOOS/GOARCH"
    :implied_only(tag) => "{tag} can only be implied, so give each release or compiler a row"
  }
}

pub fn TableError.message(self) -> Text {
  match self {
    :no_platforms => "it lists no platforms"
    :bad_row(line_number, problem) => "line {line_number}: {problem.message()}"
  }
}

// What a row's last two columns say.
type Tags { release: u64? = none, listed: Map<Text, Setting> = Map() }

fn is_tag(word: Str) -> Bool {
  not word.is_empty()
    and word.chars.all(char => unicode.is_letter(char) or char.is_digit() or char is '_' | '.')
}

fn Tags.add(edit self, word: Str, setting: Setting) {
  if not is_tag(word) { fail Problem.bad_tag(word) }

  tag = go_targets.current_name(word)
  release = go_targets.release_number(tag)
  is_compiler = tag is "gc" | "gccgo"
  if (release is not none or is_compiler) and setting != :on { fail Problem.implied_only(tag) }

  if release is some(number) {
    @release = max(number, @release else number)
    return
  }

  if @listed.get_or_insert(tag, setting) != setting { fail Problem.conflicting_tag(tag) }

  // A row's compiler replaces the * row's.
  if is_compiler {
    @listed[if tag == "gc" { "gccgo" } else { "gc" }] = :off
  }
}

fn parse_tags(implied: Str, custom: Str) -> Tags {
  var tags = Tags {}
  for word in implied.words() {
    if word.strip_prefix("!") is some(tag) { tags.add(tag, :off) } else { tags.add(word, :on) }
  }

  for word in custom.words() { tags.add(word, :custom) }
  tags
}

fn parse_platform(name: Str, target: Str, own: Tags, shared: Tags) -> Platform {
  if name.words().count() != 1 or name.has(',') { fail Problem.bad_name(name) }

  (system, some(architecture)) = target.cut('/') else fail Problem.bad_target(target)
  if not go_targets.is_system(system) or not go_targets.is_architecture(architecture) {
    fail Problem.bad_target(target)
  }

  var listed = shared.listed
  for tag, setting in own.listed { listed[tag] = setting }
  platform = Platform {
    name,
    system,
    architecture,
    release: own.release else shared.release,
    listed,
  }

  for tag, setting in platform.listed {
    if setting != :on and platform.is_target_tag(tag) { fail Problem.set_by_target(tag) }
  }

  platform
}

type Reader { shared: Tags? = none, platforms: List<Platform> = [] }

fn Reader.add_row(edit self, row: Str) {
  [name, target, implied, custom] =
    row.split('|').map(cell => cell.trim()) else fail Problem.wrong_columns

  tags = parse_tags(implied, custom)
  if name == "*" {
    is_first = @shared is none and @platforms.is_empty()
    if not is_first or not target.is_empty() { fail Problem.misplaced_shared_row }
    @shared = tags
    return
  }

  if @platforms.any(platform => platform.name == name) { fail Problem.repeated_name(name) }
  @platforms.push(parse_platform(name, target, tags, @shared else Tags {}))
}

pub fn parse(text: Str) -> List<Platform> {
  // With no platforms, every file would be dead.
  claim if succeeds { result.size > 0 }

  var reader = Reader {}
  for index, line in text.trim_prefix("\u{feff}").lines() {
    (row, _comment) = line.cut('#')
    if row.is_blank() { continue }
    reader.add_row(row) catch problem { fail TableError.bad_row(index + 1, problem) }
  }

  if reader.platforms.is_empty() { fail TableError.no_platforms }
  reader.platforms
}
