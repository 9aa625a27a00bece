// What a table of platforms means, for claims to use. This is README.md's "The table".
import ./go_rules
import ./platforms { Platform, Setting }

// The lines that have more than a comment, without their comments.
pub spec fn rows(lines: [[u8]]) -> [[u8]] {
  lines
    .map(line => line.cut('#').0)
    .filter(row => not utf8_chars(row).all(char => is_blank_char(char)))
}

pub spec fn cell(row: [u8], column: Int) -> [u8] { (row.parts('|').get(column) else []).trim() }

// Whether the word is this tag, by either of its names. Releases are dealt with apart.
pub spec fn is_name(word: [u8], tag: Text) -> Bool {
  go_rules.release(tag) is none
    and tag == if word == "boringcrypto" { "goexperiment.boringcrypto".bytes } else { word }
}

pub spec fn is_other_compiler(word: [u8], tag: Text) -> Bool {
  (word == "gc" and tag == "gccgo") or (word == "gccgo" and tag == "gc")
}

// Whether a word among the implied tags gives the tag this setting.
spec fn implies(word: [u8], tag: Text, setting: Setting) -> Bool {
  if word.starts_with("!") { return setting is :off and is_name(word[1..], tag) }
  (setting is :on and is_name(word, tag)) or (setting is :off and is_other_compiler(word, tag))
}

// Whether the words in a row's last two columns give the tag this setting.
pub spec fn words_say(implied: [[u8]], custom: [[u8]], tag: Text, setting: Setting) -> Bool {
  (any word in implied { implies(word, tag, setting) })
    or (setting is :custom and any word in custom { is_name(word, tag) })
}

// Whether one of the words names this release.
pub spec fn words_name(words: [[u8]], number: Int) -> Bool {
  any word in words { go_rules.release(word) == number }
}

pub spec fn says(row: [u8], tag: Text, setting: Setting) -> Bool {
  words_say(cell(row, 2).word_list(), cell(row, 3).word_list(), tag, setting)
}

pub spec fn names_release(row: [u8], number: Int) -> Bool {
  words_name(cell(row, 2).word_list(), number)
}

spec fn has_release(row: [u8]) -> Bool {
  any number: u64 { names_release(row, number) }
}

spec fn mentions(row: [u8], tag: Text) -> Bool {
  says(row, tag, :on) or says(row, tag, :off) or says(row, tag, :custom)
}

spec fn lists_own_feature(row: [u8], architecture: Text) -> Bool {
  any tag: Text {
    go_rules.is_own_feature(tag, architecture) and mentions(row, tag)
  }
}

// Whether the * row has no say in how this row sets the tag.
spec fn decides_alone(row: [u8], architecture: Text, tag: Text) -> Bool {
  mentions(row, tag)
    or go_rules.is_foreign_feature(tag, architecture)
    or (go_rules.is_own_feature(tag, architecture) and lists_own_feature(row, architecture))
}

// Whether the platform is just what its row says, with the * row filling in where it has a say, and
// nothing that they say about a tag is overruled.
pub spec fn describes(row: [u8], shared: [u8], platform: Platform) -> Bool {
  cell(row, 0) == platform.name
    and cell(row, 1) == platform.system + "/" + platform.architecture
    and (every tag: Text {
      is_own = decides_alone(row, platform.architecture, tag)
      every setting: Setting {
        (platform.listed.get(tag) == setting)
          == says(if is_own { row } else { shared }, tag, setting)
      }
    })
    and (every tag, setting in platform.listed { platform.setting(tag) == setting })
    and every number: u64 {
      (platform.release == number)
        == names_release(if has_release(row) { row } else { shared }, number)
    }
}

// The * row, or else an empty one.
pub spec fn shared_row(rows: [[u8]]) -> [u8] {
  if rows.size > 0 and cell(rows[0], 0) == "*" { rows[0] } else { [] }
}

// Whether there's a platform for each of the other rows, in order, and no more.
pub spec fn describe_all(rows: [[u8]], platforms: [Platform]) -> Bool {
  first = if shared_row(rows).is_empty() { 0 } else { 1 }
  platforms.size == rows.size - first
    and every at, platform in platforms { describes(rows[first + at], shared_row(rows), platform) }
}
