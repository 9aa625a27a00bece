// What the report says about a file or a folder.
import printf

pub type Status = live | dead | stranded | undecided | skipped

// The words that README.md gives, which people delete files on.
spec fn Status.word(self) -> [u8] {
  match self {
    :live => "live"
    :dead => "dead"
    :stranded => "stranded"
    :undecided => "undecided"
    :skipped => "skipped"
  }
}

pub type FileId = (Int, Int)  // a device and an inode

pub data Finding {
  name: Text,  // the path below the source folder
  status: Status,
  explanation: Text,
  has_tag_caution: Bool = false,  // for ignore, generate or tools, even if it has since been spared
  file: FileId? = none,
  is_link: Bool = false,
  has_line: Bool = true,            // Some files are only examined for the sake of others.
  lost_target: Text? = none,        // the last name in a link that wasn't followed
  embed_patterns: List<Text> = [],  // from its //go:embed lines, unless it counts as dead
}

pub fn undecided(name: Str, explanation: Str) -> Finding {
  Finding { name, status: :undecided, explanation }
}

pub fn Finding.is_deletable(self) -> Bool { @status is :dead | :stranded }

// The file's status as an embedder or an includer. Whoever heeds the caution for a tag keeps the
// file, and so needs all that it embeds or includes.
pub fn Finding.counts_as(self) -> Status {
  if @has_tag_caution { :undecided } else { @status }
}

// A file with such a caution doesn't spare itself, or nobody would see the caution.
pub fn Finding.can_be_spared_by(self, path: Str) -> Bool { path != @name or not @has_tag_caution }

pub fn Finding.spare(edit self, explanation: Str) {
  @status = :undecided
  @explanation = explanation
}

pub spec fn Finding.is_same_or_spared(self, was: Finding) -> Bool {
  self == was
    or (was.status is :dead | :stranded
      and self == Finding { ..was, status: :undecided, explanation: @explanation })
}

// Whether the findings are as they were, except that some dead or stranded ones are now undecided.
pub spec fn only_spares(was: [Finding], now: [Finding]) -> Bool {
  now.size == was.size and every at in 0..now.size { now[at].is_same_or_spared(was[at]) }
}

// Whether this is a link that isn't dead or has no line, which deleting the other would break.
pub spec fn Finding.is_link_keeping(self, other: Finding) -> Bool {
  @is_link
    and not (@has_line and @status is :dead)
    and @name != other.name
    and @file is not none
    and @file == other.file
}

// Control characters are replaced, so that no name or comment can pose as another line.
pub fn Finding.line(self, folder: Str) -> Text {
  // The line has the status, the file's own path and the explanation, in three cells.
  spec full_path = if folder.ends_with("/") { folder + @name } else { folder + "/" + @name }
  claim result
    == @status.word()
      + "\t"
      + printf.replace_control_chars(full_path)
      + "\t"
      + printf.replace_control_chars(@explanation)
      + "\n"
  claim if @is_printed_exactly(folder) { printf.replace_control_chars(full_path) == full_path }
  claim result.bytes.count_of('\n') == 1 and result.bytes.count_of('\t') == 2

  path = if folder.ends_with("/") { folder + @name } else { "{folder}/{@name}" }
  [@status.name, path[..], @explanation[..]]
      .map(cell => printf.replace_control_chars(cell))
      .join("\t")
    + "\n"
}

// Whether the path on the finding's line is its own, with nothing replaced.
pub spec fn Finding.is_printed_exactly(self, folder: Str) -> Bool {
  every char in folder.chars.remaining() + @name.chars.remaining() { not char.is_unsafe_to_print() }
}

pub fn base_name(name: Str) -> Str {
  claim not result.has('/') and (name == result or name.ends_with("/" + result))

  name.cut_last('/').1 else name
}

// The source folder itself is "".
pub fn folder_of(name: Str) -> Str {
  if name.cut_last('/') is (folder, some(_)) { folder } else { "" }
}
