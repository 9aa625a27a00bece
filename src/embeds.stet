// Withdraws the advice to delete a file, if a build may embed it. The rules are Go 1.26's.
import io
import unicode
import ./findings { Finding, base_name, folder_of, only_spares }
import ./first_two { FirstTwo }
import ./go_syntax { GoSyntax }
import ./needs

// Every path here is below the source folder, which is itself "".
fn path_in(folder: Str, name: Str) -> Text {
  if folder.is_empty() { name } else { "{folder}/{name}" }
}

// The names in each folder.
type Listing = Map<Text, Set<Text>>

// Returns the files and folders that a pattern names, starting from `top`.
fn matches(pattern: Str, top: Str, listing: Listing) -> List<Text> {
  var paths: List<Text> = [top]
  for part in pattern.split('/') {
    paths = paths.flat_map(folder => {
      names = listing.get(folder) else return []
      matching_names(part, names).map(name => path_in(folder, name))
    })
  }

  paths
}

fn matching_names(part: Str, names: Set<Text>) -> List<Text> {
  if part.chars.any(char => char is '*' | '?' | '[' | '\\') {
    return GoSyntax.matching_names(part, names.keys())
  }

  if names.has(part) { [part] } else { [] }
}

const punctuation = ascii_set(`!#$%&()+,-.=@[]^_{}~ `)

// Whether a module can have a file or a folder of this name. Go embeds no others.
fn is_portable(name: Str) -> Bool {
  stem = name.cut('.').0.lower_ascii()
  is_device = stem is "con" | "prn" | "aux" | "nul"
    or (stem.strip_prefix("com") else stem.strip_prefix("lpt"))?.bytes is some(['1'..='9'])
  not is_device
    and not name.ends_with(".")
    and name.split_in(punctuation)
      .all(run => run.chars.all(char => unicode.is_letter(char) or char.is_digit()))
}

// A file or a folder that a pattern names. With `all:`, it takes in the hidden names below it too.
data Embedded { path: Text, takes_hidden: Bool }

pub type Embeds {
  embedders: Map<Embedded, FirstTwo> = Map(),
  modules: Set<Text> = Set(),  // the folders that have a go.mod
}

// Finds what the findings' patterns name, among the entries of the source folder.
pub fn Embeds.of(findings: [Finding], entries: [io.WalkEntry]) -> Embeds {
  var embeds = Embeds {}
  embedders = findings.filter(finding => not finding.embed_patterns.is_empty())
  if embedders.is_empty() { return embeds }

  var listing = Listing()
  for entry in entries {
    (folder, name) = (folder_of(entry.name), base_name(entry.name))
    listing.get_or_insert(folder, Set()).add(name)

    // A link may lead nowhere, and then Go takes no notice of it.
    if name == "go.mod" and entry.stat.kind != :link { embeds.modules.add(folder) }
  }

  // A pattern is only matched once, however many files in its folder have it.
  var by_pattern = Map<(Text, Text), FirstTwo>()
  for embedder in embedders {
    for pattern in embedder.embed_patterns {
      _ = by_pattern.get_or_insert((folder_of(embedder.name), pattern), FirstTwo())
        .add(embedder.name)
    }
  }

  for (folder, pattern), first_two in by_pattern {
    for path in matches(pattern.trim_prefix("all:"), folder, listing) {
      embedded = Embedded { path, takes_hidden: pattern.starts_with("all:") }
      edit known = embeds.embedders.get_or_insert(embedded, FirstTwo())
      for embedder in first_two.paths { _ = known.add(embedder) }
    }
  }

  embeds
}

// Returns the first file that embeds this one, by naming it or a folder above it.
pub fn Embeds.embedder_of(self, file: Finding) -> Text? {
  var found = List<Text>(), path = file.name[..], is_hidden = false
  loop {
    for takes_hidden in [false, true] {
      if (takes_hidden or not is_hidden)
          and @embedders.get(Embedded { path, takes_hidden }) is some(embedders)
          and embedders.paths.first_where(other => file.can_be_spared_by(other)) is some(first) {
        found.push(first)
      }
    }

    // In a whole folder, Go passes over links, other modules and names that aren't portable.
    (folder, some(last)) = path.cut_last('/') else break
    if file.is_link or @modules.has(folder) or not is_portable(last) { break }
    is_hidden = is_hidden or needs.is_hidden(last)
    path = folder
  }

  found.min()
}

// Whether the finding is advice to delete a file that's embedded.
pub spec fn Embeds.forbids(self, finding: Finding) -> Bool {
  finding.is_deletable() and @embedder_of(finding) is not none
}

pub fn Embeds.spare(self, edit findings: List<Finding>) {
  claim only_spares(old findings, findings)
  claim every finding in findings { not @forbids(finding) }

  for edit finding in findings {
    if finding.is_deletable() and @embedder_of(finding) is some(embedder) {
      finding.spare("{embedder} embeds it")
    }
  }
}
