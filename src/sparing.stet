// Withdraws the advice to delete a file, wherever following it could do harm.
import io
import ./embeds { Embeds }
import ./findings { Finding, base_name, only_spares }
import ./includes { Includes }
import ./links

// Makes undecided each dead or stranded file that may still be needed, or can't be named safely.
//
// A pass leaves alone what an earlier one spared, so their order picks the explanation of a file
// that has several reasons. It affects verdicts too. Includes come after the first three, since a
// file that's spared counts as an includer. Links come last, since what's spared may be a link.
pub fn spare_all(
  edit findings: List<Finding>,
  entries: [io.WalkEntry],
  shown_folder: Str,
  all_sources: Bool,
) {
  claim only_spares(old findings, findings)
  claim every link in old findings {
    every finding in findings {
      if link.is_link_keeping(finding) or link.lost_target == base_name(finding.name) {
        not finding.is_deletable()
      }
    }
  }

  claim any Embeds.of(embedders, _) returned found {
    embedders == old findings and every finding in findings { not found.forbids(finding) }
  }

  claim if all_sources {
    any Includes.of(_, _) returned found {
      every finding in findings { not found.forbids(finding) }
    }
  }

  claim every finding in findings {
    if finding.is_deletable() and finding.has_line { finding.is_printed_exactly(shown_folder) }
  }

  Embeds.of(findings, entries).spare(edit findings)
  spare_misprinted(edit findings, shown_folder)
  links.spare_namesakes(edit findings)
  if all_sources { Includes.of(findings, entries).spare(edit findings) }
  links.spare_linked(edit findings)
}

fn is_printable(text: Str) -> Bool { text.chars.all(char => not char.is_unsafe_to_print()) }

// A path that's printed with U+FFFD in it may spell the name of another file.
fn spare_misprinted(edit findings: List<Finding>, shown_folder: Str) {
  claim only_spares(old findings, findings)
  claim every finding in findings {
    if finding.is_deletable() and finding.has_line { finding.is_printed_exactly(shown_folder) }
  }

  for edit finding in findings {
    if finding.is_deletable()
        and finding.has_line
        and not (is_printable(shown_folder) and is_printable(finding.name)) {
      finding.spare("its path can't be printed exactly")
    }
  }
}
