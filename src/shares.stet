// Gives each request its reviewer's share of the diff.
import ./changed_files { FilePath }
import ./patch { Section }
import ./planning { Letter }

pub type ByteLimit = Int where it >= 0, "can't be negative"

// The whole change's sections, and the most that one attachment may hold.
pub data Diff { sections: List<Section>, max_bytes: ByteLimit }

spec fn belongs_to(section: Section, path: FilePath) -> Bool {
  section.path == path or section.renamed_from == path
}

// The sections of these files, each once, in the patch's order.
spec fn text_of(sections: [Section], files: [FilePath]) -> [u8] {
  sections
    .filter(section => any path in files { belongs_to(section, path) })
    .flat_map(section => section.text)
}

pub fn attach(take letter: Letter, diff: Diff) -> Letter {
  // A release stays as it is, and a request keeps its reviewer, its files and its thread.
  claim if (old letter).kind is :release { result == old letter }
  claim result == Letter { ..old letter, attachment: result.attachment }

  // A request has exactly the sections of its files, unless they come to more than the limit.
  spec share = text_of(diff.sections, (old letter).files)
  claim if result.kind is :request {
    match result.attachment {
      :diff(text) => text == share and share.size <= diff.max_bytes
      :too_large => share.size > diff.max_bytes
      :absent => false
    }
  }

  if letter.kind is :release { return letter }
  files = Set.of(letter.files)
  sections = diff.sections.filter(section => section.is_for_any(files))
  text = sections.flat_map(section => section.text)
  Letter { ..letter, attachment: if text.size > diff.max_bytes { :too_large } else { :diff(text) } }
}
