// Gives each request its reviewer's share of the diff, and says what's different since their last.
import ./changed_files { FilePath }
import ./history { History }
import ./patch { Section }
import ./planning { Letter, Mark }

pub type ByteLimit = Int where it >= 0, "can't be negative"

// The whole change's sections, and the most that one attachment may hold.
pub data Diff { sections: List<Section>, max_bytes: ByteLimit }

spec fn belongs_to(section: Section, path: FilePath) -> Bool {
  section.path == path or section.renamed_from == path
}

// The sections of these files, each once, in the patch's order.
spec fn text_of(sections: [Section], files: [FilePath]) -> [u8] {
  sections
    .filter(section => any path in files { belongs_to(section, path) })
    .flat_map(section => section.text)
}

spec fn has_section(sections: [Section], path: FilePath) -> Bool {
  any section in sections { belongs_to(section, path) }
}

spec fn diff_of(sections: [Section], path: FilePath) -> [u8] {
  sections.filter(section => belongs_to(section, path)).flat_map(section => section.text)
}

spec fn is_true_mark(mark: Mark, path: FilePath, now: [Section], earlier: [Section]) -> Bool {
  match mark {
    :new => not has_section(earlier, path)
    :changed => has_section(earlier, path) and diff_of(earlier, path) != diff_of(now, path)
    :unchanged => has_section(earlier, path) and diff_of(earlier, path) == diff_of(now, path)
  }
}

// Gives each request its share of the diff, if there is one.
pub fn with_shares(letters: [Letter], diff: Diff?, history: History) -> List<Letter> {
  claim if succeeds {
    match diff {
      some(given) => result.size == letters.size and every at, letter in letters {
        history.earlier_sections(letter) returns earlier
          and result[at] == attach(letter, given, earlier)
      }
      none => result == letters
    }
  }

  // Nobody gets a kind of letter that wasn't planned for them.
  claim if succeeds {
    every shared in result {
      any letter in letters { letter.to == shared.to and letter.kind == shared.kind }
    }
  }

  given = diff else return copy letters
  letters.map(letter => attach(letter, given, history.earlier_sections(letter)))
}

// `earlier` is what was attached to the last request that this reviewer was sent.
fn attach(take letter: Letter, diff: Diff, earlier: [Section]) -> Letter {
  // A release stays as it is, and a request keeps its reviewer, its files and its thread.
  claim if (old letter).kind is :release { result == old letter }
  claim result == Letter { ..old letter, attachment: result.attachment, marks: result.marks }

  // A request has exactly the sections of its files, unless they come to more than the limit.
  spec share = text_of(diff.sections, (old letter).files)
  claim if result.kind is :request {
    match result.attachment {
      :diff(text) => text == share and share.size <= diff.max_bytes
      :too_large => share.size > diff.max_bytes
      :absent => false
    }
  }

  // A follow-up marks each file by its sections in the whole patch, even if they aren't attached.
  claim if result.kind is :request {
    result.marks.size == (if result.first_id is none { 0 } else { result.files.size })
      and every at, mark in result.marks {
        is_true_mark(mark, result.files[at], diff.sections, earlier)
      }
  }

  if letter.kind is :release { return letter }
  sections = sections_for(letter.files, diff.sections)
  text = sections.flat_map(section => section.text)
  marks = if letter.first_id is none { [] } else { compare(letter.files, sections, earlier) }
  Letter {
    ..letter,
    attachment: if text.size > diff.max_bytes { :too_large } else { :diff(text) },
    marks,
  }
}

fn sections_for(files: [FilePath], sections: [Section]) -> List<Section> {
  claim result.flat_map(section => section.text) == text_of(sections, files)
  claim every path in files { diff_of(result, path) == diff_of(sections, path) }

  wanted = Set.of(files)
  sections.filter(section => section.is_for_any(wanted))
}

fn compare(files: [FilePath], now: [Section], earlier: [Section]) -> List<Mark> {
  claim result.size == files.size
  claim every at, mark in result { is_true_mark(mark, files[at], now, earlier) }

  (diffs, earlier_diffs) = (diffs_by_file(now), diffs_by_file(earlier))
  files.map(path => match earlier_diffs.get(path) {
    none => Mark.new
    some(text) => if text == (diffs.get(path) else []) { :unchanged } else { :changed }
  })
}

fn diffs_by_file(sections: [Section]) -> Map<FilePath, List<u8>> {
  claim every path: FilePath {
    match result.get(path) {
      some(text) => has_section(sections, path) and text == diff_of(sections, path)
      none => not has_section(sections, path)
    }
  }

  var diffs = Map<FilePath, List<u8>>()
  for section in sections {
    diffs.get_or_insert(section.path, []).extend(section.text)
    if section.renamed_from is some(old_path) and old_path != section.path {
      diffs.get_or_insert(old_path, []).extend(section.text)
    }
  }

  diffs
}
