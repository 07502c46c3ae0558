// Decides what one run sends, from the owners, the changed files and the change's earlier messages.
import ./changed_files { FilePath }
import ./owners { Reviewer, Rule, owners_of }

pub type Kind = request | release

// An earlier message about this change. A history lists them in the order they were sent.
pub data Sent { to: Reviewer, kind: Kind, id: Text }

// Only a request in a run with --patch has a diff, or would have had one.
pub type Attachment = absent | diff(List<u8>) | too_large

// How a file's sections compare with those in its reviewer's last request.
pub type Mark = new | changed | unchanged

// A message to send. `first_id` is the message that began its thread, unless this one does.
// A follow-up with --patch has a mark for each of its files, and any other letter has none.
pub data Letter {
  to: Reviewer,
  kind: Kind,
  files: List<FilePath>,
  first_id: Text?,
  attachment: Attachment = :absent,
  marks: List<Mark> = [],
}

data RoutedFile { path: FilePath, owners: List<Reviewer> }

// A file that nobody is asked to review. Each of its owners, if it has any, has been released or is
// left out as the author.
pub data UnownedFile { path: FilePath, released: List<Reviewer>, is_authors_own: Bool }

pub data Plan { letters: List<Letter>, unowned: List<UnownedFile> }

spec fn owns(rules: [Rule], reviewer: Reviewer, path: FilePath) -> Bool {
  owners_of(rules, Text(path)).has(reviewer)
}

pub spec fn has_no_repeats(paths: [FilePath]) -> Bool { paths.all_distinct(path => path) }

pub spec fn was_released(history: [Sent], reviewer: Reviewer) -> Bool {
  any sent in history { sent.to == reviewer and sent.kind is :release }
}

spec fn refers_to_first(letter: Letter, history: [Sent]) -> Bool {
  id = letter.first_id else return every sent in history { sent.to != letter.to }
  any at in 0..history.size {
    history[at].to == letter.to
      and history[at].id == id
      and every earlier in 0..at { history[earlier].to != letter.to }
  }
}

// The author isn't asked to review, but may still be released. With none, nobody is left out.
pub fn plan(rules: [Rule], paths: [FilePath], history: [Sent], author: Reviewer?) -> Plan {
  proved require has_no_repeats(paths)

  // A letter lists exactly the changed files that its reviewer owns.
  claim every letter in result.letters {
    every path: FilePath {
      letter.files.has(path) == (paths.has(path) and owns(rules, letter.to, path))
    }
  }

  // Every changed file is listed for someone or else reported as unowned, and never both.
  claim every path in paths {
    (any letter in result.letters { letter.files.has(path) })
      != (any file in result.unowned { file.path == path })
  }

  // No file is listed twice in a letter, or reported twice.
  claim every letter in result.letters { has_no_repeats(letter.files) }
  claim result.unowned.all_distinct(file => file.path)

  // Only changed files are reported, and only if every owner but the author has been released.
  claim every file in result.unowned {
    paths.has(file.path) and every owner in owners_of(rules, Text(file.path)) {
      was_released(history, owner) or owner == author
    }
  }

  // Each has just its own released owners, and is the author's own if they're its only other one.
  claim every file in result.unowned {
    file.released == owners_of(rules, Text(file.path)).filter(owner => was_released(history, owner))
      and file.is_authors_own
        == (author is some(me) and owns(rules, me, file.path) and not was_released(history, me))
  }

  // Letters go to the owners but the author, and to those who have a thread and own nothing, apart
  // from anyone who's been released.
  claim every reviewer: Reviewer {
    (any letter in result.letters { letter.to == reviewer })
      == (not was_released(history, reviewer)
        and if (any path in paths { owns(rules, reviewer, path) }) {
          reviewer != author
        } else {
          any sent in history { sent.to == reviewer }
        })
  }

  // The author is never asked to review.
  claim every letter in result.letters { letter.to != author or letter.kind is :release }

  // Nobody gets two.
  claim every i in 0..result.letters.size {
    every j in 0..i { result.letters[i].to != result.letters[j].to }
  }

  // A letter is a release just when its reviewer has no files left.
  claim every letter in result.letters { (letter.kind is :release) == letter.files.is_empty() }
  claim every letter in result.letters {
    (letter.kind is :request) == any path in paths { owns(rules, letter.to, path) }
  }

  // A letter refers to the first message that its reviewer was sent, if there was one.
  claim every letter in result.letters { refers_to_first(letter, history) }

  // Nobody is released from a review that they were never asked for.
  claim every letter in result.letters { letter.kind is :request or letter.first_id is not none }

  // A share of the diff is only added afterward, so it has no say in who gets what.
  claim every letter in result.letters { letter.attachment is :absent and letter.marks.is_empty() }

  files = paths.map(path => RoutedFile { path, owners: owners_of(rules, Text(path)) })
  reviewers = active_reviewers(files, history)
  letters = reviewers.map(reviewer => letter_for(reviewer, files, history))

  // The claims are about `paths`, and the code works on `files` and `reviewers`. These steps link
  // them: each file is its path with that path's owners, no two have the same path, and each
  // reviewer has a letter. They only make the search for a proof shorter.
  prove every at, path in paths {
    files[at].path == path and files[at].owners == owners_of(rules, Text(path))
  }

  prove files.all_distinct(file => file.path)
  prove every reviewer in reviewers {
    any letter in letters { letter.to == reviewer }
  }

  unowned =
    files.filter(file => not file.owners.any(owner => owner != author and reviewers.has(owner)))
  Plan {
    letters: letters.filter(letter => letter.to != author or letter.kind is :release),
    unowned: unowned.map(file => UnownedFile {
      path: file.path,
      released: file.owners.filter(owner => not reviewers.has(owner)),
      is_authors_own: file.owners.any(owner => owner == author and reviewers.has(owner)),
    }),
  }
}

// Apart from the author's request, the letters are the same as if nobody were left out, and in the
// same order.
pub proof fn only_the_authors_request_is_left_out(
  rules: [Rule],
  paths: [FilePath],
  history: [Sent],
  author: Reviewer?,
) {
  require has_no_repeats(paths)

  claim plan(rules, paths, history, author).letters
    == plan(rules, paths, history, none).letters
      .filter(letter => not (letter.to == author and letter.kind is :request))
}

// Returns everyone who owns one of the files or has a thread, and hasn't been released.
fn active_reviewers(files: [RoutedFile], history: [Sent]) -> List<Reviewer> {
  claim every reviewer: Reviewer {
    result.has(reviewer)
      == (not was_released(history, reviewer)
        and ((any file in files { file.owners.has(reviewer) })
          or (any sent in history { sent.to == reviewer })))
  }

  claim every i in 0..result.size {
    every j in 0..i { result[i] != result[j] }
  }

  everyone = Set.of(files.flat_map(file => file.owners) + history.map(sent => sent.to))
  everyone.keys().filter(reviewer => {
    not history.any(sent => sent.to == reviewer and sent.kind is :release)
  })
}

fn letter_for(to: Reviewer, files: [RoutedFile], history: [Sent]) -> Letter {
  claim result.to == to
  claim every path: FilePath {
    result.files.has(path) == any file in files { file.path == path and file.owners.has(to) }
  }

  claim if files.all_distinct(file => file.path) { has_no_repeats(result.files) }

  owned = files.filter(file => file.owners.has(to)).map(file => file.path)
  Letter {
    to,
    kind: if owned.is_empty() { :release } else { :request },
    files: owned,
    first_id: history.first_where(sent => sent.to == to)?.id,
  }
}
