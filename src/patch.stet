// Reads what `git diff` prints. It works on bytes, since the files may have any encoding.
import system
import ./changed_files { FilePath }

// The lines from one `diff --git` to the next.
pub data Section { path: FilePath, renamed_from: FilePath? = none, text: List<u8> }

// Returns the files that the section changes, and so belongs to.
pub fn Section.paths(self) -> List<FilePath> {
  if @renamed_from is some(old_path) { [old_path, @path] } else { [@path] }
}

pub fn Section.is_for_any(self, files: Set<FilePath>) -> Bool {
  files.has(@path) or (@renamed_from is some(old_path) and files.has(old_path))
}

// Returns each changed file once, in the patch's order.
pub fn changed_paths(sections: [Section]) -> List<FilePath> {
  claim result.all_distinct(path => path)
  claim every path: FilePath {
    result.has(path)
      == any section in sections { section.path == path or section.renamed_from == path }
  }

  Set.of(sections.flat_map(section => section.paths())).keys()
}

pub table Problem | message: LogLine {
  text_before     | "there's text before the first diff --git line"
  stray_line      | "this line doesn't belong in a section"
  bad_names       | "expected the name of this section's file, after git's a/ or b/"
  bad_path        | "the name isn't the path of a file from the top of the project"
  wrong_count     | "this hunk has more or fewer lines than its header says"
  unfinished      | "the section stops too soon"
  no_newline      | "the last line has no newline"
}

pub data InvalidPatch { line_number: Int, problem: Problem }

InvalidPatch is Shown {
  fn text(self) -> LogLine { "line {@line_number}: {@problem.message}" }
}

// One bad line fails the whole patch. Skipping a section could release its reviewers for good.
pub fn parse(patch: [u8]) -> List<Section> {
  // Every byte of the patch is in one section, unchanged and in order.
  claim if succeeds { result.flat_map(section => section.text) == patch }

  if not patch.is_empty() and not patch.ends_with("\n") {
    fail InvalidPatch { line_number: line_count(patch) + 1, problem: :no_newline }
  }

  var sections = List<Section>(), start = 0, lines_before = 0
  while start < patch.size {
    rest = patch[start..]
    text = if rest.find_bytes("\ndiff --git ") is some(at) { rest[..at + 1] } else { rest }
    sections.push(read_section(text, lines_before))
    start += text.size
    lines_before += line_count(text)
  }

  sections
}

fn line_count(text: [u8]) -> Int { text.count(byte => byte == '\n') }

// What's left of a section, and the number in the patch of the line that was read last.
type Lines { rest: [u8], number: Int }

// Reads the next line if it begins with `prefix`, and returns the rest of it. A CR ends no line.
fn Lines.next(edit self, prefix: Str = "") -> [u8]? {
  (line, after) = (try @rest.strip_prefix(prefix)).cut('\n')
  @rest = try after
  @number += 1
  line
}

fn Lines.skip_any(edit self, prefixes: [Str]) -> Bool {
  prefixes.any(prefix => @next(prefix) is not none)
}

// Reads a line that git always prints at this point.
fn Lines.demand(edit self, prefix: Str = "") -> [u8] { @next(prefix) else fail @unexpected() }

fn Lines.invalid(self, problem: Problem) -> InvalidPatch {
  InvalidPatch { line_number: @number, problem }
}

// Blames the next line, or the section's end if there isn't one.
fn Lines.unexpected(self) -> InvalidPatch {
  if @rest.is_empty() { return @invalid(:unfinished) }
  InvalidPatch { line_number: @number + 1, problem: :stray_line }
}

fn read_section(text: [u8], lines_before: Int) -> Section {
  claim if succeeds { result.text == text }

  var lines = Lines { rest: text, number: lines_before }
  written = lines.next("diff --git ")
    else fail InvalidPatch { line_number: 1, problem: :text_before }
  header = read_header(edit lines)
  names = read_names(written, header.move) catch problem {
    fail InvalidPatch { line_number: lines_before + 1, problem }
  }

  has_contents = read_binary(edit lines) or read_hunks(edit lines, names)
  if not lines.rest.is_empty() or not (header.has_change or has_contents) {
    fail lines.unexpected()
  }

  is_rename = header.move is some(move) and move.kind is :renamed
  Section {
    path: names.new_path,
    renamed_from: if is_rename { names.old_path } else { none },
    text,
  }
}

table MoveKind | word: Str {
  renamed      | "rename"
  copied       | "copy"
}

// The names on a pair of lines such as `rename from` and `rename to`, as they're written there.
data Move { kind: MoveKind, old_name: List<u8>, new_name: List<u8> }

// The lines before a section's contents. Some, such as a new mode, are a change in themselves.
data Header { move: Move? = none, has_change: Bool = false }

fn read_header(edit lines: Lines) -> Header {
  var header = Header {}
  loop {
    if header.move is none and read_move(edit lines) is some(move) {
      header = Header { move, has_change: true }
    } else if lines.next("old mode ") is not none {
      _ = lines.demand("new mode ")
      header.has_change = true
    } else if lines.skip_any(["new file mode ", "deleted file mode "]) {
      header.has_change = true
    } else if not lines.skip_any(["index ", "similarity index ", "dissimilarity index "]) {
      return header
    }
  }
}

fn read_move(edit lines: Lines) -> Move? {
  for kind in MoveKind.all {
    old_name = lines.next("{kind.word} from ") else continue
    return Move { kind, old_name, new_name: lines.demand("{kind.word} to ") }
  }

  none
}

data Names { old_path: FilePath, new_path: FilePath }

// Reads the two names on a section's first line. They may have spaces, so they're told apart by
// size. The old one is a/ and the name that it moved from, or else it's as long as the new one.
fn read_names(written: [u8], move: Move?) -> Names {
  old_size = if move is some(moved) { "a/".size + moved.old_name.size } else { written.size / 2 }
  if written.get(old_size) != ' ' { fail Problem.bad_names }
  old_path = read_path(written[..old_size], "a/")
  new_path = read_path(written[old_size + 1..], "b/")
  is_consistent = match move {
    some(moved) =>
      old_path == read_path(moved.old_name, "") and new_path == read_path(moved.new_name, "")
    none => old_path == new_path
  }

  if not is_consistent { fail Problem.bad_names }
  Names { old_path, new_path }
}

fn read_path(written: [u8], prefix: Str) -> FilePath {
  name = changed_files.read_name(system.decode_file_name(written)) else fail Problem.bad_path
  path = name.strip_prefix(prefix) else fail Problem.bad_names
  FilePath.parse(path) catch _ { fail Problem.bad_path }
}

// Reads what git prints for a binary file, with or without --binary. Returns false if it isn't one.
fn read_binary(edit lines: Lines) -> Bool {
  if lines.next("Binary files ") is not none { return true }
  rest = lines.next("GIT binary patch") else return false
  if not rest.is_empty() { fail lines.invalid(:stray_line) }

  // The second hunk undoes the first.
  read_binary_hunk(edit lines)
  if not lines.rest.is_empty() { read_binary_hunk(edit lines) }
  true
}

fn read_binary_hunk(edit lines: Lines) {
  if not lines.skip_any(["literal ", "delta "]) { fail lines.unexpected() }
  loop {
    line = lines.demand()
    if line.is_empty() { return }
    if not is_binary_line(line) { fail lines.invalid(:stray_line) }
  }
}

// A letter gives a count of 1 to 52 bytes, and then each four of them are five characters.
fn is_binary_line(line: [u8]) -> Bool {
  count = match line.first() {
    some('A'..='Z') => Int(line[0]) - 'A' + 1
    some('a'..='z') => Int(line[0]) - 'a' + 27
    else => return false
  }

  line.size == 1 + 5 * count.ceil_div(4)
}

// Reads how a text file's contents differ. Returns false if the section doesn't say.
fn read_hunks(edit lines: Lines, names: Names) -> Bool {
  old_label = lines.next("--- ") else return false
  check_label(old_label, "a/", names.old_path) catch problem { fail lines.invalid(problem) }
  new_label = lines.demand("+++ ")
  check_label(new_label, "b/", names.new_path) catch problem { fail lines.invalid(problem) }

  read_hunk(edit lines)
  while lines.rest.starts_with("@@ ") { read_hunk(edit lines) }
  true
}

// The name after --- or +++ has to agree, or a reviewer would be sent the diff of another file.
fn check_label(label: [u8], prefix: Str, path: FilePath) {
  name = label.strip_suffix("\t") else label  // git adds a tab if the name has a space.
  if name != "/dev/null".bytes and read_path(name, prefix) != path { fail Problem.bad_names }
}

// Only the header's counts tell a hunk's lines from others, since a file may itself hold a patch.
fn read_hunk(edit lines: Lines) {
  header = lines.demand("@@ ")
  counts = hunk_counts(header) else fail lines.invalid(:stray_line)
  wrong_count = lines.invalid(:wrong_count)
  var old_left = counts.0, new_left = counts.1
  while old_left > 0 or new_left > 0 {
    if lines.rest.starts_with("@@ ") { fail wrong_count }
    line = lines.next() else fail wrong_count
    (old_lines, new_lines) = line_sides(line.first() else ' ') else fail lines.invalid(:stray_line)
    old_left -= old_lines
    new_left -= new_lines
    if old_left < 0 or new_left < 0 { fail wrong_count }
    _ = lines.next(`\ `)  // No newline at end of file
  }

  if lines.rest.first() is some(mark) and line_sides(mark) is not none { fail wrong_count }
}

// How many lines of the old file and of the new one a hunk's line stands for.
table line_sides(mark: u8) -> (Int, Int)? {
  ' '  => (1, 1)
  '-'  => (1, 0)
  '+'  => (0, 1)
  else => none
}

// Reads the two counts of "-1,2 +3,4 @@ heading".
fn hunk_counts(header: [u8]) -> (Int, Int)? {
  (ranges, some(_)) = header.cut_bytes(" @@") else return none
  (old_range, some(new_range)) = ranges.cut(' ') else return none
  (try range_count(old_range, "-"), try range_count(new_range, "+"))
}

// A count of 1 is left out.
fn range_count(range: [u8], sign: Str) -> Int? {
  (start, count) = (try range.strip_prefix(sign)).cut(',')
  _ = try start.parse_digits(10)
  if count is some(digits) { digits.parse_digits(10) } else { 1 }
}
