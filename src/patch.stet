// Reads what `git diff` prints. It works on bytes, since the files may have any encoding.
import system
import ./changed_files { FilePath }

// The lines from one `diff --git` to the next.
pub data Section { path: FilePath, text: List<u8> }

pub table Problem | message: LogLine {
  text_before     | "there's text before the first diff --git line"
  stray_line      | "this line doesn't belong in a section"
  bad_names       | "expected the name of this section's file, after git's a/ or b/"
  bad_path        | "the name isn't the path of a file from the top of the project"
  wrong_count     | "this hunk has more or fewer lines than its header says"
  unfinished      | "the section stops too soon"
  no_newline      | "the last line has no newline"
}

pub data InvalidPatch { line_number: Int, problem: Problem }

InvalidPatch is Shown {
  fn text(self) -> LogLine { "line {@line_number}: {@problem.message}" }
}

// One bad line fails the whole patch. Skipping a section could release its reviewers for good.
pub fn parse(patch: [u8]) -> List<Section> {
  // Every byte of the patch is in one section, unchanged and in order.
  claim if succeeds { result.flat_map(section => section.text) == patch }

  if not patch.is_empty() and not patch.ends_with("\n") {
    fail InvalidPatch { line_number: line_count(patch) + 1, problem: :no_newline }
  }

  var sections = List<Section>(), start = 0, lines_before = 0
  while start < patch.size {
    rest = patch[start..]
    text = if rest.find_bytes("\ndiff --git ") is some(at) { rest[..at + 1] } else { rest }
    sections.push(read_section(text, lines_before))
    start += text.size
    lines_before += line_count(text)
  }

  sections
}

fn line_count(text: [u8]) -> Int { text.count(byte => byte == '\n') }

// What's left of a section, and the number in the patch of the line that was read last.
type Lines { rest: [u8], number: Int }

// Reads the next line if it begins with `prefix`, and returns the rest of it. A CR ends no line.
fn Lines.next(edit self, prefix: Str = "") -> [u8]? {
  (line, after) = (try @rest.strip_prefix(prefix)).cut('\n')
  @rest = try after
  @number += 1
  line
}

// Reads a line that git always prints at this point.
fn Lines.demand(edit self, prefix: Str = "") -> [u8] { @next(prefix) else fail @unexpected() }

fn Lines.invalid(self, problem: Problem) -> InvalidPatch {
  InvalidPatch { line_number: @number, problem }
}

// Blames the next line, or the section's end if there isn't one.
fn Lines.unexpected(self) -> InvalidPatch {
  if @rest.is_empty() { return @invalid(:unfinished) }
  InvalidPatch { line_number: @number + 1, problem: :stray_line }
}

fn read_section(text: [u8], lines_before: Int) -> Section {
  claim if succeeds { result.text == text }

  var lines = Lines { rest: text, number: lines_before }
  names = lines.next("diff --git ") else fail InvalidPatch { line_number: 1, problem: :text_before }
  path = read_names(names) catch problem { fail lines.invalid(problem) }
  has_change = read_header(edit lines)
  has_contents = read_contents(edit lines, path)
  if not lines.rest.is_empty() or not (has_change or has_contents) { fail lines.unexpected() }
  Section { path, text }
}

// Reads the two names on a section's first line. They may have spaces, but they're the same size.
fn read_names(names: [u8]) -> FilePath {
  (old_name, rest) = (names[..names.size / 2], names[names.size / 2..])
  new_name = rest.strip_prefix(" ") else fail Problem.bad_names
  path = read_path(old_name, "a/")
  if read_path(new_name, "b/") != path { fail Problem.bad_names }
  path
}

fn read_path(written: [u8], prefix: Str) -> FilePath {
  name = changed_files.read_name(system.decode_file_name(written)) else fail Problem.bad_path
  path = name.strip_prefix(prefix) else fail Problem.bad_names
  FilePath.parse(path) catch _ { fail Problem.bad_path }
}

// Reads the lines before a section's contents. Returns whether they're a change in themselves.
fn read_header(edit lines: Lines) -> Bool {
  var has_change = false
  loop {
    if lines.next("old mode ") is not none {
      _ = lines.demand("new mode ")
      has_change = true
    } else if ["new file mode ", "deleted file mode "].any(start => lines.next(start) is not none) {
      has_change = true
    } else if ["index ", "dissimilarity index "].all(start => lines.next(start) is none) {
      return has_change
    }
  }
}

// Reads how the file's contents differ. Returns false if the section doesn't say.
fn read_contents(edit lines: Lines, path: FilePath) -> Bool {
  old_label = lines.next("--- ") else return false
  check_label(old_label, "a/", path) catch problem { fail lines.invalid(problem) }
  new_label = lines.demand("+++ ")
  check_label(new_label, "b/", path) catch problem { fail lines.invalid(problem) }

  read_hunk(edit lines)
  while lines.rest.starts_with("@@ ") { read_hunk(edit lines) }
  true
}

// The name after --- or +++ has to agree, or a reviewer would be sent the diff of another file.
fn check_label(label: [u8], prefix: Str, path: FilePath) {
  name = label.strip_suffix("\t") else label  // git adds a tab if the name has a space.
  if name != "/dev/null".bytes and read_path(name, prefix) != path { fail Problem.bad_names }
}

// Only the header's counts tell a hunk's lines from others, since a file may itself hold a patch.
fn read_hunk(edit lines: Lines) {
  header = lines.demand("@@ ")
  counts = hunk_counts(header) else fail lines.invalid(:stray_line)
  wrong_count = lines.invalid(:wrong_count)
  var old_left = counts.0, new_left = counts.1
  while old_left > 0 or new_left > 0 {
    if lines.rest.starts_with("@@ ") { fail wrong_count }
    line = lines.next() else fail wrong_count
    (old_lines, new_lines) = line_sides(line.first() else ' ') else fail lines.invalid(:stray_line)
    old_left -= old_lines
    new_left -= new_lines
    if old_left < 0 or new_left < 0 { fail wrong_count }
    _ = lines.next(`\ `)  // No newline at end of file
  }

  if lines.rest.first() is some(mark) and line_sides(mark) is not none { fail wrong_count }
}

// How many lines of the old file and of the new one a hunk's line stands for.
table line_sides(mark: u8) -> (Int, Int)? {
  ' '  => (1, 1)
  '-'  => (1, 0)
  '+'  => (0, 1)
  else => none
}

// Reads the two counts of "-1,2 +3,4 @@ heading".
fn hunk_counts(header: [u8]) -> (Int, Int)? {
  (ranges, some(_)) = header.cut_bytes(" @@") else return none
  (old_range, some(new_range)) = ranges.cut(' ') else return none
  (try range_count(old_range, "-"), try range_count(new_range, "+"))
}

// A count of 1 is left out.
fn range_count(range: [u8], sign: Str) -> Int? {
  (start, count) = (try range.strip_prefix(sign)).cut(',')
  _ = try start.parse_digits(10)
  if count is some(digits) { digits.parse_digits(10) } else { 1 }
}
