// The names of a change's files: how they're read, and how they're shown.
import system

// A path from the top of the project. It has one spelling, so no other can get past a pattern.
pub type FilePath = distinct Text where is_file_path(it)

fn is_file_path(text: Str) -> Bool {
  text.split('/').all(name => name != "" and name != "." and name != "..")
}

pub data InvalidPath { given: Text }

InvalidPath is Shown {
  fn text(self) -> LogLine {
    "{@given} isn't the path of a file from the top of the project"
  }
}

// Takes ./a and a//b as other spellings of a and a/b.
pub fn FilePath.parse(text: Str) -> FilePath {
  if text.starts_with("/") or text.ends_with("/") { fail InvalidPath { given: text } }
  names = text.split('/').filter(name => name != "" and name != ".")
  FilePath.of(names.join("/")) else fail InvalidPath { given: text }
}

// Reads an argument or a list's line, as `git diff --name-only` prints a path.
pub fn parse_given(given: Str) -> FilePath {
  FilePath.parse(read_name(given) else fail InvalidPath { given })
}

// Reads one name as git prints it, either bare or in quotes.
pub fn read_name(given: Str) -> Text? {
  // git quotes every control character. A bare one means that this is several paths, or part of
  // another kind of list, such as that of -z or --name-status. It would go to the wrong reviewers.
  if given.bytes.any(byte => byte < ' ') { return none }
  if given.starts_with("\"") { unquote(given) } else { Text(given) }
}

// Reads one path from each line that isn't empty.
pub fn parse_list(list: [u8]) -> List<FilePath> {
  var paths = List<FilePath>()
  for line in system.decode_file_name(list).trim_prefix("\u{feff}").lines() {
    if not line.is_empty() { paths.push(parse_given(line)) }
  }

  paths
}

// Reads a name in git's quotes, such as "caf\303\251".
fn unquote(quoted: Str) -> Text? {
  inside = try quoted.strip_prefix("\"")
  var rest = system.raw_name_bytes(try inside.strip_suffix("\""))[..], name = List<u8>()
  while rest.first() is some(first) {
    if first == '"' { return none }  // The quotes end early, as they do in "a" "b".
    (byte, size) = if first == '\\' { try read_escape(rest) } else { (first, 1) }
    name.push(byte)
    rest = rest[size..]
  }

  system.decode_file_name(name)
}

// Returns the byte that the escape at the start of `text` stands for, and the escape's size.
fn read_escape(text: [u8]) -> (u8, Size)? {
  if escaped_byte(try text.get(1)) is some(byte) { return (byte, 2) }
  digits = try text.slice(1, 4)
  (try u8.of(try digits.parse_digits(8)), 4)
}

table escaped_byte(letter: u8) -> u8? {
  'a'  => 7
  'b'  => 8
  't'  => 9
  'n'  => 10
  'v'  => 11
  'f'  => 12
  'r'  => 13
  '"'  => '"'
  '\\' => '\\'
  else => none
}

// Returns the path on one line. One that could pass for two files, or upset a terminal, is put in
// git's quotes.
pub fn FilePath.listed(self) -> Text {
  text = Text(self)
  if not text.chars.any(needs_escape) { return text }

  var quoted = "\""
  for char in text.chars {
    if needs_escape(char) {
      for byte in system.raw_name_bytes("{char}") { quoted.add("\\{byte.to_radix(8, 3)}") }
    } else {
      quoted.push_char(char)
    }
  }

  quoted + "\""
}

fn needs_escape(char: Char) -> Bool { char.is_unsafe_to_print() or char is '"' | '\\' | '\u{feff}' }
