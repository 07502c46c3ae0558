// Matches a gitignore pattern against a name that isn't UTF-8, since `glob` only takes text.
import glob

type ByteSet = [Bool; 256]

// `any_run` is a `*`, and `any_folders` is a `**/`.
type Step = one_of(ByteSet) | any_run | any_folders

pub type BytePattern { steps: List<Step>, is_for_folders: Bool }

// Returns none if the pattern is malformed, or is a comment or a negation, which match nothing.
pub fn BytePattern.parse(pattern: Str) -> BytePattern? {
  if pattern.get(0) is some('#' | '!') { return none }
  path = pattern.trim_suffix("/")
  var reader = Reader { rest: path.trim_prefix("/") }, steps = List<Step>(), begins_name = true
  if not path.has('/') { steps.push(:any_folders) }
  while not reader.rest.is_empty() {
    var stars = 0
    while reader.accept("*") { stars += 1 }
    if stars == 0 {
      set = try reader.read_one()
      steps.push(:one_of(set))
      begins_name = set['/']
    } else if stars >= 2 and begins_name and (reader.accept("/") or reader.accept(`\/`)) {
      steps.push(:any_folders)
    } else {
      steps.push(:any_run)  // That does for a final `**`, as a folder covers all that's below it.
    }
  }

  BytePattern { steps, is_for_folders: pattern.ends_with("/") }
}

type Reader { rest: [u8] }

// Moves past this text, if it comes next.
fn Reader.accept(edit self, text: [u8]) -> Bool {
  @rest = @rest.strip_prefix(text) else return false
  true
}

fn Reader.read_literal(edit self) -> u8? {
  _ = @accept(`\`)
  byte = try @rest.first()
  @rest = @rest[1..]
  byte
}

// Reads a `?`, a set or a literal, and returns the bytes that it matches.
fn Reader.read_one(edit self) -> ByteSet? {
  var set = [false; 256]
  if @accept("?") {
    set = [true; 256]
  } else if @accept("[") {
    set = try @read_set()
  } else {
    set[try @read_literal()] = true
    return set
  }

  set['/'] = false
  set
}

// Reads what follows a set's `[`. A `]` that comes first is a member.
fn Reader.read_set(edit self) -> ByteSet? {
  is_negated = @accept("!") or @accept("^")
  var set = [is_negated; 256], previous: u8? = none
  loop {
    end = try @rest.find(']')
    if end > 2 and @rest.starts_with("[:") and @rest[end - 1] == ':' {
      // A class such as [:upper:] is all ASCII, so `glob` can say what's in it.
      class = try glob.GitPattern.parse("[{@rest[..end].utf8_lossy()}]]")
      for byte in u8(0)..128 {
        if class.matches("{Char(byte)}", false) { set[byte] = not is_negated }
      }

      @rest = @rest[end + 1..]
      previous = none
    } else if previous is some(low) and not @rest.starts_with("-]") and @accept("-") {
      for byte in low..=try @read_literal() { set[byte] = not is_negated }
      previous = none
    } else {
      byte = try @read_literal()
      set[byte] = not is_negated
      previous = byte
    }

    if @accept("]") { return set }
  }
}

// A pattern matches a path if it names the file itself, or any folder above it.
pub fn BytePattern.matches(self, path: [u8]) -> Bool {
  // `is_reached[at]` says whether the steps so far can match just `path[..at]`.
  var is_reached = List.filled_by(path.size + 1, at => at == 0)
  for step in @steps {
    match step {
      :one_of(set) => {
        for at, byte in reverse path { is_reached[at + 1] = is_reached[at] and set[byte] }
        is_reached[0] = false
      }
      :any_run => for at, byte in path {
        if is_reached[at] and byte != '/' { is_reached[at + 1] = true }
      }
      :any_folders => for at in (is_reached.find(true) else return false)..path.size {
        if path[at] == '/' { is_reached[at + 1] = true }
      }
    }
  }

  for at, byte in path {
    if byte == '/' and is_reached[at] { return true }
  }

  is_reached[path.size] and not @is_for_folders
}
