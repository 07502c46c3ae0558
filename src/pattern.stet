// Matches a gitignore pattern against a path, byte by byte, as git does.
//
// A path is text, so each byte of it that isn't UTF-8 is held as an escape, which is a character of
// four bytes. `glob` is the faster matcher, and is right unless a pattern can tell an escape from
// the one byte that it stands for. Only then is a BytePattern needed.
import glob
import system
import ./byte_pattern { BytePattern }

pub type Pattern { for_text: glob.Gitignore, for_bytes: BytePattern? }

// A pattern that's malformed, or is a comment or a negation, matches nothing.
pub fn Pattern.parse(text: Str) -> Pattern {
  Pattern {
    // On its first line, `glob` would drop a byte-order mark that's part of the pattern.
    for_text: glob.parse_gitignore("\n{text}"),
    for_bytes: if can_tell_escapes(text) { BytePattern.parse(text) } else { none },
  }
}

// A pattern matches a path if it names the file itself, or any folder above it.
pub fn Pattern.matches(self, path: Str) -> Bool {
  match @for_bytes {
    some(pattern) if may_have_escape(path) => pattern.matches(system.raw_name_bytes(path))
    else => @for_text.ignores(path, false)
  }
}

// A `?` or a set counts bytes, and a literal character may be the same as an escape.
fn can_tell_escapes(pattern: Str) -> Bool {
  pattern.has('?') or pattern.has('[') or may_have_escape(pattern)
}

// Every escape begins with this byte, and hardly any other character does.
fn may_have_escape(text: Str) -> Bool { text.bytes.has(0xf4) }
