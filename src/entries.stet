// Splits sent.mbox into its messages, and keeps track of where each one is.
import io
import system
import extra/mbox

// Text above the first separator is given as the body of a message with an empty header. So if that
// separator is damaged, its message becomes part of a body, as any other's would.
pub data Entry { message: List<u8>, place: Place }

// An offset is that of the message's separator in the file.
pub type Place = above_first_separator | at_offset(Size)

// Passes on each entry in the file's first `end` bytes. The first is always what's above the first
// separator, even if that's nothing.
pub fn for_each_entry<E>(
  file: io.File,
  end: Size,
  visit: fn(take Entry) fails E | mbox.FormatError,
) {
  // The reader has to begin at a separator, so it's given one, and an empty header.
  start = "From -\n\n"
  var reader = mbox.Reader.new(), first_chunk = some(copy start.bytes), at: Size = 0
  reader.max_message_bytes = system.no_limit  // Whatever was sent has to be read back.

  var place = Place.above_first_separator
  while reader.next(() => first_chunk.take() else next_chunk(file, edit at, end)) is some(found) {
    visit(Entry { message: found.bytes, place })
    place = :at_offset(reader.offset() - start.size)
  }
}

fn next_chunk(file: io.File, edit at: Size, end: Size) -> List<u8>? {
  if at >= end { return none }
  left = end - at
  var chunk = try file.next_at(edit at)
  chunk.truncate(left)
  chunk
}

// Returns the number in the file of an entry's line, given how many of its message's are above it.
// This reads the file again, so it's only for reporting damage.
pub fn Place.line_number(self, file: io.File, lines_above: Size) -> Int {
  match self {
    :above_first_separator => lines_above  // The line that ends its empty header isn't in the file.
    :at_offset(offset) => {
      var separator_line = 1
      file.read_with(max_bytes: offset, chunk => {
        separator_line += chunk.count(byte => byte == '\n')
      })

      separator_line + 1 + lines_above
    }
  }
}
