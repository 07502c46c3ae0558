// Reads the archive back, to find what a change's reviewers have been sent.
import io
import system
import extra/mbox
import extra/mime
import ./entries { Entry, Place, for_each_entry }
import ./messages { attachment_name, change_field, kind_field, reviewer_field }
import ./owners { Reviewer }
import ./patch { Section }
import ./planning { Kind, Letter, Sent }

// The archive has something in it that this tool can't have written.
pub data Damaged { file: Text?, reason: Text }

Damaged is Shown {
  fn text(self) -> LogLine {
    system.unquoted_line(if @file is some(name) { "{name}: {@reason}" } else { @reason })
  }
}

const damaged_header = "a message about this change has a missing or damaged header"

// The messages about one change, oldest first. Only each reviewer's last request is kept whole.
pub data History { sent: List<Sent> = [], last_requests: Map<Reviewer, List<u8>> = Map() }

// Adds the next message, if it's about this change.
fn History.add(edit self, take message: List<u8>, change_name: Str) {
  // A request takes the place of its own reviewer's last one, and nothing else does.
  claim every reviewer: Reviewer {
    if recognize(old message, change_name) returns some(found)
        and found.kind is :request
        and found.to == reviewer {
      @last_requests.get(reviewer) == old message
    } else {
      @last_requests.get(reviewer) == (old @last_requests).get(reviewer)
    }
  }

  sent = recognize(message, change_name) else return
  if sent.kind is :request { @last_requests[sent.to] = message }
  @sent.push(sent)
}

// Returns the sections that a letter's files are to be compared with.
pub fn History.earlier_sections(self, letter: Letter) -> List<Section> {
  claim if succeeds and letter.kind is :request {
    match @last_requests.get(letter.to) {
      some(message) => attached_sections(message) == result
      none => result.is_empty()
    }
  }

  if letter.kind is :release { return [] }
  message = @last_requests.get(letter.to) else return []
  attached_sections(message) else fail Damaged {
    file: none,
    reason: "in the archive, the last request to {letter.to} has a damaged attachment",
  }
}

// Reads the first `end` bytes of sent.mbox, if there is one, and then the held message.
pub fn read_history(file: read io.File?, end: Size, held: [u8]?, change_name: Str) -> History {
  var search = Search { change_name }
  if file is some(archived) { search.add_file(archived, end) }
  if held is some(message) {
    search.add(message) catch _ { fail Damaged { file: file?.name, reason: damaged_header } }
  }

  if file is some(archived) { search.refuse_stray_lines(archived) }
  search.history
}

// What's been found so far. A stray line is kept until the end, as a later message may excuse it.
type Search {
  change_name: Str,
  history: History = History {},
  strays: List<(Place, StrayLine)> = [],
}

fn Search.add_file(edit self, file: io.File, end: Size) {
  for_each_entry(file, end, entry => @add_entry(entry)) catch e {
    if e is io.Error(cause) { fail cause }
    fail Damaged { file: file.name, reason: "{e}" }
  }
}

fn Search.add_entry(edit self, take entry: Entry) {
  Entry { message, place } = take entry
  if place is :above_first_separator and not can_precede_mail(message) { fail mbox.FormatError {} }
  @add(message) catch stray { @strays.push((place, stray)) }
}

// Any other text above the first separator means that the file isn't an archive at all.
fn can_precede_mail(text: [u8]) -> Bool { text.trim().is_empty() or has_change_field(text) }

fn Search.add(edit self, take message: List<u8>) {
  @excuse_torn_copies(message)
  @history.add(message, @change_name)
}

// A crash can leave the start of an entry, which stays if other mail is added before recovery. That
// isn't damage, since the message itself is still held, or has been archived further on.
fn Search.excuse_torn_copies(edit self, message: [u8]) {
  if @strays.is_empty() { return }
  id = id_of(mime.Headers.parse(message)) else return
  @strays.retain(((_, stray)) => stray.torn_id != id)
}

fn Search.refuse_stray_lines(self, file: io.File) {
  (place, stray) = @strays.first() else return
  line_number = place.line_number(file, stray.lines_above)
  fail Damaged { file: file.name, reason: "line {line_number}: {damaged_header}" }
}

// A line that names the change, but isn't part of a sound header. `lines_above` counts its
// message's lines before it. `torn_id` is that message's id, if it looks like what a crash leaves:
// it stops within its header, or has zeros for what never reached the disk.
data StrayLine { lines_above: Size, torn_id: Text? }

fn StrayLine.at(message: [u8], offset: Size) -> StrayLine {
  is_torn = message.has(0) or not message.trim_end().lines().any(line => line.is_empty())
  StrayLine {
    lines_above: message[..offset].count(byte => byte == '\n'),
    torn_id: if is_torn { id_of(mime.Headers.parse(message)) } else { none },
  }
}

// Returns none for a message about another change, or one that this tool didn't write. A damaged
// separator hides one message in another, so every line is searched, and not just the header.
fn recognize(message: [u8], change_name: Str) -> Sent? {
  headers = mime.Headers.parse(message)
  naming = lines_naming(message, change_name)
  if headers.get_text(change_field) != change_name {
    line = naming.first() else return none
    fail StrayLine.at(message, line)
  }

  // The search misses a field that's spelled in an odd way, such as `Name : value`. If such a
  // header is damaged, its first line is blamed.
  own_line = naming.first_where(offset => offset < headers.raw.size)
  first_line: Size = 0
  sent = read_sent(headers) else fail StrayLine.at(message, own_line else first_line)
  other_line = naming.first_where(offset => offset != own_line) else return sent
  fail StrayLine.at(message, other_line)
}

fn id_of(headers: mime.Headers) -> Text? {
  mime.parse_message_ids(try headers.get("Message-ID")).first()
}

fn read_sent(headers: mime.Headers) -> Sent? {
  to = try Reviewer.parse(try headers.get_text(reviewer_field))
  mailboxes = mime.parse_mailboxes_strict(try headers.get("To")) catch _ { return none }
  [mailbox] = mailboxes else return none
  if Reviewer.parse(mailbox.address) != to or headers.get("Content-Type") is none { return none }
  Sent { to, kind: try Kind.from_name(try headers.get_text(kind_field)), id: try id_of(headers) }
}

const change_prefix = "{change_field}:"

fn has_change_field(text: [u8]) -> Bool { text.contains("\n{change_prefix}") }

// Returns the offset of each line that begins X-Review-Change: and names this change.
fn lines_naming(message: [u8], change_name: Str) -> List<Size> {
  var found = List<Size>(), at: Size = 0
  for line in message.split('\n') {
    if line.starts_with_no_case_ascii(change_prefix)
        and not ends_with_soft_break(message[..at])
        and has_value(message[at + change_prefix.size..], change_name) {
      found.push(at)
    }

    at += line.size + 1
  }

  found
}

// This tool wraps a long line of its text with an =, so any part of a name can begin the next.
fn ends_with_soft_break(text: [u8]) -> Bool {
  (text.ends_with("=\n") or text.ends_with("=\r\n"))
    and has_change_field(text)
    and text.contains("\nContent-Transfer-Encoding: quoted-printable")
}

// Returns whether the field whose value begins `text` has this one. A value may be folded over
// several lines. An empty line among them may be its end or may be damage, so it's read both ways.
fn has_value(text: [u8], wanted: Str) -> Bool {
  var value = List<u8>(), is_unbroken = true
  for index, line in text.split('\n') {
    if index > 0 and line.trim().is_empty() {
      if is_unbroken and mime.decode_header_text(value.trim()) == wanted { return true }
      is_unbroken = false
    } else if index == 0 or line[0] is ' ' | '\t' {
      value.extend(line.trim_end_chars("\r"))
    } else {
      break
    }
  }

  mime.decode_header_text(value.trim()) == wanted
}

// Returns the sections in a request's attachment, if it has one, or none if they can't all be read.
fn attached_sections(message: [u8]) -> List<Section>? {
  (root, problems) = mime.parse(message, mime.Limits {})
  if not problems.is_empty() { return none }
  files = root.attachments()
  file = files.first_where(part => part.headers.file_name() == attachment_name) else return some([])
  patch.parse(file.decoded_body_strict()) catch _ { none }
}
