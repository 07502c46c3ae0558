// Reads the archive back, to find what a change's reviewers have been sent.
import io
import system
import extra/mbox
import extra/mime
import ./messages { attachment_name, change_field, kind_field, reviewer_field }
import ./owners { Reviewer }
import ./patch { Section }
import ./planning { Kind, Sent }

// One of the folder's files has something in it that this tool can't have written.
pub data Damaged { file: Text, reason: Text }

Damaged is Shown {
  fn text(self) -> LogLine { system.unquoted_line("{@file}: {@reason}") }
}

// The messages about one change, oldest first. Only each reviewer's last request is kept whole.
pub data History { sent: List<Sent> = [], last_requests: Map<Reviewer, List<u8>> = Map() }

// Adds the next message, if it's about this change.
fn History.add(edit self, take message: List<u8>, change_name: Str) {
  // A request takes the place of its own reviewer's last one, and nothing else does.
  claim every reviewer: Reviewer {
    if recognize(old message, change_name) returns some(found)
        and found.kind is :request
        and found.to == reviewer {
      @last_requests.get(reviewer) == old message
    } else {
      @last_requests.get(reviewer) == (old @last_requests).get(reviewer)
    }
  }

  sent = recognize(message, change_name) else return
  if sent.kind is :request { @last_requests[sent.to] = message }
  @sent.push(sent)
}

// Reads the file's first `end` bytes, and then the held message.
pub fn read_history(archived: read io.File?, end: Size, held: [u8]?, change_name: Str) -> History {
  file = archived else {
    var alone = History {}
    if held is some(message) { alone.add(message, change_name) }
    return alone
  }

  var reader = mbox.Reader.new(), at: Size = 0, first_chunk = some(copy preamble.bytes)
  var history = History {}, damage = List<Damage>()
  reader.max_message_bytes = system.no_limit  // Whatever was sent has to be read back.
  {
    loop {
      entry_at = reader.offset()
      message = reader.next(() => first_chunk.take() else next_chunk(file, edit at, end)) else break
      if entry_at == 0 and not can_precede_mail(message.bytes) { fail mbox.FormatError {} }
      excuse_torn_copies(edit damage, message.bytes)
      history.add(message.bytes, change_name) catch found {
        damage.push(Damage { entry_at, found })
      }
    }

    if held is some(message) {
      excuse_torn_copies(edit damage, message)
      history.add(message, change_name)
    }
  } catch e {
    if e is io.Error(cause) { fail cause }
    fail Damaged { file: file.name, reason: "{e}" }
  }

  if damage.first() is some(first) {
    fail Damaged { file: file.name, reason: "line {first.line_number(file)}: {first.found}" }
  }

  history
}

// A separator and an empty header, which are read before the file's own bytes. So if the file's
// first separator is damaged, its message becomes part of a body, as any other's would.
const preamble = "From -\n\n"

// Any other text above the first separator means that the file isn't an archive at all.
fn can_precede_mail(text: [u8]) -> Bool { text.trim().is_empty() or has_change_field(text) }

// `entry_at` is the offset of the damaged message's separator, counting the preamble.
data Damage { entry_at: Size, found: DamagedMessage }

fn Damage.line_number(self, file: io.File) -> Int {
  if @entry_at == 0 { return @found.lines_above }  // The first of those is the preamble's.
  var separator_line = 1
  file.read_with(max_bytes: @entry_at - preamble.size, chunk => {
    separator_line += chunk.count(byte => byte == '\n')
  })

  separator_line + 1 + @found.lines_above
}

// A crash can leave the start of an entry, which stays if other mail is added before recovery. That
// isn't damage, since the message itself is still held, or has been archived further on.
fn excuse_torn_copies(edit damage: List<Damage>, message: [u8]) {
  if damage.is_empty() { return }
  id = id_of(mime.Headers.parse(message)) else return
  damage.retain(earlier => earlier.found.torn_id != id)
}

fn next_chunk(file: io.File, edit at: Size, end: Size) -> List<u8>? {
  if at >= end { return none }
  left = end - at
  var chunk = try file.next_at(edit at)
  chunk.truncate(left)
  chunk
}

// A line names the change, but isn't part of a sound header. `lines_above` counts the message's
// lines before it. `torn_id` is its Message-ID, if it looks like what a crash leaves: it stops
// within its header, or has zeros for what never reached the disk.
data DamagedMessage { lines_above: Size, torn_id: Text? }

DamagedMessage is Shown {
  fn text(self) -> LogLine {
    "a message about this change has a missing or damaged header"
  }
}

// Returns none for a message about another change, or one that this tool didn't write. A damaged
// separator hides one message in another, so every line is searched, and not just the header.
fn recognize(message: [u8], change_name: Str) -> Sent? {
  headers = mime.Headers.parse(message)
  var naming = lines_naming(message, change_name), sent: Sent? = none
  if headers.get_text(change_field) == change_name {
    // A header can spell the field in odd ways that the search doesn't know, as `Name : value`.
    own_line = if naming.first() is some(at) and at < headers.raw.size {
      naming.remove(0)
    } else {
      0
    }

    sent = some(read_sent(headers) else fail damage_at(message, own_line))
  }

  if naming.first() is some(at) { fail damage_at(message, at) }
  sent
}

fn damage_at(message: [u8], at: Size) -> DamagedMessage {
  is_torn = message.has(0) or not message.trim_end().lines().any(line => line.is_empty())
  DamagedMessage {
    lines_above: message[..at].count(byte => byte == '\n'),
    torn_id: if is_torn { id_of(mime.Headers.parse(message)) } else { none },
  }
}

fn id_of(headers: mime.Headers) -> Text? {
  mime.parse_message_ids(try headers.get("Message-ID")).first()
}

fn read_sent(headers: mime.Headers) -> Sent? {
  to = try Reviewer.parse(try headers.get_text(reviewer_field))
  mailboxes = mime.parse_mailboxes_strict(try headers.get("To")) catch _ { return none }
  [mailbox] = mailboxes else return none
  if Reviewer.parse(mailbox.address) != to or headers.get("Content-Type") is none { return none }
  Sent { to, kind: try Kind.from_name(try headers.get_text(kind_field)), id: try id_of(headers) }
}

const change_prefix = "{change_field}:"

fn has_change_field(text: [u8]) -> Bool { text.contains("\n{change_prefix}") }

// Returns the offset of each line that begins X-Review-Change: and names this change.
fn lines_naming(message: [u8], change_name: Str) -> List<Size> {
  var found = List<Size>(), at: Size = 0
  for line in message.split('\n') {
    if line.starts_with_no_case_ascii(change_prefix)
        and not ends_with_soft_break(message[..at])
        and has_value(message[at + change_prefix.size..], change_name) {
      found.push(at)
    }

    at += line.size + 1
  }

  found
}

// This tool wraps a long line of its text with an =, so any part of a name can begin the next.
fn ends_with_soft_break(text: [u8]) -> Bool {
  (text.ends_with("=\n") or text.ends_with("=\r\n"))
    and has_change_field(text)
    and text.contains("\nContent-Transfer-Encoding: quoted-printable")
}

// Returns whether the field whose value begins `text` has this one. A value may be folded over
// several lines. An empty line among them may be its end or may be damage, so it's read both ways.
fn has_value(text: [u8], wanted: Str) -> Bool {
  var value = List<u8>(), is_unbroken = true
  for index, line in text.split('\n') {
    if index > 0 and line.trim().is_empty() {
      if is_unbroken and mime.decode_header_text(value.trim()) == wanted { return true }
      is_unbroken = false
    } else if index == 0 or line[0] is ' ' | '\t' {
      value.extend(line.trim_end_chars("\r"))
    } else {
      break
    }
  }

  mime.decode_header_text(value.trim()) == wanted
}

// Returns the sections in a request's attachment, if it has one, or none if they can't all be read.
pub fn attached_sections(message: [u8]) -> List<Section>? {
  (root, problems) = mime.parse(message, mime.Limits {})
  if not problems.is_empty() { return none }
  files = root.attachments()
  file = files.first_where(part => part.headers.file_name() == attachment_name) else return some([])
  patch.parse(file.decoded_body_strict()) catch _ { none }
}
