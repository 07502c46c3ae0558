// Writes a letter as a mail message, and recognizes that message when it's read from the archive.
import smtp
import extra/mime
import ./owners { Reviewer }
import ./planning { Kind, Letter, Sent }

pub type ChangeName = Text
  where is_change_name(it), "has to be one line of text, with no space at either end"

fn is_change_name(text: Str) -> Bool {
  not text.is_empty() and text == text.trim() and not text.chars.any(c => c.is_unsafe_to_print())
}

pub type Author = distinct Text where smtp.Address.parse(it) is not none

pub fn Author.address(self) -> smtp.Address {
  smtp.Address.parse(Text(self)) else panic("an Author is a valid address")
}

pub data Change { name: ChangeName, author: Author }

// A message with its envelope. `text` is the whole of it, with LF line endings, as an mbox file
// has.
pub data Outgoing { sender: Author, to: Reviewer, date: Moment, text: Text }

// Reruns find their threads by these fields, so existing archives depend on the names.
const change_field = "X-Review-Change"
const reviewer_field = "X-Review-Reviewer"
const kind_field = "X-Review-Kind"

pub fn compose(change: Change, letter: Letter, now: Moment, unique_id: Str) -> Outgoing {
  var headers: List<smtp.Header> = [
    smtp.Header { name: change_field, value: change.name },
    smtp.Header { name: reviewer_field, value: Text(letter.to) },
    smtp.Header { name: kind_field, value: letter.kind.name },
  ]

  // Some mail programs only keep a thread together if its subject stays the same.
  var subject = "[review] {change.name}"
  if letter.first_id is some(id) {
    subject = "Re: {subject}"
    headers.push(smtp.Header { name: "In-Reply-To", value: "<{id}>" })
    headers.push(smtp.Header { name: "References", value: "<{id}>" })
  }

  mail = smtp.Mail {
    sender: smtp.Mailbox { name: "", address: change.author.address() },
    to: [smtp.Mailbox { name: "", address: letter.to.address() }],
    subject,
    text: body(change.name, letter),
    headers,
  }

  var message = ""
  mail.write(now, unique_id, edit message)
  Outgoing { sender: change.author, to: letter.to, date: now, text: message.replace("\r\n", "\n") }
}

fn body(name: Str, letter: Letter) -> Text {
  list = letter.files.map(path => "  {path.listed()}\n").join("")
  match letter.kind {
    :request if letter.first_id is none => "Please review your files in {name}:\n\n{list}"
    :request => "There's a new push to {name}. Your files to review are now:\n\n{list}"
    :release => """
      You no longer own any file in {name}, so you're released from its review.
      You won't get any more requests for it.

      """
  }
}

// A message says that it's about the change, but not what it was or who got it.
pub data DamagedMessage {}

DamagedMessage is Shown {
  fn text(self) -> LogLine {
    "a message about this change has a missing or damaged header"
  }
}

// Returns none for a message about another change, or one that this tool didn't write.
pub fn recognize(message: [u8], change_name: Str) -> Sent? {
  headers = mime.Headers.parse(message)
  if (try headers.get_text(change_field)) != change_name { return none }
  read_sent(headers) else fail DamagedMessage {}
}

fn read_sent(headers: mime.Headers) -> Sent? {
  Sent {
    to: try Reviewer.parse(try headers.get_text(reviewer_field)),
    kind: try Kind.from_name(try headers.get_text(kind_field)),
    id: try mime.parse_message_ids(try headers.get("Message-ID")).first(),
  }
}
