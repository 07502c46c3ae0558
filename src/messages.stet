// Writes a letter as a mail message.
import smtp
import ./changed_files { FilePath }
import ./owners { Reviewer }
import ./planning { Letter, Mark }

// Reruns read the name back from a header, which would drop a byte-order mark at its start.
pub type ChangeName = Text
  where is_change_name(it), "has to be one line of text, with no space at either end",
    not it.starts_with("\u{feff}"), "can't begin with a byte-order mark"

fn is_change_name(text: Str) -> Bool {
  not text.is_empty() and text == text.trim() and not text.chars.any(c => c.is_unsafe_to_print())
}

pub type Author = distinct Text where smtp.Address.parse(it) is not none

pub fn Author.address(self) -> smtp.Address {
  smtp.Address.parse(Text(self)) else panic("an Author is a valid address")
}

// Returns none for an address that no owners file could name, as it isn't valid in lower case.
pub fn Author.as_reviewer(self) -> Reviewer? {
  claim every reviewer: Reviewer {
    (result == reviewer) == (Text(reviewer) == Text(self).lower_ascii())
  }

  Reviewer.parse(Text(self))
}

pub data Change { name: ChangeName, author: Author }

// A message with its envelope. `text` is the whole of it, with LF line endings, as an mbox file
// has.
pub data Outgoing { sender: Author, to: Reviewer, date: Moment, text: Text }

// Reruns find their threads by these fields, so existing archives depend on the names.
pub const change_field = "X-Review-Change"
pub const reviewer_field = "X-Review-Reviewer"
pub const kind_field = "X-Review-Kind"

pub const attachment_name = "review.patch"

pub fn compose(change: Change, letter: Letter, now: Moment, unique_id: Str) -> Outgoing {
  claim if succeeds { result.to == letter.to and result.sender == change.author }
  claim if succeeds {
    result.text == mail_for(change, letter).full_text(now, unique_id).replace("\r\n", "\n")
  }

  var message = ""
  mail_for(change, letter).write(now, unique_id, edit message)
  Outgoing { sender: change.author, to: letter.to, date: now, text: message.replace("\r\n", "\n") }
}

// The values of the mail's extra header fields that have this name.
spec fn values_of(mail: smtp.Mail, name: Str) -> [Text] {
  mail.headers.filter(header => header.name == name).map(header => header.value)
}

fn file_line(path: FilePath, mark: Mark?) -> Text {
  if mark is some(shown) { "  {path.listed()} ({shown.name})" } else { "  {path.listed()}" }
}

// Returns a letter's list of files, as it's shown in the mail and in a dry run.
pub fn file_lines(letter: Letter) -> List<Text> {
  claim result.size == letter.files.size
  claim every at, path in letter.files { result[at] == file_line(path, letter.marks.get(at)) }

  List.filled_by(letter.files.size, at => file_line(letter.files[at], letter.marks.get(at)))
}

fn mail_for(change: Change, letter: Letter) -> smtp.Mail {
  // It's from the author, and to the letter's reviewer alone.
  claim result.sender.address.as_str() == Text(change.author)
  claim result.to.size == 1 and result.to[0].address.as_str() == Text(letter.to)
  claim result.cc.is_empty() and result.bcc.is_empty()

  // It's a reply to the thread's first message if there is one, and otherwise to nothing.
  claim values_of(result, "References") == values_of(result, "In-Reply-To")
  claim match letter.first_id {
    some(id) => values_of(result, "In-Reply-To") == ["<{id}>"]
    none => values_of(result, "In-Reply-To").is_empty()
  }

  // It has the fields that a rerun finds it by.
  claim values_of(result, "X-Review-Change") == [change.name]
  claim values_of(result, "X-Review-Reviewer") == [Text(letter.to)]
  claim values_of(result, "X-Review-Kind") == [letter.kind.name]

  // A request is its opening, and then a line for each of the letter's files, and nothing else.
  claim result.html is none
  claim match letter.kind {
    :request => result.text
      == opening(change.name, letter) + file_lines(letter).map(line => "{line}\n").join("")
    :release => result.text == opening(change.name, letter)
  }

  // Its only attachment is the letter's diff, if that has one.
  claim match letter.attachment {
    :diff(diff) => result.attachments is [file]
      and file.name == "review.patch"
      and file.media_type == "text/x-patch"
      and file.bytes == diff
    :absent | :too_large => result.attachments.is_empty()
  }

  var headers: List<smtp.Header> = [
    smtp.Header { name: change_field, value: change.name },
    smtp.Header { name: reviewer_field, value: Text(letter.to) },
    smtp.Header { name: kind_field, value: letter.kind.name },
  ]

  // Some mail programs only keep a thread together if its subject stays the same.
  var subject = "[review] {change.name}"
  if letter.first_id is some(id) {
    subject = "Re: {subject}"
    headers.push(smtp.Header { name: "In-Reply-To", value: "<{id}>" })
    headers.push(smtp.Header { name: "References", value: "<{id}>" })
  }

  var text = opening(change.name, letter)
  if letter.kind is :request {
    text.add(file_lines(letter).map(line => "{line}\n").join(""))
  }

  smtp.Mail {
    sender: smtp.Mailbox { name: "", address: change.author.address() },
    to: [smtp.Mailbox { name: "", address: letter.to.address() }],
    subject,
    text,
    attachments: match letter.attachment {
      :diff(bytes) => [smtp.Attachment { name: attachment_name, media_type: "text/x-patch", bytes }]
      :absent | :too_large => []
    },
    headers,
  }
}

// Returns all of a message's text apart from its list of files.
fn opening(name: Str, letter: Letter) -> Text {
  notice = if letter.attachment is :too_large {
    "The diff was too large to attach.\n\n"
  } else {
    ""
  }

  match letter.kind {
    :request if letter.first_id is none => "{notice}Please review your files in {name}:\n\n"
    :request => "{notice}There's a new push to {name}. Your files to review are now:\n\n"
    :release => """
      You no longer own any file in {name}, so you're released from its review.
      You won't get any more requests for it.

      """
  }
}
