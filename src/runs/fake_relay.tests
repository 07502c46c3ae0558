// An SMTP relay for scenes. Unlike a scene's own, it can answer each recipient differently, and can
// refuse a message after reading it. A simulation cuts, stalls and loses its connections too.
import net
import streams
import tasks
import extra/mime

// What the relay does with a message. Only after `accept` does it tell the sender that it took it.
// Each `drop` hangs up without a word, before the message's end.
pub table Answer   | is_delivered: Bool {
  accept           | true
  refuse_session   | false
  refuse_recipient | false
  drop_at_envelope | false
  drop_at_data     | false
  drop_at_body     | false
  refuse_at_body   | false
  refuse_message   | false
  defer_message    | false
  lose_message     | false
  hang_up          | true
  garble           | true
}

// A message as the relay read it, with LF line endings. `sender` and `to` are from its envelope.
pub data Mail { sender: Text, to: Text, text: Text }

pub fn Mail.field(self, name: Str) -> Text? { mime.Headers.parse(@text).get_text(name) }

pub fn Mail.body(self) -> Text {
  (root, _) = mime.parse(@text, mime.Limits {})
  root.body_parts("text/plain").map(part => part.text_lossy()).join("")
}

pub fn Mail.listed_files(self) -> List<Text> {
  @body().lines().filter_map(line => line.strip_prefix("  ").map(name => Text(name)))
}

pub fn Mail.is_release(self) -> Bool { @body().contains("you're released") }

// Returns the contents of review.patch, which is the only attachment that a message may have.
pub fn Mail.attachment(self) -> List<u8>? {
  (root, problems) = mime.parse(@text, mime.Limits {})
  files = root.attachments()
  expect problems.is_empty() and files.size <= 1
  file = try files.first()
  expect file.headers.file_name() == "review.patch"
    and file.headers.content_type() == "text/x-patch"
  file.decoded_body_strict()
}

// `delay` is how long the relay takes to answer a message's end.
pub type Mailroom {
  answers: Map<Text, Answer> = Map(),
  usual_answer: Answer = :accept,
  delay: Duration = 0s,
  delivered: List<Mail> = [],
}

pub fn Mailroom.new() -> Mailroom { Mailroom {} }
pub fn Mailroom.set_answer(edit self, to: Str, answer: Answer) { @answers[to] = answer }
pub fn Mailroom.set_usual_answer(edit self, answer: Answer) { @usual_answer = answer }
pub fn Mailroom.set_delay(edit self, delay: Duration) { @delay = delay }
pub fn Mailroom.current_delay(self) -> Duration { @delay }

// A session is refused before it names a recipient, so that answer goes for everyone.
pub fn Mailroom.answer(self, to: Str) -> Answer {
  if @answers.values().has(:refuse_session) {
    :refuse_session
  } else {
    @answers.get(to) else @usual_answer
  }
}

pub fn Mailroom.deliver(edit self, take mail: Mail) { @delivered.push(mail) }
pub fn Mailroom.mails(self) -> List<Mail> { @delivered }

pub shared port FakeRelay = Mailroom {
  set_answer,
  set_usual_answer,
  answer,
  set_delay,
  current_delay,
  deliver,
  mails,
}

pub const relay_port: net.Port = 2525

// Pass this as a scene's `beside`.
pub fn serve(at: net.Port) {
  listener = net.listen("127.0.0.1", at) catch e { panic("can't listen: {e}") }
  while Net.accept(listener) is :ok(connection) {
    serve_session(connection) catch _ {}  // The sender may be killed at any point.
  }
}

fn serve_session(connection: net.Conn) {
  if FakeRelay.answer("") is :refuse_session { return connection.add("421 try again later\r\n") }
  connection.add("220 ready\r\n")

  var lines = streams.LineReader.new_fail_fast(1000), sender = "", to = ""
  while connection.next_line(edit lines) {
    line = lines.line().utf8_lossy()
    if line == "DATA" { break }
    if line.strip_prefix("MAIL FROM:") is some(path) { sender = path.trim_chars(brackets) }
    if line.strip_prefix("RCPT TO:") is some(path) {
      expect to.is_empty()  // Each message has one recipient.
      to = path.trim_chars(brackets)
      if FakeRelay.answer(to) is :refuse_recipient { return connection.add("550 no such user\r\n") }
      if FakeRelay.answer(to) is :drop_at_envelope { return }
    }

    connection.add("250 ok\r\n")
  }

  answer = FakeRelay.answer(to)
  if answer is :drop_at_data { return }
  connection.add("354 go on\r\n")
  if answer is :drop_at_body { return }
  if answer is :refuse_at_body { return connection.add("552 message too big\r\n") }

  text = read_message(connection, edit lines) else return
  if answer.is_delivered { FakeRelay.deliver(Mail { sender, to, text }) }
  if FakeRelay.current_delay() > 0s { _ = tasks.sleep(FakeRelay.current_delay()) }
  match answer {
    :accept => {
      connection.add("250 queued\r\n")
      if connection.next_line(edit lines) { connection.add("221 bye\r\n") }
    }
    :refuse_message => connection.add("554 looks like spam\r\n")
    :defer_message => connection.add("451 try again later\r\n")
    :garble => connection.add("what?\r\n")
    else => {}
  }
}

const brackets = ascii_set("<>")

// Returns none if the sender leaves before the final dot.
fn read_message(connection: net.Conn, edit lines: streams.LineReader) -> Text? {
  var text = ""
  while connection.next_line(edit lines) {
    line = lines.line().utf8_lossy()
    if line == "." { return text }
    text.add("{line.trim_prefix(".")}\n")
  }

  none
}
