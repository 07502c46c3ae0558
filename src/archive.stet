// The mbox file that keeps every sent message. It's the only record of threads and releases.
import io
import smtp
import system
import extra/mbox
import ./messages
import ./planning { Sent }

// While one run has the archive open, others wait, so no two can plan from the same history.
pub unique type Archive { log: io.Appender }

pub fn mbox_path(folder: Path) -> Path { "{folder}/sent.mbox" }

pub fn Archive.open(folder: Path) -> Archive {
  io.make_folders(folder)
  Archive { log: io.open_appender(mbox_path(folder)) }
}

// Returns the messages about one change, oldest first.
pub fn Archive.history(self, change_name: Str) -> List<Sent> {
  var reader = mbox.Reader.new(), at: Size = 0, history = List<Sent>()
  reader.max_message_bytes = system.no_limit  // Whatever was sent has to be read back.
  while reader.next(() => @log.file.next_at(edit at)) is some(message) {
    if messages.recognize(message.bytes, change_name) is some(sent) { history.push(sent) }
  }

  history
}

pub fn Archive.add(edit self, sender: smtp.Address, date: Moment, message: Str) {
  var entry = List<u8>()

  // An editor may have dropped the last line ending, and a message has to start on a new line.
  if @log.size > 0 and @log.file.read_exact(@log.size - 1, 1) != "\n".bytes { entry.extend("\n\n") }
  mbox.write(
    mbox.Message { bytes: copy message.bytes, sender: sender.as_str(), received_at: date },
    edit entry,
  )
  @log.add(entry)
  @log.sync()
}
