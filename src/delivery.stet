// Sends a run's messages and archives them, in an order that a crash can't spoil.
import system
import uuid
import ./archive { Archive }
import ./messages { Change, Outgoing }
import ./planning { Letter }
import ./relay { Relay, SendError, Transfer }

pub fn warn(message: Str) { Log.line("review-mail: {system.unquoted_line(message)}") }

pub fn letter_line(letter: Letter) -> Text {
  match letter.kind {
    :request => "request: {letter.to} ({letter.files.size.with_noun("file", "files")})"
    :release => "release: {letter.to}"
  }
}

// The relay confirmed a message, and then the disk failed. The message is still held.
data NotArchived { reason: Text }

NotArchived is Shown {
  fn text(self) -> LogLine {
    system.unquoted_line("sent, but not fully archived: {@reason}")
  }
}

fn report_sent(letter: Letter) { Console.print(letter_line(letter)) }
fn report_failed(letter: Letter, reason: Str) { warn("{letter.kind} to {letter.to}: {reason}") }

// Returns whether they were all sent. It never fails, so that every letter gets its report.
pub fn send_letters(
  relay: Relay,
  edit archive: Archive,
  change: Change,
  letters: [Letter],
) -> Bool {
  var can_go_on = finish_earlier_run(relay, edit archive) catch e {
    warn("an earlier run's message: {e}")
    false
  }

  var is_complete = can_go_on
  for letter in letters {
    if not can_go_on {
      report_failed(letter, "not tried")
      continue
    }

    send_letter(relay, edit archive, change, letter) catch e {
      report_failed(letter, if e is SendError(cause) { cause.reason } else { "{e}" })
      if e is SendError { problem: :unconfirmed, .. } {
        warn("it may have arrived, and the next run will send it again with the same Message-ID")
      }

      // One reviewer's bad address doesn't hold up the others.
      can_go_on = e is SendError { problem: :refused, .. }
      is_complete = false
      continue
    }

    report_sent(letter)
  }

  is_complete
}

fn send_letter(relay: Relay, edit archive: Archive, change: Change, letter: Letter) {
  outgoing = messages.compose(change, letter, Clock.now(), "{uuid.v4(Random.bytes(16))}")
  deliver(relay, edit archive, outgoing) catch SendError(e) {
    if e.problem is :refused { archive.discard_held() }
    fail e
  }
}

// Sends a held message again, unchanged, so that a mailbox that has it can tell that it's a repeat.
// Returns false if it's still held. A refusal now doesn't show that the first copy never arrived.
fn finish_earlier_run(relay: Relay, edit archive: Archive) -> Bool {
  outgoing = archive.recover() else return true
  deliver(relay, edit archive, outgoing) catch SendError(e) {
    warn("an earlier run's unconfirmed message to {outgoing.to}: {e.reason}")
    warn("run this again, or remove {archive.held_file_name()} to treat that message as never sent")
    return false
  }

  Console.print("resent: {outgoing.to}")
  true
}

fn deliver(relay: Relay, edit archive: Archive, outgoing: Outgoing) {
  // The relay never gets a message that isn't on the disk, and only one that it took is archived.
  claim before Transfer.finish(_, text) {
    last Archive.hold(_, held) returned _ and held.text == text
  }

  claim before Archive.add(_, added) {
    last Transfer.finish(_, text) returned _ and text == added.text
  }

  claim if succeeds { Archive.add returned _ }

  transfer = relay.begin(outgoing.sender.address(), outgoing.to.address())
  archive.hold(outgoing)
  transfer.finish(outgoing.text)
  archive.add(outgoing) catch e { fail NotArchived { reason: "{e}" } }
}
