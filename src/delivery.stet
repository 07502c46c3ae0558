// Sends a run's messages and archives them, in an order that a crash can't spoil.
import system
import uuid
import ./archive { Archive }
import ./messages { Change, Outgoing }
import ./planning { Letter }
import ./relay { Relay, SendError, Transfer }

pub fn warn(message: Str) { Log.line("review-mail: {system.unquoted_line(message)}") }

pub fn letter_line(letter: Letter) -> Text {
  size = match letter.attachment {
    :absent => ""
    :diff(text) => ", {text.size} bytes"
    :too_large => ", diff too large"
  }

  match letter.kind {
    :request => "request: {letter.to} ({letter.files.size.with_noun("file", "files")}{size})"
    :release => "release: {letter.to}"
  }
}

// The relay confirmed a message, and then the disk failed. The message is still held.
data NotArchived { reason: Text }

NotArchived is Shown {
  fn text(self) -> LogLine {
    system.unquoted_line("sent, but not fully archived: {@reason}")
  }
}

fn report_sent(letter: Letter) {
  claim any Console.print(line) returned _ { line == letter_line(letter) }

  Console.print(letter_line(letter))
}

fn report_failed(letter: Letter, reason: Str) {
  claim any warn(line) returned _ { line == "{letter.kind} to {letter.to}: {reason}" }

  warn("{letter.kind} to {letter.to}: {reason}")
}

// The relay has confirmed this letter's message, and it's in the archive.
spec fn was_sent(letter: Letter) -> Bool {
  any send_letter(_, _, _, sent) returned _ { sent == letter }
}

spec fn was_stopped() -> Bool {
  any send_letter failed e { e is not SendError { problem: :refused, .. } }
}

// How a run's letters have fared so far. Once it's stopped, no more are tried.
type Outcome = all_sent | some_refused | stopped

// Returns whether they were all sent. It never fails, so that every letter gets its report.
pub fn send_letters(
  relay: Relay,
  edit archive: Archive,
  change: Change,
  letters: [Letter],
) -> Bool {
  proved require archive.is_untouched()

  // Only these letters are tried, each at most once, and in order.
  claim before send_letter(_, _, about, letter) {
    about == change and letters.get(send_letter.calls.size) == letter
  }

  // Each letter is reported once, and only as sent if it was.
  claim every letter in letters { report_sent(letter) called or report_failed(letter) called }
  claim report_sent.calls.size + report_failed.calls.size == letters.size
  claim before report_sent(letter) { was_sent(letter) }

  // It returns true just when nothing is left over from an earlier run, and every letter was sent.
  claim if result {
    finish_earlier_run returned true and every letter in letters { was_sent(letter) }
  }

  claim if not result { not finish_earlier_run returned true or send_letter failed }

  // A refusal stops nothing. Any other failure may leave a message held, and stops the rest.
  claim not finish_earlier_run returned true
    or was_stopped()
    or send_letter.calls.size == letters.size
  claim before send_letter(_, _, _, _) { finish_earlier_run returned true and not was_stopped() }

  // Nothing is sent, not even a held message, while git could clean its record away.
  claim before finish_earlier_run(_, _) { Archive.hide_from_git returned _ }

  var outcome = if get_ready(relay, edit archive) { Outcome.all_sent } else { Outcome.stopped }
  for at, letter in letters {
    invariant (outcome is not :stopped) == (finish_earlier_run returned true and not was_stopped())
    invariant if outcome is not :stopped { send_letter.calls.size == at }
    invariant if outcome is :all_sent {
      every done in letters[..at] { was_sent(done) }
    }

    invariant report_sent.calls.size + report_failed.calls.size == at

    if outcome is :stopped {
      report_failed(letter, "not tried")
      continue
    }

    send_letter(relay, edit archive, change, letter) catch e {
      report_failed(letter, if e is SendError(cause) { cause.reason } else { "{e}" })
      if e is SendError { problem: :unconfirmed, .. } {
        warn("it may have arrived, and the next run will send it again with the same Message-ID")
      }

      // One reviewer's bad address doesn't hold up the others.
      outcome = if e is SendError { problem: :refused, .. } { :some_refused } else { :stopped }
      continue
    }

    report_sent(letter)
  }

  outcome is :all_sent
}

// Does what has to come before any new message. If it can't, it says why and returns false.
fn get_ready(relay: Relay, edit archive: Archive) -> Bool {
  proved require archive.is_untouched()

  archive.hide_from_git() catch e {
    warn("{e.unquoted()}")
    return false
  }

  finish_earlier_run(relay, edit archive) catch e {
    warn("an earlier run's message: {e}")
    false
  }
}

fn send_letter(relay: Relay, edit archive: Archive, change: Change, letter: Letter) {
  // What's delivered is the mail that was written for this letter.
  claim before deliver(_, _, outgoing) {
    last messages.compose(about, written, _, _) returned composed
      and about == change
      and written == letter
      and composed == outgoing
  }

  claim deliver.calls.size <= 1
  claim succeeds == deliver returned _

  // A message that the relay may have taken is never given up on.
  claim if fails SendError { problem: :refused, .. } {
    deliver failed SendError { problem: :refused, .. }
  }

  claim before Archive.discard_held(_) {
    deliver failed SendError { problem: :refused, .. } or Transfer.finish returned _
  }

  outgoing = messages.compose(change, letter, Clock.now(), "{uuid.v4(Random.bytes(16))}")
  deliver(relay, edit archive, outgoing) catch SendError(e) {
    if e.problem is :refused { archive.discard_held() }
    fail e
  }
}

// Sends a held message again, unchanged, so that a mailbox that has it can tell that it's a repeat.
// Returns false if it's still held. A refusal now doesn't show that the first copy never arrived.
fn finish_earlier_run(relay: Relay, edit archive: Archive) -> Bool {
  proved require archive.is_untouched()

  claim before deliver(_, _, outgoing) {
    last Archive.recover returned some(held) and held == outgoing
  }

  claim deliver.calls.size <= 1
  claim if succeeds {
    result == (Archive.recover returned none or deliver returned _)
  }

  outgoing = archive.recover() else return true
  deliver(relay, edit archive, outgoing) catch SendError(e) {
    warn("an earlier run's unconfirmed message to {outgoing.to}: {e.reason}")
    warn("run this again, or remove {archive.held_file_name()} to treat that message as never sent")
    return false
  }

  Console.print("resent: {outgoing.to}")
  true
}

fn deliver(relay: Relay, edit archive: Archive, outgoing: Outgoing) {
  // The relay never gets a message that isn't on the disk, and only one that it took is archived.
  claim before Transfer.finish(_, text) {
    last Archive.hold(_, held) returned _ and held.text == text
  }

  claim before Archive.add(_, added) {
    last Transfer.finish(_, text) returned _ and text == added.text
  }

  // Only a message that the relay took is saved as confirmed. That's tried first, and then it's
  // archived whether that worked or not.
  claim before Archive.confirm(_) { Transfer.finish returned _ }
  claim before Archive.add(_, _) { Archive.confirm called }
  claim after Transfer.finish(_, _) returned _ { Archive.add called }

  claim if succeeds { Archive.add returned _ }
  claim never uses Archive.discard_held except [Archive.add]

  // The envelope has this message's sender and reviewer, and the relay gets its text just once.
  claim before Relay.begin(_, sender, to) {
    sender.as_str() == Text(outgoing.sender) and to.as_str() == Text(outgoing.to)
  }

  claim before Transfer.finish(_, text) { text == outgoing.text }
  claim Transfer.finish.calls.size <= 1

  transfer = relay.begin(outgoing.sender.address(), outgoing.to.address())
  archive.hold(outgoing)
  transfer.finish(outgoing.text)

  // Its entry in the archive also shows that it was confirmed, so either of these prevents a
  // repeat.
  archive.confirm() catch _ {}
  archive.add(outgoing) catch e { fail NotArchived { reason: "{e}" } }
}
