// The folder that keeps every sent message. It's the only record of threads and releases.
//
// Sending a message and archiving it can't be one step. So a message is held in pending.json from
// just before the relay gets it until it's safely in sent.mbox, and the next run finishes the job
// if this one can't.
import io
import json { Json }
import extra/mbox
import ./history { Damaged, History, read_history }
import ./messages { Outgoing }

// `offset` is where the message's entry belongs in sent.mbox. `is_confirmed` is set once the relay
// is known to have taken the message, which is then never sent again.
data Pending { outgoing: Outgoing, offset: Size, is_confirmed: Bool = false }

Pending is Json { is_saved = true }

// The default folder is inside the user's checkout, so it has to be hidden from git.
pub data Folder { path: Path, is_default: Bool }

pub fn Folder.chosen_or_default(chosen: Path?) -> Folder {
  Folder { path: chosen else ".review-mail", is_default: chosen is none }
}

// While one run has the archive open, others wait, so no two can plan from the same history.
// `turn` locks the folder, since the log's own lock is lost if a mail program replaces sent.mbox.
pub unique type Archive { folder: Folder, turn: io.Lock, log: io.Appender }

fn mbox_path(folder: Folder) -> Path { "{folder.path}/sent.mbox" }
fn pending_path(folder: Folder) -> Path { "{folder.path}/pending.json" }
fn ignore_path(folder: Folder) -> Path { "{folder.path}/.gitignore" }

// What pending.json becomes if the relay confirms. It's never read, so it's harmless after a crash.
fn draft_path(folder: Folder) -> Path { "{folder.path}/pending.draft" }

pub spec fn Archive.is_untouched(self) -> Bool { @log.added.is_empty() }

pub fn Archive.open(folder: Folder) -> Archive {
  claim if succeeds { result.is_untouched() }

  io.make_folders(folder.path)
  turn = io.lock("{folder.path}/")
  Archive { folder, turn, log: io.open_appender(mbox_path(folder)) }
}

// Keeps `git clean -fd` from deleting the default folder. A .gitignore that's there is left alone.
pub fn Archive.hide_from_git(self) {
  claim before io.save_new(path, text, _) {
    @folder.is_default and path == ignore_path(@folder) and text == "*\n".bytes
  }

  claim if succeeds and @folder.is_default {
    io.exists(ignore_path(@folder)) returned true or io.save_new returned _
  }

  // Looking first needs no room on the disk.
  if @folder.is_default and not io.exists(ignore_path(@folder)) {
    io.save_new(ignore_path(@folder), "*\n")
  }
}

// A held message counts as sent, so the caller has to see it through before sending any other.
pub fn Archive.history(self, change_name: Str) -> History {
  look(@log.file, @folder, change_name).history
}

// What a run would find: `Archive.history`, and the message that `Archive.recover` would return.
pub data Snapshot { history: History, to_resend: Outgoing? }

// Creates and changes nothing.
pub fn peek(folder: Folder, change_name: Str) -> Snapshot {
  file = io.open(mbox_path(folder)) catch io.Error { reason: :missing, .. } {
    return look(none, folder, change_name)
  }

  file.lock(shared: true)
  look(file, folder, change_name)
}

// `file` is none if there's no sent.mbox, which only a dry run can find.
fn look(file: read io.File?, folder: Folder, change_name: Str) -> Snapshot {
  pending = read_pending(folder)
  size = file?.size() else 0
  held = pending
    else return Snapshot { history: read_history(file, size, none, change_name), to_resend: none }

  // The held message is read once, and from a copy that's whole.
  reached = progress(file, held)
  text = held.outgoing.text.bytes
  Snapshot {
    history: match reached {
      :unconfirmed | :confirmed => read_history(file, size, text, change_name)
      :entry_at_end => read_history(file, held.offset, text, change_name)
      :entry_buried => read_history(file, size, none, change_name)
    },
    to_resend: if reached is :unconfirmed { held.outgoing } else { none },
  }
}

fn read_pending(folder: Folder) -> Pending? {
  path = pending_path(folder)
  saved = io.read(path) catch io.Error { reason: :missing, .. } { return none }
  json.decode_saved<Pending>(saved) catch e { fail Damaged { file: path.display(), reason: "{e}" } }
}

fn mbox_entry(outgoing: Outgoing) -> List<u8> {
  var entry = List<u8>()
  bytes = copy outgoing.text.bytes
  mbox.write(
    mbox.Message { bytes, sender: Text(outgoing.sender), received_at: outgoing.date },
    edit entry,
  )
  entry
}

// Every byte of `before` is in the same place in `after`, apart from zeros from `torn_at` on, which
// are what a crash leaves of a write that never reached the disk.
spec fn keeps(before: [u8], after: [u8], torn_at: Int) -> Bool {
  before.size <= after.size
    and every at, byte in before { after[at] == byte or (at >= torn_at and byte == 0) }
}

// Returns whether the file ends with the held message's entry, or with what a crash left of it,
// which may have zeros for what never reached the disk. It compares the bytes, and doesn't trust
// the offset alone, since a mail program may have rewritten the file since.
fn ends_with_entry(file: io.File, held: Pending) -> Bool {
  claim never uses files except [files.read]
  claim every found: List<u8> {
    if succeeds and result and io.holds(file.name, found) {
      held.offset < found.size and keeps(found[held.offset..], mbox_entry(held.outgoing), 0)
    }
  }

  entry = mbox_entry(held.outgoing)
  size = file.size() - held.offset
  if not 0 < size <= entry.size { return false }
  tail = file.read_exact(held.offset, size) else return false
  for at, byte in tail {
    if byte != entry[at] and byte != 0 { return false }
  }

  true
}

// Returns whether the held message's whole entry is in its place, with other mail after it.
fn has_buried_entry(file: io.File, held: Pending) -> Bool {
  claim never uses files except [files.read]
  claim every found: List<u8> {
    if succeeds and result and io.holds(file.name, found) {
      appears_at(found, mbox_entry(held.outgoing), held.offset)
    }
  }

  entry = mbox_entry(held.outgoing)
  file.size() - held.offset > entry.size and file.read_exact(held.offset, entry.size) == entry
}

// How far an earlier run is known to have got with a held message. An entry is only begun once the
// relay has confirmed, so only an unconfirmed message is sent again.
type Progress = unconfirmed | confirmed | entry_at_end | entry_buried

fn progress(file: read io.File?, held: Pending) -> Progress {
  if file is some(archived) {
    if ends_with_entry(archived, held) { return :entry_at_end }
    if has_buried_entry(archived, held) { return :entry_buried }
  }

  if held.is_confirmed { :confirmed } else { :unconfirmed }
}

// Returns the message that an earlier run left held, unless the relay is known to have taken it.
// In that case, this finishes archiving it.
pub fn Archive.recover(edit self) -> Outgoing? {
  proved require @is_untouched()

  // Whatever the file held is still there afterward, even though this may cut it.
  claim every found: List<u8> {
    if succeeds and found.size == old @log.size and io.holds(old @log.file.name, found) {
      any read_pending(_) returned pending {
        keeps(found, @log.contents(found), pending?.offset else found.size)
      }
    }
  }

  // Even if it goes no further, all that it has cut is part of a message that's saved as confirmed.
  claim before io.Appender.cut_to(_, size) {
    last Archive.save(_, held) returned _
      and held.is_confirmed
      and held.offset == size
      and every found: List<u8> {
        if io.holds(old @log.file.name, found) {
          size < found.size and keeps(found[size..], mbox_entry(held.outgoing), 0)
        }
      }
  }

  // It only gives up a held message once that's whole in the file, and synced.
  claim before Archive.discard_held(_) {
    last io.Appender.sync returned _ and any read_pending(_) returned some(held) {
      has_buried_entry(_, held) returned true
        or io.Appender.add(_, mbox_entry(held.outgoing)) returned _
    }
  }

  // A held message is returned unless it's been archived, and a confirmed one never is.
  claim if succeeds {
    any read_pending(_) returned pending {
      match pending {
        none => result is none
        some(held) => (Archive.discard_held returned _) == (result is none)
          and (result is none or (result == held.outgoing and not held.is_confirmed))
      }
    }
  }

  held = try read_pending(@folder)
  match progress(@log.file, held) {
    :unconfirmed => return held.outgoing
    :confirmed => {
      @end_last_line()
      @save(Pending { ..held, offset: @log.size })
      @add(held.outgoing)
    }
    :entry_at_end => {
      // Even a whole one may not have reached the disk, so it's written again. The cut may remove
      // the only sign of the confirmation, so that has to be saved first.
      @save(Pending { ..held, is_confirmed: true })
      @log.cut_to(held.offset)
      @add(held.outgoing)
    }
    :entry_buried => {
      @log.sync()
      @discard_held()
    }
  }

  none
}

// An editor may have dropped the last line ending, and an entry has to start on a new line.
fn Archive.end_last_line(edit self) {
  claim if succeeds { (old @log.added).is_prefix_of(@log.added) }
  claim if succeeds {
    @log.size - @log.added.size == old @log.size - (old @log.added).size
  }

  if @log.size > 0 and @log.file.read_exact(@log.size - 1, 1) != "\n".bytes {
    @log.add("\n\n")
    @log.sync()
  }
}

// Saves a message that's about to be sent. It also writes the message as confirmed, in a draft, so
// that `confirm` will work even if the disk is full by then.
pub fn Archive.hold(edit self, outgoing: Outgoing) {
  claim if succeeds {
    Archive.save(_, Pending { outgoing, offset: @log.size }) returned _
  }

  claim if succeeds {
    any io.stage(_, saved, at, _) returned _ {
      at == draft_path(@folder)
        and json.spells(saved, Pending { outgoing, offset: @log.size, is_confirmed: true })
    }
  }

  claim before io.remove(path, _) { path == draft_path(old @folder) }

  @end_last_line()
  held = Pending { outgoing, offset: @log.size }
  io.remove(draft_path(@folder), durable: false)
  io.stage(
    pending_path(@folder),
    json.encode(Pending { ..held, is_confirmed: true }),
    at: draft_path(@folder),
  )

  @save(held)
}

// Records that the relay has taken the held message.
pub fn Archive.confirm(self) {
  claim before io.rename(from, to, is_durable) {
    from == draft_path(@folder) and to == pending_path(@folder) and is_durable
  }

  claim if succeeds { io.rename returned _ }

  io.rename(draft_path(@folder), pending_path(@folder))
}

fn Archive.save(self, held: Pending) {
  claim before io.save(path, saved, is_durable) {
    path == pending_path(@folder) and json.spells(saved, held) and is_durable
  }

  claim if succeeds { io.save returned _ }

  io.save(pending_path(@folder), json.encode(held))
}

// Moves the held message into sent.mbox, once the relay has taken it.
pub fn Archive.add(edit self, outgoing: Outgoing) {
  claim if succeeds { @log.added == old @log.added + mbox_entry(outgoing) }
  claim if succeeds { @log.synced_size == @log.size }
  claim before io.remove(_, _) {
    io.Appender.add(_, mbox_entry(outgoing)) returned _
      and after io.Appender.add(_, _) returned _ { io.Appender.sync returned _ }
  }

  @log.add(mbox_entry(outgoing))
  @log.sync()
  @discard_held()
}

pub fn Archive.discard_held(self) {
  claim before io.remove(path, _) { path == pending_path(@folder) or path == draft_path(@folder) }

  io.remove(pending_path(@folder))
  io.remove(draft_path(@folder), durable: false)
}

pub fn Archive.held_file_name(self) -> Text { pending_path(@folder).display() }
