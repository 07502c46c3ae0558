// These tests get in a run's way at each of its file operations in turn. The relay always works, so
// they count every copy of a message, even ones that share a Message-ID.
import sim
import server/scenarios { main_host, remove_file, write_file }
import ./fake_relay { FakeRelay, Mailroom }
import ./samples { reply_entry }
import ./setup { archive_file, archive_text, archived, push, with_tool }

with FakeRelay = Mailroom.new()

const max_operations = 120

// Long enough for a second run to finish, and too short for the paused operation to time out.
const max_pause = 1s

fn set_free_bytes(count: Int) {
  main_host().edit_disk(disk => { disk.free_bytes = count })
}

// What a mail program may do to sent.mbox.
type Edit = add_reply | mark_as_read | replace_file

fn Edit.apply(self) {
  text = archive_text()
  match self {
    :add_reply => write_file(archive_file, text + reply_entry)
    :mark_as_read => write_file(archive_file, text.replace("\nSubject:", "\nStatus: RO\nSubject:"))
    :replace_file => {
      remove_file(archive_file)
      write_file(archive_file, text)
    }
  }
}

// Asks Ann for a review, and has `drop_her` try to release her. After one more run, she has to have
// just one release notice, and the archive has to have it.
fn check_released_once(drop_her: fn()) {
  with_tool(() => {
    expect push("fix a").exit_code == 0
    drop_her()
    set_free_bytes(1_000_000)
    expect push("fix --allow-empty").exit_code == 0

    mails = FakeRelay.mails()
    expect mails.filter_map(mail => mail.field("X-Review-Kind")) == ["request", "release"]
    kept = archived().map(text => text.replace("Status: RO\n", ""))
    expect mails.all(mail => kept.has(mail.text))
  })
}

// Makes the run that releases Ann, and calls `interfere` with that run's process during it.
fn release_with(interfere: concurrent fn(Int)) {
  operation = each(1..=max_operations)
  (_, outcome) =
    sim.pause_at_file_operation(operation, max_pause, () => push("fix --allow-empty"), interfere)
  if operation == max_operations { expect outcome is none }  // So no operation was left out.
}

test "whenever a mail program edits the archive, a release is sent once" with scenarios {
  check_released_once(() => release_with(_ => each(Edit.all).apply()))
}

test "whenever the disk fills up, a release is sent once" with scenarios {
  check_released_once(() => release_with(_ => set_free_bytes(0)))
}

test "however little room the disk has, a release is sent once" with scenarios {
  check_released_once(() => {
    set_free_bytes(100 * each(0..30))
    _ = push("fix --allow-empty")
  })
}

test "whichever one change to the disk fails, a release is sent once" with scenarios {
  check_released_once(() => {
    count = each(0..=max_operations)
    main_host().edit_disk(disk => { disk.failing_changes = [count] })
    _ = push("fix --allow-empty")
    left = main_host().edit_disk(disk => replace(edit disk.failing_changes, []))
    if count == max_operations { expect not left.is_empty() }  // So no change was left out.
  })
}

test "once a release is in the archive, a kill and a mail program's edit don't repeat it"
    with scenarios {
  check_released_once(() => {
    release_with(process => if archive_text().contains("you're released") { sim.kill(process) })
    each(Edit.all).apply()
  })
}

test "whenever the archive is edited and a second run starts, a release is sent once"
    with scenarios {
  check_released_once(() => release_with(_ => {
    each(Edit.all).apply()
    _ = push("fix --allow-empty")
  }))
}
