// These tests get in a run's way at each of its file operations in turn. The relay always works, so
// they count every copy of a message, even ones that share a Message-ID.
import sim
import extra/mbox
import server/scenarios {
  CommandResult, main_host, read_file, remove_file, run_command, write_file,
}
import ./fake_relay { FakeRelay, Mailroom, relay_port }
import ./main

with FakeRelay = Mailroom.new()

const archive_file = ".review-mail/sent.mbox"
const max_operations = 120

// Long enough for a second run to finish, and too short for the paused operation to time out.
const max_pause = 1s

fn push(files: Str) -> CommandResult {
  run_command("--from me@x.test --relay localhost:{relay_port} fix --allow-empty {files}")
}

fn archive_text() -> Text { read_file(archive_file) else "" }

fn set_free_bytes(count: Int) {
  main_host().edit_disk(disk => { disk.free_bytes = count })
}

// What a mail program may do to sent.mbox.
type Edit = add_reply | mark_as_read | replace_file

fn Edit.apply(self) {
  text = archive_text()
  match self {
    :add_reply =>
      write_file(archive_file, text + "From ann@x.test Thu Jan  7 08:00:00 2027\n\nOK\n\n")
    :mark_as_read => write_file(archive_file, text.replace("\nSubject:", "\nStatus: RO\nSubject:"))
    :replace_file => {
      remove_file(archive_file)
      write_file(archive_file, text)
    }
  }
}

// Asks Ann for a review, and has `drop_her` try to release her. After one more run, she has to have
// just one release notice, and the archive has to have it.
fn check_released_once(drop_her: fn()) {
  files: [(Str, [u8])] = [("OWNERS", "* ann@x.test")]
  scenarios.run(main.main, autostart: false, files: files, beside: fake_relay.serve, () => {
    expect push("a").exit_code == 0
    drop_her()
    set_free_bytes(1_000_000)
    expect push("").exit_code == 0

    mails = FakeRelay.mails()
    expect mails.filter_map(mail => mail.field("X-Review-Kind")) == ["request", "release"]
    archived = mbox.parse(archive_text())
      .map(entry => { entry.bytes.utf8_lossy().replace("Status: RO\n", "") })

    expect mails.all(mail => archived.has(mail.text))
  })
}

// Makes the run that releases Ann, and calls `interfere` with that run's process during it.
fn release_with(interfere: concurrent fn(Int)) {
  operation = each(1..=max_operations)
  (_, outcome) = sim.pause_at_file_operation(operation, max_pause, () => push(""), interfere)
  if operation == max_operations { expect outcome is none }  // So no operation was left out.
}

test "whenever a mail program edits the archive, a release is sent once" with scenarios {
  check_released_once(() => release_with(_ => each(Edit.all).apply()))
}

test "whenever the disk fills up, a release is sent once" with scenarios {
  check_released_once(() => release_with(_ => set_free_bytes(0)))
}

test "however little room the disk has, a release is sent once" with scenarios {
  check_released_once(() => {
    set_free_bytes(100 * each(0..30))
    _ = push("")
  })
}

test "whichever one change to the disk fails, a release is sent once" with scenarios {
  check_released_once(() => {
    count = each(0..=max_operations)
    main_host().edit_disk(disk => { disk.failing_changes = [count] })
    _ = push("")
    left = main_host().edit_disk(disk => replace(edit disk.failing_changes, []))
    if count == max_operations { expect not left.is_empty() }  // So no change was left out.
  })
}

test "once a release is in the archive, a kill and a mail program's edit don't repeat it"
    with scenarios {
  check_released_once(() => {
    release_with(process => if archive_text().contains("you're released") { sim.kill(process) })
    each(Edit.all).apply()
  })
}

test "whenever the archive is edited and a second run starts, a release is sent once"
    with scenarios {
  check_released_once(() => release_with(_ => {
    each(Edit.all).apply()
    _ = push("")
  }))
}
