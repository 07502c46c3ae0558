// How a message is held in pending.json, and how the next run finishes with it.
import server/scenarios {
  CommandResult, main_host, power_loss, read_file, remove_file, set_disk_fault, write_file,
}
import ./fake_relay { FakeRelay, Mail, Mailroom }
import ./samples { reply, reply_entry }
import ./setup {
  archive_file, archive_text, archived, check_thread, inbox, mailbox, mailed, mailed_once,
  pending_file, push, push_unconfirmed, with_tool,
}

with FakeRelay = Mailroom.new()

test "nothing is sent if it can't be saved first" with scenarios {
  with_tool(() => {
    expect push("fix a.c").exit_code == 0
    set_disk_fault(:full)
    expect push("fix a.c").exit_code == 1 and mailed().size == 1
  })
}

test "an unconfirmed first request is repeated, and still begins the thread" with scenarios {
  with_tool(() => {
    push_unconfirmed("fix a.c b.md")
    expect push("fix b.md") == CommandResult {
      stdout: "resent: ann@x.test\nrequest: cy@x.test (1 file)\nrelease: ann@x.test\n",
    }

    expect mailbox("ann").map(Mail.is_release) == [false, true]
    check_thread(mailbox("ann"))
    expect archived() == mailed_once() and read_file(pending_file) is none
  })
}

test "an unconfirmed release is repeated by a run for any change, and stands" with scenarios {
  with_tool(() => {
    expect push("fix a.c").exit_code == 0
    push_unconfirmed("fix --allow-empty")
    expect push("other d.lock").stdout == "unowned: d.lock\nresent: ann@x.test\n"
    expect push("fix a.c").stdout == "unowned: a.c (already released: ann@x.test)\n"
    expect mailbox("ann").map(Mail.is_release) == [false, true]
  })
}

test "a repeat that's refused stays held, until the user gives up on it" with scenarios {
  with_tool(() => {
    push_unconfirmed("fix a.c")
    FakeRelay.set_answer("ann@x.test", :refuse_message)
    result = push("fix b.md")
    expect result.exit_code == 1 and result.stderr.contains("remove {pending_file}")
    expect inbox("cy").is_empty() and read_file(pending_file) is not none

    FakeRelay.set_answer("ann@x.test", :accept)
    remove_file(pending_file)
    expect push("fix b.md") == CommandResult { stdout: "request: cy@x.test (1 file)\n" }
  })
}

test "a held message stays held if the relay cuts its repeat short" with scenarios {
  with_tool(() => {
    FakeRelay.set_answer("ann@x.test", :hang_up)
    expect push("fix a.c db/a").exit_code == 1
    held = read_file(pending_file) else panic("a message is held")

    FakeRelay.set_answer("ann@x.test", each(:drop_at_envelope, :drop_at_body, :refuse_at_body))
    expect push("fix a.c db/a").exit_code == 1 and mailed().size == 1
    expect read_file(pending_file) == held
  })
}

test "recovery doesn't cut off what a mail program has added since" with scenarios {
  with_tool(() => {
    push_unconfirmed("fix a.c")
    write_file(archive_file, reply_entry)
    expect push("fix a.c").exit_code == 0
    expect archived() == [Text(reply)] + mailed_once()
  })
}

test "an entry that a crash cut short is finished, and its message isn't repeated" with scenarios {
  with_tool(() => {
    if each(false, true) { expect push("fix a.c").exit_code == 0 }
    before = archive_text()
    push_unconfirmed("fix b.c")
    held = read_file(pending_file) else panic("a message is held")
    expect push("other d.lock").exit_code == 0
    whole = read_file(archive_file) else panic("it has been archived")
    mail_count = mailed().size

    entry = whole[before.size..]
    torn = entry[..each(1, 60, entry.size - 1, entry.size)]
    write_file(
      archive_file,
      before + if each(false, true) { "\u{0}".repeat(torn.size) } else { torn },
    )
    write_file(pending_file, held)
    expect push("fix d.lock") == CommandResult { stdout: "unowned: d.lock\nrelease: ann@x.test\n" }
    expect read_file(archive_file) is some(text) and text.starts_with(whole)
    expect mailed().size == mail_count + 1
    expect archived() == mailed_once()
  })
}

// Leaves things as a crash does between archiving a release and removing pending.json. Returns the
// archive.
fn crash_after_archiving_a_release() -> Text {
  expect push("fix a.c").exit_code == 0
  push_unconfirmed("fix --allow-empty")
  held = read_file(pending_file) else panic("a message is held")
  expect push("other d.lock").exit_code == 0
  write_file(pending_file, held)
  read_file(archive_file) else panic("it has been archived")
}

test "a recovery that's interrupted loses nothing, and repeats nothing" with scenarios {
  with_tool(() => {
    whole = crash_after_archiving_a_release()
    mail_count = mailed().size
    _ = simulate(() => push("other d.lock"))

    // If the folder's sync failed, the power cut brings pending.json back for one more recovery.
    for is_after_power_cut in [false, true] {
      if is_after_power_cut { power_loss() }
      expect push("fix a.c")
        == CommandResult { stdout: "unowned: a.c (already released: ann@x.test)\n" }
    }

    expect read_file(archive_file) == whole and read_file(pending_file) is none
    expect mailed().size == mail_count
  })
}

test "a confirmed message isn't repeated because a mail program has added to the archive"
    with scenarios {
  with_tool(() => {
    whole = crash_after_archiving_a_release() + reply_entry
    mail_count = mailed().size
    write_file(archive_file, whole)

    expect push("other d.lock") == CommandResult { stdout: "unowned: d.lock\n" }
    expect read_file(archive_file) == whole and read_file(pending_file) is none
    expect mailed().size == mail_count
  })
}

test "a confirmed release isn't repeated because the archive couldn't take it" with scenarios {
  with_tool(() => {
    for _ in 0..3 { expect push("fix a.c").exit_code == 0 }
    size = archive_text().size
    main_host().edit_disk(disk => { disk.max_file_size = size })
    for _ in 0..3 { expect push("fix --allow-empty").exit_code == 1 }

    main_host().edit_disk(disk => { disk.max_file_size = 2 * size })
    expect push("fix --allow-empty").exit_code == 0
    expect inbox("ann").count(Mail.is_release) == 1
    expect archived() == mailed()
  })
}
