// What sent.mbox keeps, and how runs and mail programs share it.
import tasks
import server/scenarios { power_loss, read_file, read_file_bytes, remove_file, write_file }
import ./fake_relay { FakeRelay, Mail, Mailroom }
import ./samples { reply, reply_entry }
import ./setup {
  archive_file, archive_text, archived, check_thread, inbox, mailed, push, push_unconfirmed,
  with_tool,
}

with FakeRelay = Mailroom.new()

test "other mail in the archive is kept, even with no final line ending" with scenarios {
  with_tool(() => {
    write_file(archive_file, reply_entry.trim_end())
    for _ in 0..2 { expect push("fix a.c").exit_code == 0 }
    check_thread(inbox("ann"))
    expect archived() == [Text(reply)] + mailed()
    expect archive_text().starts_with(reply_entry.trim_end())
  })
}

test "a run waits for one that's sending, even if sent.mbox has been replaced" with scenarios {
  with_tool(() => {
    expect push("fix a.c").exit_code == 0
    before = read_file(archive_file) else panic("it has been archived")
    FakeRelay.set_delay(10s)
    _ = tasks.all(
      () => push("fix --allow-empty"),
      () => {
        _ = tasks.sleep(1s)
        remove_file(archive_file)
        write_file(archive_file, before)
        expect push("fix --allow-empty").exit_code == 0
      },
    )

    expect inbox("ann").map(Mail.is_release) == [false, true]
    expect archived() == mailed()
  })
}

test "whatever fails, the archive keeps all that it had before the run" with scenarios {
  with_tool(() => {
    expect push("fix a.c").exit_code == 0
    if each(false, true) { push_unconfirmed("fix a.c") }
    before = archive_text() + reply_entry.trim_end()
    write_file(archive_file, before)

    _ = simulate(() => push("fix b.md"))
    expect read_file_bytes(archive_file) is some(kept) and kept.starts_with(before)
    expect push("fix b.md").exit_code == 0
    power_loss()
    expect read_file(archive_file) is some(text) and text.starts_with(before)

    // A power cut may leave zeros for the line ending that the tool adds after the reply.
    expect archived().count(text => text.starts_with(reply.trim_end())) == 1
  })
}
