// These tests run the real main on a simulated machine, with a fake relay.
import tasks
import server/scenarios {
  CommandResult, main_host, power_loss, read_file, read_file_bytes, remove_file, run_command,
  set_disk_fault, write_file,
}
import ./runs/fake_relay { Answer, FakeRelay, Mail, Mailroom }
import ./runs/samples { reply, reply_entry }
import ./runs/setup {
  archive_file, archive_text, archived, check_thread, inbox, mailbox, mailed, mailed_once, no_relay,
  pending_file, push, push_unconfirmed, refusal, with_tool,
}

with FakeRelay = Mailroom.new()

test "each owner gets one message with just their files, and the rest are reported" with scenarios {
  with_tool("*.c ann@x.test\ndb/ bob@x.test cy@x.test\n*.sql cy@x.test\n", () => {
    expect push("fix a.c db/b.c db/c.sql d.txt") == CommandResult {
      stdout: """
        unowned: d.txt
        request: ann@x.test (1 file)
        request: bob@x.test (1 file)
        request: cy@x.test (2 files)

        """,
    }

    expect inbox("ann").map(Mail.listed_files) == [["a.c"]]
    expect inbox("bob").map(Mail.listed_files) == [["db/b.c"]]
    expect inbox("cy").map(Mail.listed_files) == [["db/b.c", "db/c.sql"]]
    expect mailed().size == 3
  })
}

test "a relay that's down is reported, with everyone who wasn't mailed" with scenarios {
  with_tool(() => {
    result = push("fix a.c b.md d.lock {no_relay}")
    expect result.exit_code == 1 and result.stdout == "unowned: d.lock\n"
    expect result.stderr.starts_with("review-mail: request to ann@x.test: ")
    expect result.stderr.ends_with("review-mail: request to cy@x.test: not tried\n")
  })
}

test "after a refusal, the other reviewers are still tried" with scenarios {
  with_tool(() => {
    FakeRelay.set_usual_answer(:refuse_message)
    result = push("fix a.c b.md")
    expect result.exit_code == 1 and result.stdout == ""
    expect result.stderr.lines().map(line => line.contains("554")) == [true, true]
    expect archived().is_empty()
  })
}

test "reruns continue each thread, and a dropped reviewer is released for good" with scenarios {
  with_tool(() => {
    expect push("fix a.c b.md").exit_code == 0
    expect push("fix a.c c.c")
      == CommandResult { stdout: "request: ann@x.test (2 files)\nrelease: cy@x.test\n" }
    expect push("fix c.c") == CommandResult { stdout: "request: ann@x.test (1 file)\n" }
    expect push("fix c.c b.md") == CommandResult {
      stdout: "unowned: b.md (already released: cy@x.test)\nrequest: ann@x.test (1 file)\n",
    }

    expect inbox("ann").map(Mail.listed_files) == [["a.c"], ["a.c", "c.c"], ["c.c"], ["c.c"]]
    expect inbox("cy").map(Mail.is_release) == [false, true]
    for name in ["ann", "cy"] { check_thread(inbox(name)) }
    expect archived() == mailed()
  })
}

test "a change to the owners file can drop a reviewer, but a new spelling can't" with scenarios {
  with_tool(() => {
    expect push("fix a.c b.md").exit_code == 0
    write_file("OWNERS", "* Ann@X.test")
    expect push("fix a.c b.md").stdout == "request: ann@x.test (2 files)\nrelease: cy@x.test\n"
  })
}

test "a release that the relay refused is sent by the next run" with scenarios {
  with_tool(() => {
    expect push("fix a.c").exit_code == 0
    (answer, options) =
      each((Answer.accept, no_relay), (Answer.defer_message, ""), (Answer.refuse_message, ""))
    FakeRelay.set_usual_answer(answer)
    expect push("fix --allow-empty {options}").exit_code == 1
    FakeRelay.set_usual_answer(:accept)
    expect push("fix --allow-empty") == CommandResult { stdout: "release: ann@x.test\n" }
    expect inbox("ann").map(Mail.is_release) == [false, true] and archived() == mailed()
  })
}

test "two runs at once start one thread, and send one release" with scenarios {
  with_tool(() => {
    expect push("fix b.md").exit_code == 0
    results = simulate(only: [], () => tasks.map_index(2, _ => push("fix a.c")))
    expect results.all(result => result.exit_code == 0)
    expect inbox("ann").size == 2 and inbox("cy").map(Mail.is_release) == [false, true]
    check_thread(inbox("ann"))
    expect archived() == mailed()
  })
}

test "a run waits for one that's sending, even if sent.mbox has been replaced" with scenarios {
  with_tool(() => {
    expect push("fix a.c").exit_code == 0
    before = read_file(archive_file) else panic("it has been archived")
    FakeRelay.set_delay(10s)
    _ = tasks.all(
      () => push("fix --allow-empty"),
      () => {
        _ = tasks.sleep(1s)
        remove_file(archive_file)
        write_file(archive_file, before)
        expect push("fix --allow-empty").exit_code == 0
      },
    )

    expect inbox("ann").map(Mail.is_release) == [false, true]
    expect archived() == mailed()
  })
}

test "other mail in the archive is kept, even with no final line ending" with scenarios {
  with_tool(() => {
    write_file(archive_file, reply_entry.trim_end())
    for _ in 0..2 { expect push("fix a.c").exit_code == 0 }
    check_thread(inbox("ann"))
    expect archived() == [Text(reply)] + mailed()
    expect archive_text().starts_with(reply_entry.trim_end())
  })
}

test "an archive that can't be understood stops the run, and is left alone" with scenarios {
  with_tool(() => {
    text = each("a list\n", "From me@x.test Thu Jan  7 08:00:00 2027\nX-Review-Change: fix\n\n")
    write_file(archive_file, text)
    result = push("fix a.c")
    expect result.exit_code == 2 and result.stderr.starts_with("review-mail: {archive_file}: ")
    expect mailed().is_empty() and read_file(archive_file) == text
  })
}

test "an unconfirmed first request is repeated, and still begins the thread" with scenarios {
  with_tool(() => {
    push_unconfirmed("fix a.c b.md")
    expect push("fix b.md") == CommandResult {
      stdout: "resent: ann@x.test\nrequest: cy@x.test (1 file)\nrelease: ann@x.test\n",
    }

    expect mailbox("ann").map(Mail.is_release) == [false, true]
    check_thread(mailbox("ann"))
    expect archived() == mailed_once() and read_file(pending_file) is none
  })
}

test "an unconfirmed release is repeated by a run for any change, and stands" with scenarios {
  with_tool(() => {
    expect push("fix a.c").exit_code == 0
    push_unconfirmed("fix --allow-empty")
    expect push("other d.lock").stdout == "unowned: d.lock\nresent: ann@x.test\n"
    expect push("fix a.c").stdout == "unowned: a.c (already released: ann@x.test)\n"
    expect mailbox("ann").map(Mail.is_release) == [false, true]
  })
}

test "a repeat that's refused stays held, until the user gives up on it" with scenarios {
  with_tool(() => {
    push_unconfirmed("fix a.c")
    FakeRelay.set_answer("ann@x.test", :refuse_message)
    result = push("fix b.md")
    expect result.exit_code == 1 and result.stderr.contains("remove {pending_file}")
    expect inbox("cy").is_empty() and read_file(pending_file) is not none

    FakeRelay.set_answer("ann@x.test", :accept)
    remove_file(pending_file)
    expect push("fix b.md") == CommandResult { stdout: "request: cy@x.test (1 file)\n" }
  })
}

test "recovery doesn't cut off what a mail program has added since" with scenarios {
  with_tool(() => {
    push_unconfirmed("fix a.c")
    write_file(archive_file, reply_entry)
    expect push("fix a.c").exit_code == 0
    expect archived() == [Text(reply)] + mailed_once()
  })
}

test "a damaged pending file stops the run" with scenarios {
  with_tool(() => {
    write_file(pending_file, "[")
    expect push("fix a.c").exit_code == 2 and mailed().is_empty()
  })
}

test "nothing is sent if it can't be saved first" with scenarios {
  with_tool(() => {
    expect push("fix a.c").exit_code == 0
    set_disk_fault(:full)
    expect push("fix a.c").exit_code == 1 and mailed().size == 1
  })
}

test "whatever fails, threads hold, and a dropped reviewer gets one release" with scenarios {
  with_tool(() => {
    is_first_run = each(true, false)
    if not is_first_run { expect push("fix b.md").exit_code == 0 }
    _ = simulate(() => push("fix a.c"))
    expect push("fix a.c").exit_code == 0
    power_loss()
    expect push("fix a.c").exit_code == 0

    expect mailbox("cy").map(Mail.is_release) == if is_first_run { [] } else { [false, true] }
    for name in ["ann", "cy"] { check_thread(mailbox(name)) }
    expect archived() == mailed_once()
  })
}

test "whatever fails, the archive keeps all that it had before the run" with scenarios {
  with_tool(() => {
    expect push("fix a.c").exit_code == 0
    if each(false, true) { push_unconfirmed("fix a.c") }
    before = archive_text() + reply_entry.trim_end()
    write_file(archive_file, before)

    _ = simulate(() => push("fix b.md"))
    expect read_file_bytes(archive_file) is some(kept) and kept.starts_with(before)
    expect push("fix b.md").exit_code == 0
    power_loss()
    expect read_file(archive_file) is some(text) and text.starts_with(before)
    expect archived().count(text => text == reply) == 1
  })
}

test "an entry that a crash cut short is finished, and its message isn't repeated" with scenarios {
  with_tool(() => {
    if each(false, true) { expect push("fix a.c").exit_code == 0 }
    before = archive_text()
    push_unconfirmed("fix b.c")
    held = read_file(pending_file) else panic("a message is held")
    expect push("other d.lock").exit_code == 0
    whole = read_file(archive_file) else panic("it has been archived")
    mail_count = mailed().size

    entry = whole[before.size..]
    torn = entry[..each(1, 60, entry.size - 1, entry.size)]
    write_file(
      archive_file,
      before + if each(false, true) { "\u{0}".repeat(torn.size) } else { torn },
    )
    write_file(pending_file, held)
    expect push("fix d.lock") == CommandResult { stdout: "unowned: d.lock\nrelease: ann@x.test\n" }
    expect read_file(archive_file) is some(text) and text.starts_with(whole)
    expect mailed().size == mail_count + 1
    expect archived() == mailed_once()
  })
}

// Leaves things as a crash does between archiving a release and removing pending.json. Returns the
// archive.
fn crash_after_archiving_a_release() -> Text {
  expect push("fix a.c").exit_code == 0
  push_unconfirmed("fix --allow-empty")
  held = read_file(pending_file) else panic("a message is held")
  expect push("other d.lock").exit_code == 0
  write_file(pending_file, held)
  read_file(archive_file) else panic("it has been archived")
}

test "a recovery that's interrupted loses nothing, and repeats nothing" with scenarios {
  with_tool(() => {
    whole = crash_after_archiving_a_release()
    mail_count = mailed().size
    _ = simulate(() => push("other d.lock"))

    // If the folder's sync failed, the power cut brings pending.json back for one more recovery.
    for is_after_power_cut in [false, true] {
      if is_after_power_cut { power_loss() }
      expect push("fix a.c")
        == CommandResult { stdout: "unowned: a.c (already released: ann@x.test)\n" }
    }

    expect read_file(archive_file) == whole and read_file(pending_file) is none
    expect mailed().size == mail_count
  })
}

test "a confirmed message isn't repeated because a mail program has added to the archive"
    with scenarios {
  with_tool(() => {
    whole = crash_after_archiving_a_release() + reply_entry
    mail_count = mailed().size
    write_file(archive_file, whole)

    expect push("other d.lock") == CommandResult { stdout: "unowned: d.lock\n" }
    expect read_file(archive_file) == whole and read_file(pending_file) is none
    expect mailed().size == mail_count
  })
}

test "a confirmed release isn't repeated because the archive couldn't take it" with scenarios {
  with_tool(() => {
    for _ in 0..3 { expect push("fix a.c").exit_code == 0 }
    size = archive_text().size
    main_host().edit_disk(disk => { disk.max_file_size = size })
    for _ in 0..3 { expect push("fix --allow-empty").exit_code == 1 }

    main_host().edit_disk(disk => { disk.max_file_size = 2 * size })
    expect push("fix --allow-empty").exit_code == 0
    expect inbox("ann").count(Mail.is_release) == 1
    expect archived() == mailed()
  })
}
