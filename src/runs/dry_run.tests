// What a dry run shows, and that a real run then sends just that.
import server/scenarios { CommandResult, power_loss, read_file, remove_file, write_file }
import ./fake_relay { FakeRelay, Mailroom }
import ./samples { ann_request, held_request, reply_entry }
import ./setup { archive_file, mailed, pending_file, push, push_unconfirmed, with_tool }

with FakeRelay = Mailroom.new()

test "a dry run shows what would be sent, and changes nothing" with scenarios {
  with_tool(() => {
    expect push("-n fix a.c").stdout == "would send request: ann@x.test (1 file)\n  a.c\n"
    expect read_file(archive_file) is none and mailed().is_empty()

    expect push("fix b.md").exit_code == 0
    push_unconfirmed("fix a.c b.md")
    before = (read_file(archive_file), read_file(pending_file), mailed())
    expect push("--dry-run fix d.lock") == CommandResult {
      stdout: """
        unowned: d.lock
        would resend: ann@x.test
        would send release: cy@x.test
        would send release: ann@x.test

        """,
    }

    expect (read_file(archive_file), read_file(pending_file), mailed()) == before
  })
}

test "a dry run names a held message, whichever change it's about" with scenarios {
  with_tool(() => {
    push_unconfirmed("fix b.md")
    expect push("-n other a.c d.lock").stdout
      == "unowned: d.lock\nwould resend: cy@x.test\nwould send request: ann@x.test (1 file)\n  a.c\n"
  })
}

test "a dry run counts a held message as sent, even if sent.mbox is gone" with scenarios {
  with_tool(() => {
    push_unconfirmed("fix a.c")
    remove_file(archive_file)
    expect push("-n fix --allow-empty").stdout
      == "would resend: ann@x.test\nwould send release: ann@x.test\n"
    expect push("fix --allow-empty").stdout == "resent: ann@x.test\nrelease: ann@x.test\n"
  })
}

test "a dry run shows a message that an older build left held, and counts it as sent"
    with scenarios {
  with_tool(() => {
    write_file(archive_file, ann_request)
    write_file(pending_file, held_request(2, "bob", "db/u.sql", ann_request.size))

    expect push("-n fix a.c deps.lock") == CommandResult {
      stdout: """
        unowned: deps.lock
        would resend: bob@x.test
        would send request: ann@x.test (1 file)
          a.c
        would send release: bob@x.test

        """,
    }
  })
}

// Makes a dry run and then a real one, which has to send just what the dry run named, in order.
fn check_dry_run_agrees(arguments: Str) {
  preview = push("--dry-run {arguments}")
  earlier_count = mailed().size
  real = push(arguments)
  expect preview.exit_code == real.exit_code and preview.stderr == real.stderr

  lines = preview.stdout.lines().filter(line => not line.starts_with("  "))
  expect lines.map(line => line.trim_prefix("would send ").replace("would resend:", "resent:"))
    == real.stdout.lines().map(line => Text(line))
  expect lines.filter(line => line.starts_with("would ")).filter_map(line => {
    line.words().first_where(word => word.has('@')).map(to => Text(to))
  }) == FakeRelay.mails()[earlier_count..].filter_map(mail => mail.field("To"))
}

test "however far a held message got, a dry run names what the real run sends" with scenarios {
  with_tool(() => {
    expect push("fix a.c").exit_code == 0
    before = read_file(archive_file) else panic("it has been archived")
    push_unconfirmed("fix b.md")
    held = read_file(pending_file) else panic("a message is held")
    expect push("other d.lock").exit_code == 0
    whole = read_file(archive_file) else panic("it has been archived")

    torn = whole[..before.size + 60]
    left: Text? = each(
      none,
      "",
      before,
      before + reply_entry,
      Text(torn),
      before + "\u{0}",
      whole,
      whole + reply_entry,
    )
    if left is some(text) { write_file(archive_file, text) } else { remove_file(archive_file) }
    write_file(pending_file, held.replace("false", each("false", "true")))
    check_dry_run_agrees("{each("fix", "other")} a.c d.lock")
  })
}

test "whatever failed in one run, a dry run names what the next one sends" with scenarios {
  with_tool(() => {
    expect push("fix b.md").exit_code == 0

    // The simulation's own power cuts can fall between the two runs that are compared, where they
    // undo what the dry run read. So the power is cut here, before both.
    is_power_cut = each(false, true)
    _ = simulate(except: [:power_loss], () => push("fix a.c"))
    if is_power_cut { power_loss() }
    check_dry_run_agrees("fix db/a b.md d.lock")
  })
}

test "a confirmed message counts as sent and isn't repeated, even with no sent.mbox"
    with scenarios {
  with_tool(() => {
    write_file(pending_file, held_request(1, "ann", "a.c", 0, is_confirmed: true))
    expect push("-n fix --allow-empty")
      == CommandResult { stdout: "would send release: ann@x.test\n" }
  })
}

test "another change's held message is shown, and has no say in this one's marks" with scenarios {
  with_tool(() => {
    write_file(archive_file, ann_request)
    write_file(pending_file, held_request(2, "bob", "a.c", ann_request.size, change: "tidy"))
    patch = "diff --git a/a.c b/a.c\nold mode 100644\nnew mode 100755\n"
    expect push("-n fix --patch -", input: patch) == CommandResult {
      stdout: """
        would resend: bob@x.test
        would send request: ann@x.test (1 file, 55 bytes)
          a.c (new)

        """,
    }
  })
}
