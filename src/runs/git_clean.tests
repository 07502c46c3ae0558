// These tests are about the .gitignore that keeps git from cleaning the default archive away.
import server/scenarios { power_loss, read_file, set_disk_fault, write_file }
import ./fake_relay { FakeRelay, Mailroom }
import ./setup { archive_file, archive_text, ignore_file, push, with_tool }

with FakeRelay = Mailroom.new()

test "the default archive gets a .gitignore, whether it's new or old" with scenarios {
  with_tool(() => {
    if each(false, true) {
      expect push("fix a.c db/a --archive .review-mail").exit_code == 0
    }

    expect push("fix {each("a.c db/a", "deps.lock")}").exit_code == 0
    expect read_file(ignore_file) == "*\n"
  })
}

test "a .gitignore that's already there is left alone" with scenarios {
  text = each("", "!sent.mbox\n")
  with_tool(() => {
    write_file(ignore_file, text)
    expect push("fix a.c db/a").exit_code == 0 and read_file(ignore_file) == text
  })
}

test "a dry run, a refused run and a run with --archive write none" with scenarios {
  with_tool(() => {
    expect push("fix a.c db/a --archive .review-mail").exit_code == 0
    expect push("fix a.c db/a --archive mail").exit_code == 0
      and read_file("mail/.gitignore") is none
    expect push("fix a.c db/a --dry-run").exit_code == 0 and push("fix ../a.c").exit_code == 2

    write_file(archive_file, archive_text().replace("Subject:", "\nSubject:"))
    expect push("fix a.c db/a").exit_code == 2 and read_file(ignore_file) is none
  })
}

test "whatever fails, no message goes out before git has been told to keep its archive"
    with scenarios {
  with_tool(() => {
    if each(false, true) {
      FakeRelay.set_answer("ann@x.test", :lose_message)
      expect push("fix a.c db/a --archive .review-mail").exit_code == 1
      FakeRelay.set_answer("ann@x.test", :accept)
    }

    _ = simulate(() => push("fix a.c db/a"))
    power_loss()
    expect read_file(ignore_file) == "*\n"
      or (read_file(ignore_file) is none and FakeRelay.mails().is_empty())
    expect push("fix a.c db/a").exit_code == 0 and read_file(ignore_file) == "*\n"
  })
}

test "if it can't be written, nothing is sent, and everyone is named" with scenarios {
  with_tool(() => {
    expect push("fix a.c db/a --archive .review-mail").exit_code == 0
    set_disk_fault(:full)
    result = push("fix a.c db/a")
    expect result.exit_code == 1 and FakeRelay.mails().size == 2
    expect result.stderr.starts_with("review-mail: {ignore_file}: ")
    expect result.stderr.lines()[1..] == [
      "review-mail: request to ann@x.test: not tried",
      "review-mail: request to bob@x.test: not tried",
    ]
  })
}
