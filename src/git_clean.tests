// These tests are about the .gitignore that keeps git from cleaning the default archive away.
import server/scenarios {
  CommandResult, power_loss, read_file, run_command, set_disk_fault, write_file,
}
import ./fake_relay { FakeRelay, Mailroom, relay_port }
import ./main

with FakeRelay = Mailroom.new()

const archive_file = ".review-mail/sent.mbox"
const ignore_file = ".review-mail/.gitignore"

fn with_tool(scene: fn()) {
  files: [(Str, [u8])] = [("OWNERS", "*.c ann@x.test bob@x.test\n")]
  scenarios.run(main.main, autostart: false, files: files, beside: fake_relay.serve, () => scene())
}

fn push(arguments: Str) -> CommandResult {
  run_command("fix --from me@x.test --relay localhost:{relay_port} {arguments}")
}

test "the default archive gets a .gitignore, whether it's new or old" with scenarios {
  with_tool(() => {
    if each(false, true) { expect push("a.c --archive .review-mail").exit_code == 0 }
    expect push(each("a.c", "unowned.txt")).exit_code == 0
    expect read_file(ignore_file) == "*\n"
  })
}

test "a .gitignore that's already there is left alone" with scenarios {
  text = each("", "!sent.mbox\n")
  with_tool(() => {
    write_file(ignore_file, text)
    expect push("a.c").exit_code == 0 and read_file(ignore_file) == text
  })
}

test "a dry run, a refused run and a run with --archive write none" with scenarios {
  with_tool(() => {
    expect push("a.c --archive .review-mail").exit_code == 0
    expect push("a.c --archive mail").exit_code == 0 and read_file("mail/.gitignore") is none
    expect push("a.c --dry-run").exit_code == 0 and push("../a.c").exit_code == 2

    archived = read_file(archive_file) else panic("it has been archived")
    write_file(archive_file, archived.replace("Subject:", "\nSubject:"))
    expect push("a.c").exit_code == 2 and read_file(ignore_file) is none
  })
}

test "whatever fails, no message goes out before git has been told to keep its archive"
    with scenarios {
  with_tool(() => {
    if each(false, true) {
      FakeRelay.set_answer("ann@x.test", :lose_message)
      expect push("a.c --archive .review-mail").exit_code == 1
      FakeRelay.set_answer("ann@x.test", :accept)
    }

    _ = simulate(() => push("a.c"))
    power_loss()
    expect read_file(ignore_file) == "*\n"
      or (read_file(ignore_file) is none and FakeRelay.mails().is_empty())
    expect push("a.c").exit_code == 0 and read_file(ignore_file) == "*\n"
  })
}

test "if it can't be written, nothing is sent, and everyone is named" with scenarios {
  with_tool(() => {
    expect push("a.c --archive .review-mail").exit_code == 0
    set_disk_fault(:full)
    result = push("a.c")
    expect result.exit_code == 1 and FakeRelay.mails().size == 2
    expect result.stderr.starts_with("review-mail: {ignore_file}: ")
    expect result.stderr.lines()[1..] == [
      "review-mail: request to ann@x.test: not tried",
      "review-mail: request to bob@x.test: not tried",
    ]
  })
}
