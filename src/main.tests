// These tests run the real main on a simulated machine, with a fake relay.
import server/scenarios {
  Checkpoint, CommandResult, OutgoingCall, checkpoint, mail_relay_address, run_command, set_peer,
  write_file,
}

const owners_text = """
  *.c   ann@x.test
  db/   bob@x.test cy@x.test
  *.sql cy@x.test
  """

// The scene's argument gives the mail that has arrived since it began.
fn with_tool(scene: fn(Checkpoint)) {
  _ = mail_relay_address("smtp")
  scenarios.run(main, autostart: false, files: [("OWNERS", owners_text)], () => scene(checkpoint()))
}

fn push(arguments: Str, input: Str = "") -> CommandResult {
  run_command("--from me@x.test --relay {mail_relay_address("smtp")} {arguments}", input: input)
}

fn inbox(since: Checkpoint, name: Str) -> List<OutgoingCall> {
  since.outgoing_calls("MAIL {name}@x.test")
}

fn listed_files(mail: OutgoingCall) -> List<Text> {
  mail.body.lines().filter_map(line => line.strip_prefix("  ").map(name => Text(name)))
}

fn refusal(message: Str) -> CommandResult {
  CommandResult { exit_code: 2, stderr: "review-mail: {message}\n" }
}

test "each owner gets one message with just their files, and the rest are reported" with scenarios {
  with_tool(since => {
    expect push("fix a.c db/b.c db/c.sql d.txt") == CommandResult {
      stdout: """
        unowned: d.txt
        request: ann@x.test (1 file)
        request: bob@x.test (1 file)
        request: cy@x.test (2 files)

        """,
    }

    expect inbox(since, "ann").map(listed_files) == [["a.c"]]
    expect inbox(since, "bob").map(listed_files) == [["db/b.c"]]
    expect inbox(since, "cy").map(listed_files) == [["db/b.c", "db/c.sql"]]
    expect since.outgoing_calls("MAIL").size == 3
  })
}

test "files can come from a list too, and one that's given twice is listed once" with scenarios {
  with_tool(since => {
    write_file("list", "./a.c\nb.c\n")
    expect push("fix a.c --files-from {each("list", "-")}", input: "./a.c\nb.c\n").exit_code == 0
    expect inbox(since, "ann").map(listed_files) == [["a.c", "b.c"]]
  })
}

test "nothing is sent if any input is wrong" with scenarios {
  with_tool(since => {
    write_file("bad", "* ann@x.test\n*.c bob\n")
    expect push("fix a.c --owners bad") == refusal(`bad: line 2: bob isn't a mail address`)
    expect push("fix a.c --owners none") == refusal("none: no such file or folder")
    expect push("fix a.c ../b.c")
      == refusal(`"../b.c" isn't the path of a file from the top of the project`)
    expect push("fix a.c --from me")
      == refusal("--from has to be a mail address, such as ann@example.com")
    expect push("fix a.c --files-from none").exit_code == 2
    expect push("'' a.c").exit_code == 2
    expect since.outgoing_calls("MAIL").is_empty()
  })
}

test "a relay that's down is reported, with everyone who wasn't mailed" with scenarios {
  with_tool(_ => {
    set_peer("smtp", :down)
    result = push("fix a.c b.sql d.txt")
    expect result.exit_code == 1 and result.stdout == "unowned: d.txt\n"
    expect result.stderr.starts_with("review-mail: request to ann@x.test: ")
    expect result.stderr.ends_with("review-mail: request to cy@x.test: not tried\n")
  })
}

test "after a refusal, the other reviewers are still tried" with scenarios {
  with_tool(_ => {
    set_peer("smtp", :status(550))
    result = push("fix a.c b.sql")
    expect result.exit_code == 1 and result.stdout == ""
    expect result.stderr.lines().map(line => line.contains("550")) == [true, true]
  })
}
