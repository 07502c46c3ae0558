// The command line and the login's variables.
import server/scenarios { CommandResult, run_command, write_file }
import ./fake_relay { FakeRelay, Mailroom }
import ./setup { inbox, mailed, push, refusal, with_tool }

with FakeRelay = Mailroom.new()

test "nothing is sent if any input is wrong" with scenarios {
  with_tool(() => {
    write_file("bad", "* ann@x.test\n*.c bob\n")
    expect push("fix a.c --owners bad") == refusal(`bad: line 2: bob isn't a mail address`)
    expect push("fix a.c --owners none") == refusal("none: no such file or folder")
    expect push("fix a.c ../b.c")
      == refusal(`"../b.c" isn't the path of a file from the top of the project`)
    expect push("fix a.c --from me")
      == refusal("--from has to be a mail address, such as ann@example.com")
    expect push("fix --files-from -")
      == refusal("no files were given (to release everyone, pass --allow-empty)")
    expect push("fix a.c --archive OWNERS").exit_code == 2
    expect push("fix a.c --files-from none").exit_code == 2
    expect push("'' a.c").exit_code == 2
    expect mailed().is_empty()
  })
}

test "the help says that - is only input, and that only a list can be repeated" with scenarios {
  with_tool(() => {
    result = run_command(each("--help", "-h", "fix a.c --help"))
    expect result.exit_code == 0 and result.stdout.starts_with("usage: review-mail ")
    expect result.stdout.lines()
        .filter(line => line.contains("standard") or line.contains("repeated"))
      == [
        "  --files-from LIST  read more files, one on each line (- for standard input) (can be repeated)",
        "  --patch FILE       just one patch from git diff, in place of the files (- for standard input)",
      ]
  })
}

test "a name that begins with a byte-order mark isn't taken for the name after it" with scenarios {
  with_tool(() => {
    expect push("fix b.md").exit_code == 0
    expect push("\u{feff}fix a.c").exit_code == 2
    expect push("fix b.md") == CommandResult { stdout: "request: cy@x.test (1 file)\n" }
    expect inbox("ann").is_empty()
  })
}

test "half of a login is refused, in a dry run too" with scenarios {
  with_tool(() => {
    variable = each("REVIEW_MAIL_USER", "REVIEW_MAIL_PASSWORD")
    expect run_command("{variable}=me fix a.c --from me@x.test {each("", "-n")}")
      == refusal("a login needs REVIEW_MAIL_USER and REVIEW_MAIL_PASSWORD")
  })
}
