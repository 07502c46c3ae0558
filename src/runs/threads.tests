// Who is asked, how each thread goes on, and who is released.
import tasks
import server/scenarios { CommandResult, power_loss, write_file }
import ./fake_relay { Answer, FakeRelay, Mail, Mailroom }
import ./setup {
  archived, check_thread, inbox, mailbox, mailed, mailed_once, no_relay, push, with_tool,
}

with FakeRelay = Mailroom.new()

test "each owner gets one message with just their files, and the rest are reported" with scenarios {
  with_tool("*.c ann@x.test\ndb/ bob@x.test cy@x.test\n*.sql cy@x.test\n", () => {
    expect push("fix a.c db/b.c db/c.sql d.txt") == CommandResult {
      stdout: """
        unowned: d.txt
        request: ann@x.test (1 file)
        request: bob@x.test (1 file)
        request: cy@x.test (2 files)

        """,
    }

    expect inbox("ann").map(Mail.listed_files) == [["a.c"]]
    expect inbox("bob").map(Mail.listed_files) == [["db/b.c"]]
    expect inbox("cy").map(Mail.listed_files) == [["db/b.c", "db/c.sql"]]
    expect mailed().size == 3
  })
}

test "reruns continue each thread, and a dropped reviewer is released for good" with scenarios {
  with_tool(() => {
    expect push("fix a.c b.md").exit_code == 0
    expect push("fix a.c c.c")
      == CommandResult { stdout: "request: ann@x.test (2 files)\nrelease: cy@x.test\n" }
    expect push("fix c.c") == CommandResult { stdout: "request: ann@x.test (1 file)\n" }
    expect push("fix c.c b.md") == CommandResult {
      stdout: "unowned: b.md (already released: cy@x.test)\nrequest: ann@x.test (1 file)\n",
    }

    expect inbox("ann").map(Mail.listed_files) == [["a.c"], ["a.c", "c.c"], ["c.c"], ["c.c"]]
    expect inbox("cy").map(Mail.is_release) == [false, true]
    for name in ["ann", "cy"] { check_thread(inbox(name)) }
    expect archived() == mailed()
  })
}

test "a change to the owners file can drop a reviewer, but a new spelling can't" with scenarios {
  with_tool(() => {
    expect push("fix a.c b.md").exit_code == 0
    write_file("OWNERS", "* Ann@X.test")
    expect push("fix a.c b.md").stdout == "request: ann@x.test (2 files)\nrelease: cy@x.test\n"
  })
}

test "a release that the relay refused is sent by the next run" with scenarios {
  with_tool(() => {
    expect push("fix a.c").exit_code == 0
    (answer, options) =
      each((Answer.accept, no_relay), (Answer.defer_message, ""), (Answer.refuse_message, ""))
    FakeRelay.set_usual_answer(answer)
    expect push("fix --allow-empty {options}").exit_code == 1
    FakeRelay.set_usual_answer(:accept)
    expect push("fix --allow-empty") == CommandResult { stdout: "release: ann@x.test\n" }
    expect inbox("ann").map(Mail.is_release) == [false, true] and archived() == mailed()
  })
}

test "two runs at once start one thread, and send one release" with scenarios {
  with_tool(() => {
    expect push("fix b.md").exit_code == 0
    results = simulate(only: [], () => tasks.map_index(2, _ => push("fix a.c")))
    expect results.all(result => result.exit_code == 0)
    expect inbox("ann").size == 2 and inbox("cy").map(Mail.is_release) == [false, true]
    check_thread(inbox("ann"))
    expect archived() == mailed()
  })
}

test "whatever fails, threads hold, and a dropped reviewer gets one release" with scenarios {
  with_tool(() => {
    is_first_run = each(true, false)
    if not is_first_run { expect push("fix b.md").exit_code == 0 }
    _ = simulate(() => push("fix a.c"))
    expect push("fix a.c").exit_code == 0
    power_loss()
    expect push("fix a.c").exit_code == 0

    expect mailbox("cy").map(Mail.is_release) == if is_first_run { [] } else { [false, true] }
    for name in ["ann", "cy"] { check_thread(mailbox(name)) }
    expect archived() == mailed_once()
  })
}
