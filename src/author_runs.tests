// These tests run the real main for an author who's in the owners file.
import tasks
import extra/mbox
import server/scenarios { CommandResult, read_file, run_command, write_file }
import ./fake_relay { FakeRelay, Mail, Mailroom, relay_port }
import ./main

with FakeRelay = Mailroom.new()

const owners_text = """
  *      me@x.test ann@x.test
  /db/   bob@x.test
  /mine/ me@x.test
  /ours/ bob@x.test me@x.test
  """

fn with_tool(scene: fn()) {
  files: [(Str, [u8])] = [("OWNERS", owners_text)]
  scenarios.run(main.main, autostart: false, files: files, beside: fake_relay.serve, () => scene())
}

fn push(author: Str, arguments: Str, input: Str = "") -> CommandResult {
  run_command("fix --from {author} --relay localhost:{relay_port} {arguments}", input: input)
}

// Pushes a patch that sets the only line of a.c.
fn push_patch(author: Str, line: Str) -> CommandResult {
  patch = "diff --git a/a.c b/a.c\n--- a/a.c\n+++ b/a.c\n@@ -1 +1 @@\n-one\n+{line}\n"
  push(author, "--patch -", input: patch)
}

fn inbox(name: Str) -> List<Mail> { FakeRelay.mails().filter(mail => mail.to == "{name}@x.test") }

fn archived() -> List<Text> {
  mbox.parse(read_file(".review-mail/sent.mbox") else "").map(entry => entry.bytes.utf8_lossy())
}

test "the author's request isn't sent, reported or archived" with scenarios {
  with_tool(() => {
    author = each("me@x.test", "Me@X.test")
    expect push(author, "a.c") == CommandResult { stdout: "request: ann@x.test (1 file)\n" }
    expect push_patch(author, "two")
      == CommandResult { stdout: "request: ann@x.test (1 file, 65 bytes)\n" }
    expect FakeRelay.mails().map(mail => mail.to) == ["ann@x.test", "ann@x.test"]
    expect archived() == FakeRelay.mails().map(mail => mail.text)
  })
}

// The last of these isn't a valid address in lower case.
test "an address that's only like a reviewer's leaves nobody out" with scenarios {
  with_tool(() => {
    expect push(each("me+ci@x.test", "me@y.test", "me@[IPv6:::1]"), "a.c")
      == CommandResult { stdout: "request: me@x.test (1 file)\nrequest: ann@x.test (1 file)\n" }
  })
}

test "a file that only the author could review is reported as unowned" with scenarios {
  with_tool(() => {
    expect push("me@x.test", "mine/a {each("", "--dry-run")}")
      == CommandResult { stdout: "unowned: mine/a (the author's own)\n" }
    expect FakeRelay.mails().is_empty() and archived().is_empty()
  })
}

test "an unowned file's report only calls the author released if they were" with scenarios {
  with_tool(() => {
    expect push("lead@x.test", "ours/a").exit_code == 0
    expect push("me@x.test", "mine/a").stdout
      == "unowned: mine/a (the author's own)\nrelease: bob@x.test\n"
    expect push("me@x.test", "ours/a").stdout
      == "unowned: ours/a (the author's own; already released: bob@x.test)\n"
    expect push("me@x.test", "--allow-empty").stdout == "release: me@x.test\n"
    expect push("me@x.test", "ours/a").stdout
      == "unowned: ours/a (already released: bob@x.test, me@x.test)\n"
  })
}

test "an author who was never asked isn't released, and a colleague can still ask them"
    with scenarios {
  with_tool(() => {
    expect push("me@x.test", "ours/a").exit_code == 0
    expect push("me@x.test", "db/a").stdout == "request: bob@x.test (1 file)\n"
    expect push("bob@x.test", "ours/a").stdout == "request: me@x.test (1 file)\n"
    expect inbox("me").map(mail => mail.body())
      == ["Please review your files in fix:\n\n  ours/a\n"]
  })
}

test "a colleague's run continues the author's thread, and marks against their last request"
    with scenarios {
  with_tool(() => {
    expect push_patch("lead@x.test", "two").exit_code == 0
    expect push_patch("me@x.test", "three").exit_code == 0
    expect push_patch("lead@x.test", "three").exit_code == 0

    [first, second] = inbox("me") else panic("only the lead's runs ask me")
    expect second.field("In-Reply-To") == first.field("Message-ID")
    expect second.body().ends_with("  a.c (changed)\n")
    expect inbox("ann")[2].body().ends_with("  a.c (unchanged)\n")
  })
}

test "a held request is sent again, even to the author" with scenarios {
  with_tool(() => {
    FakeRelay.set_answer("me@x.test", :lose_message)
    expect push("lead@x.test", "a.c").exit_code == 1
    FakeRelay.set_answer("me@x.test", :accept)

    expect push("me@x.test", "-n a.c").stdout
      == "would resend: me@x.test\nwould send request: ann@x.test (1 file)\n  a.c\n"
    expect push("me@x.test", "a.c")
      == CommandResult { stdout: "resent: me@x.test\nrequest: ann@x.test (1 file)\n" }
    expect inbox("me").map(mail => mail.sender) == ["lead@x.test"]
    expect archived() == FakeRelay.mails().map(mail => mail.text)
  })
}

test "two owners who push at once each ask just the other" with scenarios {
  with_tool(() => {
    authors = ["me@x.test", "ann@x.test"]
    results = simulate(only: [], () => tasks.map_index(2, at => push(authors[at], "a.c")))
    expect results.all(result => result.exit_code == 0)
    expect inbox("me").map(mail => mail.sender) == ["ann@x.test"]
    expect inbox("ann").map(mail => mail.sender) == ["me@x.test"]
  })
}
