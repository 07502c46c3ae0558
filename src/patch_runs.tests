// These tests run the real main with --patch.
import server/scenarios { CommandResult, read_file, run_command, write_file }
import ./fake_relay { FakeRelay, Mailroom, relay_port }
import ./main

with FakeRelay = Mailroom.new()

const owners_text = "* ann@x.test\n/db/ bob@x.test\n*.lock\n"
const archive_file = ".review-mail/sent.mbox"
const pending_file = ".review-mail/pending.json"

fn with_tool(scene: fn()) {
  files: [(Str, [u8])] = [("OWNERS", owners_text)]
  scenarios.run(main.main, autostart: false, files: files, beside: fake_relay.serve, () => scene())
}

fn push(arguments: Str, input: Str = "") -> CommandResult {
  run_command("fix --from me@x.test --relay localhost:{relay_port} {arguments}", input: input)
}

fn push_patch(text: [u8], options: Str = "") -> CommandResult {
  write_file("fix.diff", text)
  push("--patch fix.diff {options}")
}

// A section that changes a file's only line.
fn edited(name: Str, line: Str = "two") -> Text {
  "diff --git a/{name} b/{name}\nindex 5626abf..f719efd 100644\n--- a/{name}\n+++ b/{name}\n"
    + "@@ -1 +1 @@\n-one\n+{line}\n"
}

fn renamed(old_name: Str, new_name: Str) -> Text {
  "diff --git a/{old_name} b/{new_name}\nsimilarity index 100%\n"
    + "rename from {old_name}\nrename to {new_name}\n"
}

test "a patch's files are routed as a list of them is, from a file or a pipe" with scenarios {
  with_tool(() => {
    text = edited("z.c") + renamed("db/u.sql", "u.sql") + edited("a.lock") + edited("z.c")
    write_file("fix.diff", text)
    expect push("-n --patch {each("fix.diff", "-")}", input: text)
      == push("-n z.c db/u.sql u.sql a.lock")
  })
}

// Mails Ann and Bob, and then reruns with these inputs. That has to be refused, in a dry run too.
fn check_refused(arguments: Str, text: Str, reason: Str) {
  with_tool(() => {
    expect push("a.c db/u.sql").exit_code == 0
    archived = read_file(archive_file)
    write_file("fix.diff", text)
    expect push("{each("", "--dry-run")} {arguments}", input: text)
      == CommandResult { exit_code: 2, stderr: "review-mail: {reason}\n" }
    expect FakeRelay.mails().size == 2 and read_file(archive_file) == archived
    expect read_file(pending_file) is none
  })
}

test "a patch is refused with any other way of giving files" with scenarios {
  check_refused(
    "--patch fix.diff {each("db/u.sql", "--files-from OWNERS", "--patch fix.diff", "--patch -")}",
    edited("a.c"),
    "--patch can't go with a file, --files-from or another --patch",
  )
}

test "a bad patch is refused by its name and a line's number" with scenarios {
  (source, name) = each(("fix.diff", "fix.diff"), ("-", "standard input"))
  (text, reason) = each(
    (
      "commit 5d41402\nAuthor: Me <me@x.test>\n\n    Add b\n\n" + edited("a.c"),
      "line 1: there's text before the first diff --git line",
    ),
    (
      edited("a.c").replace("+1 @@\n-one\n+two", "+1,2 @@\n int a;"),
      "line 5: this hunk has more or fewer lines than its header says",
    ),
    (
      edited("a.c") + edited("../b.c"),
      "line 8: the name isn't the path of a file from the top of the project",
    ),
  )

  check_refused("--patch {source}", text, "{name}: {reason}")
}

test "a missing patch is refused" with scenarios {
  check_refused("--patch none --allow-empty", "", "none: no such file or folder")
}

test "an empty patch only releases everyone with --allow-empty" with scenarios {
  check_refused("--patch -", "", "no files were given (to release everyone, pass --allow-empty)")
}

test "an empty patch is a change with no files" with scenarios {
  with_tool(() => {
    expect push_patch(edited("a.c")).exit_code == 0
    expect push_patch("", "--allow-empty") == CommandResult { stdout: "release: ann@x.test\n" }
  })
}
