// The setup for every test that runs the real main, on a simulated machine with a fake relay.
// A file of such tests begins `with FakeRelay = Mailroom.new()`, which gives each an empty relay.
import net
import extra/mbox
import server/scenarios { CommandResult, read_file, run_command, write_file }
import ./fake_relay { FakeRelay, Mail, relay_port }
import ./main

pub const archive_file = ".review-mail/sent.mbox"
pub const pending_file = ".review-mail/pending.json"
pub const ignore_file = ".review-mail/.gitignore"

pub const usual_owners = """
  *      ann@x.test
  /db/   bob@x.test
  *.md   cy@x.test
  *.lock
  """

// Runs the scene in a folder that has just an owners file.
pub fn with_tool(owners: Str = usual_owners, port: net.Port = relay_port, scene: fn()) {
  files: [(Str, [u8])] = [("OWNERS", owners)]
  scenarios.run(
    main.main,
    autostart: false,
    files: files,
    beside: () => fake_relay.serve(port),
    () => scene(),
  )
}

// Runs the tool. The arguments include the change's name, and are quoted as in a shell.
pub fn push(arguments: Str, input: [u8] = [], from: Str = "me@x.test") -> CommandResult {
  run_command("--from {from} --relay localhost:{relay_port} {arguments}", input: input)
}

// Runs the tool for the change "fix", with this patch in fix.diff.
pub fn push_patch(patch: [u8], options: Str = "", from: Str = "me@x.test") -> CommandResult {
  write_file("fix.diff", patch)
  push("fix --patch fix.diff {options}", from: from)
}

pub fn refusal(reason: Str) -> CommandResult {
  CommandResult { exit_code: 2, stderr: "review-mail: {reason}\n" }
}

// Mails Ann and Bob about "fix", and then reruns with these inputs. That has to be refused, in a
// dry run too. The patch is both in fix.diff and on standard input.
pub fn check_refused(arguments: Str, reason: Str, owners: Str = usual_owners, patch: Str = "") {
  with_tool(() => {
    expect push("fix a.c db/u.sql").exit_code == 0
    before = read_file(archive_file)
    write_file("OWNERS", owners)
    write_file("fix.diff", patch)
    expect push("{each("", "--dry-run")} {arguments}", input: patch) == refusal(reason)
    expect FakeRelay.mails().size == 2 and read_file(archive_file) == before
    expect read_file(pending_file) is none
  })
}

// Every copy of every message that reached NAME@x.test, oldest first.
pub fn inbox(name: Str) -> List<Mail> {
  FakeRelay.mails().filter(mail => mail.to == "{name}@x.test")
}

// The text of each message that reached anyone, and of each that's in the archive.
pub fn mailed() -> List<Text> { FakeRelay.mails().map(mail => mail.text) }

pub fn archived() -> List<Text> {
  mbox.parse(archive_text()).map(entry => entry.bytes.utf8_lossy())
}

pub fn archive_text() -> Text { read_file(archive_file) else "" }
