// The setup for every test that runs the real main, on a simulated machine with a fake relay.
// A file of such tests begins `with FakeRelay = Mailroom.new()`, which gives each an empty relay.
import net
import extra/mbox
import server/scenarios { CommandResult, read_file, run_command, write_file }
import ./fake_relay { FakeRelay, Mail, relay_port }
import ../main

pub const archive_file = ".review-mail/sent.mbox"
pub const pending_file = ".review-mail/pending.json"
pub const ignore_file = ".review-mail/.gitignore"

pub const usual_owners = """
  *      ann@x.test
  /db/   bob@x.test
  *.md   cy@x.test
  *.lock
  """

// Runs the scene in a folder that has just an owners file.
pub fn with_tool(owners: Str = usual_owners, port: net.Port = relay_port, scene: fn()) {
  files: [(Str, [u8])] = [("OWNERS", owners)]
  scenarios.run(
    main.main,
    autostart: false,
    files: files,
    beside: () => fake_relay.serve(port),
    () => scene(),
  )
}

// Runs the tool. The arguments include the change's name, and are quoted as in a shell.
pub fn push(arguments: Str, input: [u8] = [], from: Str = "me@x.test") -> CommandResult {
  run_command("--from {from} --relay localhost:{relay_port} {arguments}", input: input)
}

// Runs the tool for the change "fix", with this patch in fix.diff.
pub fn push_patch(patch: [u8], options: Str = "", from: Str = "me@x.test") -> CommandResult {
  write_file("fix.diff", patch)
  push("fix --patch fix.diff {options}", from: from)
}

// Has the relay take the first message of a run, and hang up without confirming it.
pub fn push_unconfirmed(arguments: Str) {
  FakeRelay.set_usual_answer(:hang_up)
  result = push(arguments)
  expect result.exit_code == 1 and result.stderr.contains("it may have arrived")
  FakeRelay.set_usual_answer(:accept)
}

// The option for a relay that's down. Nothing listens on this port.
pub const no_relay = "--relay localhost:2526"

pub fn refusal(reason: Str) -> CommandResult {
  CommandResult { exit_code: 2, stderr: "review-mail: {reason}\n" }
}

// Mails Ann and Bob about "fix", and then reruns with these inputs. That has to be refused, in a
// dry run too. The patch is both in fix.diff and on standard input.
pub fn check_refused(arguments: Str, reason: Str, owners: Str = usual_owners, patch: Str = "") {
  with_tool(() => {
    expect push("fix a.c db/u.sql").exit_code == 0
    before = read_file(archive_file)
    write_file("OWNERS", owners)
    write_file("fix.diff", patch)
    expect push("{each("", "--dry-run")} {arguments}", input: patch) == refusal(reason)
    expect FakeRelay.mails().size == 2 and read_file(archive_file) == before
    expect read_file(pending_file) is none
  })
}

// Makes a dry run in a new folder, with `archive` as its sent.mbox if there is one. The patch is
// both in fix.diff and on standard input.
pub fn check_dry_run(
  arguments: Str,
  expected: CommandResult,
  owners: Str = usual_owners,
  patch: Str = "",
  archive: Str = "",
) {
  with_tool(owners, () => {
    write_file("fix.diff", patch)
    if not archive.is_empty() { write_file(archive_file, archive) }
    expect push("--dry-run {arguments}", input: patch) == expected
  })
}

// Every copy of every message that reached NAME@x.test, oldest first.
pub fn inbox(name: Str) -> List<Mail> {
  FakeRelay.mails().filter(mail => mail.to == "{name}@x.test")
}

pub fn last_mail(name: Str) -> Mail { inbox(name).last() else panic("no mail for {name}") }

// What a mailbox shows, which is one copy of each Message-ID. Any repeat has to be identical.
pub fn mailbox(name: Str) -> List<Mail> {
  var shown = Map<Text, Mail>()
  for mail in inbox(name) {
    id = mail.field("Message-ID") else panic("each message has an id")
    expect shown.get_or_insert(id, mail).text == mail.text
  }

  shown.values()
}

// Checks that the first message starts a thread, and that all the others are replies to it.
pub fn check_thread(mails: [Mail]) {
  first = mails.first() else return
  id = first.field("Message-ID") else panic("each message has an id")
  expect first.field("In-Reply-To") is none and not first.is_release()
  for mail in mails[1..] {
    expect mail.field("In-Reply-To") == id and mail.field("References") == id
  }
}

// The text of each message that reached anyone, with its repeats and without them.
pub fn mailed() -> List<Text> { FakeRelay.mails().map(mail => mail.text) }
pub fn mailed_once() -> List<Text> { Set.of(mailed()).keys() }

// The text of each message in the archive.
pub fn archived() -> List<Text> {
  mbox.parse(archive_text()).map(entry => entry.bytes.utf8_lossy())
}

pub fn archive_text() -> Text { read_file(archive_file) else "" }
