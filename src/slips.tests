// These tests make the typing slips that could release a reviewer for good.
import server/scenarios { CommandResult, read_file, run_command, write_file }
import ./fake_relay { FakeRelay, Mailroom, relay_port }
import ./main

with FakeRelay = Mailroom.new()

const owners_text = "* ann@x.test\n/db/ bob@x.test\n"
const both_files = "a.c db/u.sql"
const archive_file = ".review-mail/sent.mbox"
const pending_file = ".review-mail/pending.json"

fn with_owners(text: Str, scene: fn()) {
  files: [(Str, [u8])] = [("OWNERS", text)]
  scenarios.run(main.main, autostart: false, files: files, beside: fake_relay.serve, () => scene())
}

fn push(arguments: Str) -> CommandResult {
  run_command("fix --from me@x.test --relay localhost:{relay_port} {arguments}")
}

// Mails Ann and Bob, and then reruns with these inputs. That has to be refused, in a dry run too.
fn check_refused(owners: Str, arguments: Str, reason: Str) {
  with_owners(owners_text, () => {
    expect push(both_files).exit_code == 0
    archived = read_file(archive_file)
    write_file("OWNERS", owners)
    expect push("{each("", "--dry-run")} {arguments}")
      == CommandResult { exit_code: 2, stderr: "review-mail: {reason}\n" }
    expect FakeRelay.mails().size == 2 and read_file(archive_file) == archived
    expect read_file(pending_file) is none
  })
}

test "a pattern that no file can match is refused" with scenarios {
  pattern = each("./db/", "/db/.", "/db//", "/", "../db/")
  check_refused(
    "* ann@x.test\n{pattern} bob@x.test\n",
    both_files,
    "OWNERS: line 2: no file can match {pattern} (a name can't be empty, . or ..)",
  )
}

test "an address that would be taken as a pattern is refused" with scenarios {
  (lines, place) = each(
    ("/db/\n  bob@x.test", `line 3: "bob@x.test"`),
    ("/db/\n  bob@x.test cy@x.test", `line 3: "bob@x.test"`),
    ("/db/\u{a0}bob@x.test", "line 2: \"/db/\u{a0}bob@x.test\""),
  )

  check_refused(
    "* ann@x.test\n{lines}\n",
    both_files,
    "OWNERS: {place} is read as a pattern, not a reviewer, so write its @ as \\@",
  )
}

test "an owners file with no patterns is refused, even with --allow-empty" with scenarios {
  check_refused(
    each("", "# Who reviews what\n\n"),
    each(both_files, "--allow-empty {both_files}", "--allow-empty"),
    "OWNERS: it has no patterns",
  )
}

test "an owners file whose patterns name nobody is valid" with scenarios {
  with_owners("*\n", () => {
    expect push("a.c") == CommandResult { stdout: "unowned: a.c\n" }
  })
}

test "an argument that isn't one file's name is refused" with scenarios {
  (argument, shown) = each(
    ("a.c\ndb/u.sql", `"a.c\x0adb/u.sql"`),
    ("M\tdb/u.sql", `"M\x09db/u.sql"`),
    (`"db/u.sql`, `"\x22db/u.sql"`),
    (`"a.c" "db/u.sql"`, `"\x22a.c\x22 \x22db/u.sql\x22"`),
    ("", `""`),
  )

  check_refused(
    owners_text,
    "a.c '{argument}'",
    "{shown} isn't the path of a file from the top of the project",
  )
}

test "an argument in git's quotes is the file that it names" with scenarios {
  with_owners(owners_text, () => {
    expect push(`-n a.c '"db/caf\303\251.sql"' db/café.sql`) == CommandResult {
      stdout: """
        would send request: ann@x.test (1 file)
          a.c
        would send request: bob@x.test (1 file)
          db/café.sql

        """,
    }
  })
}

test "a ? or a set matches one byte of a name that isn't UTF-8" with scenarios {
  with_owners("* ann@x.test\ncaf?.c bob@x.test\ncaf??.c cy@x.test\ncaf????.c dee@x.test\n", () => {
    expect push(`-n '"caf\351.c"' café.c '"caf\351\350.c"' cafe.c`) == CommandResult {
      stdout: """
        would send request: bob@x.test (2 files)
          "caf\\351.c"
          cafe.c
        would send request: cy@x.test (2 files)
          café.c
          "caf\\351\\350.c"

        """,
    }
  })
}

test "a folder whose name isn't UTF-8 keeps its reviewer" with scenarios {
  with_owners("* ann@x.test\n/d[!x]/ bob@x.test\nd[a-z].c cy@x.test\n", () => {
    expect push("da/a.c").stdout == "request: bob@x.test (1 file)\n"
    expect push(`-n '"d\351/a.c"' '"d\351.c"'`) == CommandResult {
      stdout: """
        would send request: bob@x.test (1 file)
          "d\\351/a.c"
        would send request: ann@x.test (1 file)
          "d\\351.c"

        """,
    }
  })
}

fn each_piece() -> Str {
  each("db/u", "./", "\"", `\`, `\303\251`, "\t", " ", "\u{feff}")
}

test "a short name has the same effect as an argument and in a list" with scenarios {
  name = List.filled_by(each(1..=3), _ => each_piece()).join("")
  with_owners(owners_text, () => {
    write_file("list", "a.c\n{name}\n")
    expect push("-n a.c '{name}'") == push("-n --files-from list")
  })
}

test "half of a login is refused, in a dry run too" with scenarios {
  with_owners(owners_text, () => {
    variable = each("REVIEW_MAIL_USER", "REVIEW_MAIL_PASSWORD")
    expect run_command("{variable}=me fix a.c --from me@x.test {each("", "-n")}") == CommandResult {
      exit_code: 2,
      stderr: "review-mail: a login needs REVIEW_MAIL_USER and REVIEW_MAIL_PASSWORD\n",
    }
  })
}

test "patterns that only look like slips are valid" with scenarios {
  owners = """
    # Ask lead@x.test before editing.
    *\\@2x.png bob@x.test # or cy@x.test
    .github/ ann@x.test
    ..data ann@x.test
    """

  with_owners(owners, () => {
    expect push("-n img/logo@2x.png .github/ci.yml k/..data icon@3x.png") == CommandResult {
      stdout: """
        unowned: icon@3x.png
        would send request: bob@x.test (1 file)
          img/logo@2x.png
        would send request: ann@x.test (2 files)
          .github/ci.yml
          k/..data

        """,
    }
  })
}

// A first request, as the tool wrote it before a dry run showed held messages.
fn old_request(to: Str, id: Str, file: Str) -> Text {
  """
    Date: Thu, 07 Jan 2027 12:58:08 +0000
    From: me@x.test
    To: {to}
    Subject: [review] fix
    Message-ID: <{id}@x.test>
    X-Review-Change: fix
    X-Review-Reviewer: {to}
    X-Review-Kind: request
    MIME-Version: 1.0
    Content-Type: text/plain; charset=us-ascii
    Content-Transfer-Encoding: 7bit

    Please review your files in fix:

      {file}

    """
}

test "a dry run shows a message that an older build left held, and counts it as sent"
    with scenarios {
  with_owners(owners_text + "*.lock\n", () => {
    sent = old_request("ann@x.test", "17da4fe6-9ef4-4dfd-a9a3-e5d1ef3bd91c", "a.c")
    held = old_request("bob@x.test", "4a689627-caba-4624-aac3-bd307aedbb4e", "db/u.sql")
    write_file(archive_file, "From me@x.test Thu Jan  7 12:58:08 2027\n{sent}\n")
    write_file(
      pending_file,
      `{"outgoing": {"sender": "me@x.test", "to": "bob@x.test", "date": "2027-01-07T12:58:08Z", `
        + `"text": "`
        + held.replace("\n", `\n`)
        + `"}, "offset": 398, "is_confirmed": false}`,
    )

    expect push("-n a.c deps.lock") == CommandResult {
      stdout: """
        unowned: deps.lock
        would resend: bob@x.test
        would send request: ann@x.test (1 file)
          a.c
        would send release: bob@x.test

        """,
    }
  })
}
