// Leaving out an author who's in the owners file.
import tasks
import server/scenarios { CommandResult, write_file }
import ./fake_relay { FakeRelay, Mailroom }
import ./samples { ann_request, edited, patch_request, release, request }
import ./setup { archived, check_dry_run, inbox, mailed, push, push_patch, refusal, with_tool }

with FakeRelay = Mailroom.new()

const owners_text = """
  *      me@x.test ann@x.test
  /db/   bob@x.test
  /mine/ me@x.test
  /ours/ bob@x.test me@x.test
  """

test "the author's request isn't sent, reported or archived" with scenarios {
  with_tool(owners_text, () => {
    author = each("me@x.test", "Me@X.test")
    expect push("fix a.c", from: author)
      == CommandResult { stdout: "request: ann@x.test (1 file)\n" }
    expect push_patch(edited("a.c"), from: author)
      == CommandResult { stdout: "request: ann@x.test (1 file, 95 bytes)\n" }
    expect FakeRelay.mails().map(mail => mail.to) == ["ann@x.test", "ann@x.test"]
    expect archived() == mailed()
  })
}

// The last of these isn't a valid address in lower case.
test "an address that's only like a reviewer's leaves nobody out" with scenarios {
  with_tool(owners_text, () => {
    expect push("fix a.c", from: each("me+ci@x.test", "me@y.test", "me@[IPv6:::1]"))
      == CommandResult { stdout: "request: me@x.test (1 file)\nrequest: ann@x.test (1 file)\n" }
  })
}

test "a file that only the author could review is reported as unowned" with scenarios {
  with_tool(owners_text, () => {
    expect push("fix mine/a {each("", "--dry-run")}")
      == CommandResult { stdout: "unowned: mine/a (the author's own)\n" }
    expect FakeRelay.mails().is_empty() and archived().is_empty()
  })
}

test "an unowned file's report only calls the author released if they were" with scenarios {
  with_tool(owners_text, () => {
    expect push("fix ours/a", from: "lead@x.test").exit_code == 0
    expect push("fix mine/a").stdout == "unowned: mine/a (the author's own)\nrelease: bob@x.test\n"
    expect push("fix ours/a").stdout
      == "unowned: ours/a (the author's own; already released: bob@x.test)\n"
    expect push("fix --allow-empty").stdout == "release: me@x.test\n"
    expect push("fix ours/a").stdout
      == "unowned: ours/a (already released: bob@x.test, me@x.test)\n"
  })
}

test "an author who was never asked isn't released, and a colleague can still ask them"
    with scenarios {
  with_tool(owners_text, () => {
    expect push("fix ours/a").exit_code == 0
    expect push("fix db/a").stdout == "request: bob@x.test (1 file)\n"
    expect push("fix ours/a", from: "bob@x.test").stdout == "request: me@x.test (1 file)\n"
    expect inbox("me").map(mail => mail.body())
      == ["Please review your files in fix:\n\n  ours/a\n"]
  })
}

test "a colleague's run continues the author's thread, and marks against their last request"
    with scenarios {
  with_tool(owners_text, () => {
    expect push_patch(edited("a.c"), from: "lead@x.test").exit_code == 0
    expect push_patch(edited("a.c", "three")).exit_code == 0
    expect push_patch(edited("a.c", "three"), from: "lead@x.test").exit_code == 0

    [first, second] = inbox("me") else panic("only the lead's runs ask me")
    expect second.field("In-Reply-To") == first.field("Message-ID")
    expect second.body().ends_with("  a.c (changed)\n")
    expect inbox("ann")[2].body().ends_with("  a.c (unchanged)\n")
  })
}

test "a held request is sent again, even to the author" with scenarios {
  with_tool(owners_text, () => {
    FakeRelay.set_answer("me@x.test", :lose_message)
    expect push("fix a.c", from: "lead@x.test").exit_code == 1
    FakeRelay.set_answer("me@x.test", :accept)

    expect push("-n fix a.c").stdout
      == "would resend: me@x.test\nwould send request: ann@x.test (1 file)\n  a.c\n"
    expect push("fix a.c")
      == CommandResult { stdout: "resent: me@x.test\nrequest: ann@x.test (1 file)\n" }
    expect inbox("me").map(mail => mail.sender) == ["lead@x.test"]
    expect archived() == mailed()
  })
}

test "two owners who push at once each ask just the other" with scenarios {
  with_tool(owners_text, () => {
    authors = ["me@x.test", "ann@x.test"]
    results = simulate(only: [], () => tasks.map_index(2, at => push("fix a.c", from: authors[at])))
    expect results.all(result => result.exit_code == 0)
    expect inbox("me").map(mail => mail.sender) == ["ann@x.test"]
    expect inbox("ann").map(mail => mail.sender) == ["me@x.test"]
  })
}

const shared_with_ann = "* me@x.test ann@x.test\n/db/ bob@x.test\n*.lock\n"

fn three_threads() -> Text {
  patch_request(1, "me", ["a.c", "b.c"])
    + patch_request(2, "ann", ["a.c", "b.c"])
    + patch_request(3, "bob", ["db/u.sql"])
}

test "the author has no line or list in a dry run" with scenarios {
  stdout = """
    unowned: deps.lock
    would send request: ann@x.test (2 files)
      a.c
      b.c
    would send request: bob@x.test (1 file)
      db/u.sql

    """

  check_dry_run("fix a.c db/u.sql deps.lock b.c", CommandResult { stdout }, shared_with_ann)
}

test "the author is matched in lower case, and the others keep their order" with scenarios {
  owners = "* ann@x.test ME@x.test\n/db/ cy@x.test me@x.test me+ci@x.test me@y.test\n"
  stdout = """
    would send request: cy@x.test (1 file)
      db/u.sql
    would send request: me+ci@x.test (1 file)
      db/u.sql
    would send request: me@y.test (1 file)
      db/u.sql
    would send request: ann@x.test (1 file)
      a.c

    """

  check_dry_run("fix db/u.sql a.c --from Me@X.test", CommandResult { stdout }, owners)
}

test "the others keep their shares of a patch" with scenarios {
  stdout = """
    would send request: ann@x.test (2 files, 190 bytes)
      a.c
      b.c
    would send request: bob@x.test (1 file, 115 bytes)
      db/u.sql

    """

  check_dry_run(
    "fix --patch fix.diff",
    CommandResult { stdout },
    owners: "* me@x.test ann@x.test\n/db/ bob@x.test me@x.test\n",
    patch: edited("a.c") + edited("b.c") + edited("db/u.sql"),
  )
}

test "of two owners with threads, just the one who isn't the author gets a follow-up"
    with scenarios {
  (author, other) = each(("me", "ann"), ("ann", "me"))
  stdout = """
    would send request: {other}@x.test (3 files, 287 bytes)
      a.c (unchanged)
      b.c (changed)
      c.c (new)
    would send release: bob@x.test

    """

  check_dry_run(
    "fix --patch fix.diff --from {author}@x.test",
    CommandResult { stdout },
    owners: shared_with_ann,
    patch: edited("a.c") + edited("b.c", "three", "2bdf67a") + edited("c.c"),
    archive: three_threads(),
  )
}

test "an author with a thread and no files is released" with scenarios {
  stdout = """
    would send request: bob@x.test (1 file)
      db/u.sql
    would send release: me@x.test
    would send release: ann@x.test

    """

  check_dry_run("fix db/u.sql", CommandResult { stdout }, shared_with_ann, archive: three_threads())
}

test "another reviewer's damaged attachment refuses the run" with scenarios {
  reason = "in the archive, the last request to ann@x.test has a damaged attachment"
  check_dry_run(
    "fix --patch fix.diff",
    refusal(reason),
    owners: shared_with_ann,
    patch: edited("a.c") + edited("b.c"),
    archive: patch_request(1, "ann", ["a.c", "b.c"], is_damaged: true),
  )
}

test "the author's damaged attachment isn't compared with" with scenarios {
  stdout = "would send request: ann@x.test (2 files, 190 bytes)\n  a.c (unchanged)\n  b.c (new)\n"
  check_dry_run(
    "fix --patch fix.diff",
    CommandResult { stdout },
    owners: shared_with_ann,
    patch: edited("a.c") + edited("b.c"),
    archive: patch_request(1, "me", ["a.c", "b.c"], is_damaged: true)
      + patch_request(2, "ann", ["a.c"]),
  )
}

test "an archive in a chosen folder says who's been released, beside the author" with scenarios {
  with_tool(() => {
    write_file("team/OWNERS", "* ann@x.test\n/db/ bob@x.test\n/ours/ bob@x.test me@x.test\n")
    write_file("mail/sent.mbox", ann_request + request(2, "bob", "db/u.sql") + release(3, "bob"))
    expect push("-n fix a.c db/u.sql ours/a --owners team/OWNERS --archive mail") == CommandResult {
      stdout: """
        unowned: db/u.sql (already released: bob@x.test)
        unowned: ours/a (the author's own; already released: bob@x.test)
        would send request: ann@x.test (1 file)
          a.c

        """,
    }
  })
}
