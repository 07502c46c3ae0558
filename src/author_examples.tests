// The owner's examples of leaving the author out.
import codec
import server/scenarios { CommandResult, run_command }
import ./main

const owners_text = "* me@x.test ann@x.test\n/db/ bob@x.test\n*.lock\n"

// Every example is a dry run. `patch` goes in fix.diff.
fn check_preview(
  arguments: Str,
  expected: CommandResult,
  owners: Str = owners_text,
  patch: Str = "",
  archive: Str = "",
) {
  var files: List<(Str, [u8])> = [("OWNERS", owners), ("fix.diff", patch)]
  if not archive.is_empty() { files.push((".review-mail/sent.mbox", archive)) }
  scenarios.run(main.main, autostart: false, files: files, () => {
    expect run_command("fix {arguments} --dry-run") == expected
  })
}

fn edited(name: Str, line: Str = "two", hash: Str = "f719efd") -> Text {
  "diff --git a/{name} b/{name}\nindex 5626abf..{hash} 100644\n--- a/{name}\n+++ b/{name}\n"
    + "@@ -1 +1 @@\n-one\n+{line}\n"
}

// The archive's entry for a first request from lead@x.test. A damaged one lacks its last line.
fn entry(number: Int, name: Str, paths: [Str], is_damaged: Bool = false) -> Text {
  whole = paths.map(path => edited(path)).join("")
  encoded = codec.base64(if is_damaged { whole.trim_suffix("+two\n") } else { whole[..] })
  lines = encoded.bytes.chunks(76).map(line => line.utf8_lossy()).join("\n")
  listed = paths.map(path => "  {path}\n").join("")
  """
    From lead@x.test Thu Jan  7 12:58:0{number} 2027
    Date: Thu, 07 Jan 2027 12:58:0{number} +0000
    From: lead@x.test
    To: {name}@x.test
    Subject: [review] fix
    Message-ID: <m{number}@x.test>
    X-Review-Change: fix
    X-Review-Reviewer: {name}@x.test
    X-Review-Kind: request
    MIME-Version: 1.0
    Content-Type: multipart/mixed; boundary="=_b{number}"

    --=_b{number}
    Content-Type: text/plain; charset=us-ascii
    Content-Transfer-Encoding: 7bit

    Please review your files in fix:

    {listed}
    --=_b{number}
    Content-Type: text/x-patch
    Content-Transfer-Encoding: base64
    Content-Disposition: attachment; filename="review.patch"

    {lines}
    --=_b{number}--


    """
}

fn three_threads() -> Text {
  entry(1, "me", ["a.c", "b.c"]) + entry(2, "ann", ["a.c", "b.c"]) + entry(3, "bob", ["db/u.sql"])
}

test "the author has no line or list in a dry run" with scenarios {
  stdout = """
    unowned: deps.lock
    would send request: ann@x.test (2 files)
      a.c
      b.c
    would send request: bob@x.test (1 file)
      db/u.sql

    """

  check_preview("a.c db/u.sql deps.lock b.c --from me@x.test", CommandResult { stdout })
}

test "the author is matched in lower case, and the others keep their order" with scenarios {
  owners = "* ann@x.test ME@x.test\n/db/ cy@x.test me@x.test me+ci@x.test me@y.test\n"
  stdout = """
    would send request: cy@x.test (1 file)
      db/u.sql
    would send request: me+ci@x.test (1 file)
      db/u.sql
    would send request: me@y.test (1 file)
      db/u.sql
    would send request: ann@x.test (1 file)
      a.c

    """

  check_preview("db/u.sql a.c --from Me@X.test", CommandResult { stdout }, owners)
}

test "the others keep their shares of a patch" with scenarios {
  stdout = """
    would send request: ann@x.test (2 files, 190 bytes)
      a.c
      b.c
    would send request: bob@x.test (1 file, 115 bytes)
      db/u.sql

    """

  check_preview(
    "--patch fix.diff --from me@x.test",
    CommandResult { stdout },
    owners: "* me@x.test ann@x.test\n/db/ bob@x.test me@x.test\n",
    patch: edited("a.c") + edited("b.c") + edited("db/u.sql"),
  )
}

test "of two owners with threads, just the one who isn't the author gets a follow-up"
    with scenarios {
  (author, other) = each(("me", "ann"), ("ann", "me"))
  stdout = """
    would send request: {other}@x.test (3 files, 287 bytes)
      a.c (unchanged)
      b.c (changed)
      c.c (new)
    would send release: bob@x.test

    """

  check_preview(
    "--patch fix.diff --from {author}@x.test",
    CommandResult { stdout },
    patch: edited("a.c") + edited("b.c", "three", "2bdf67a") + edited("c.c"),
    archive: three_threads(),
  )
}

test "an author with a thread and no files is released" with scenarios {
  stdout = """
    would send request: bob@x.test (1 file)
      db/u.sql
    would send release: me@x.test
    would send release: ann@x.test

    """

  check_preview("db/u.sql --from me@x.test", CommandResult { stdout }, archive: three_threads())
}

test "another reviewer's damaged attachment refuses the run" with scenarios {
  reason = "in the archive, the last request to ann@x.test has a damaged attachment"
  check_preview(
    "--patch fix.diff --from me@x.test",
    CommandResult { exit_code: 2, stderr: "review-mail: {reason}\n" },
    patch: edited("a.c") + edited("b.c"),
    archive: entry(1, "ann", ["a.c", "b.c"], is_damaged: true),
  )
}

test "the author's damaged attachment isn't compared with" with scenarios {
  stdout = "would send request: ann@x.test (2 files, 190 bytes)\n  a.c (unchanged)\n  b.c (new)\n"
  check_preview(
    "--patch fix.diff --from me@x.test",
    CommandResult { stdout },
    patch: edited("a.c") + edited("b.c"),
    archive: entry(1, "me", ["a.c", "b.c"], is_damaged: true) + entry(2, "ann", ["a.c"]),
  )
}
