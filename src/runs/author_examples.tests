// The owner's examples of leaving the author out.
import server/scenarios { CommandResult }
import ./fake_relay { FakeRelay, Mailroom }
import ./samples { edited, patch_request }
import ./setup { check_dry_run, refusal }

with FakeRelay = Mailroom.new()

const shared_with_ann = "* me@x.test ann@x.test\n/db/ bob@x.test\n*.lock\n"

fn three_threads() -> Text {
  patch_request(1, "me", ["a.c", "b.c"])
    + patch_request(2, "ann", ["a.c", "b.c"])
    + patch_request(3, "bob", ["db/u.sql"])
}

test "the author has no line or list in a dry run" with scenarios {
  stdout = """
    unowned: deps.lock
    would send request: ann@x.test (2 files)
      a.c
      b.c
    would send request: bob@x.test (1 file)
      db/u.sql

    """

  check_dry_run("fix a.c db/u.sql deps.lock b.c", CommandResult { stdout }, shared_with_ann)
}

test "the author is matched in lower case, and the others keep their order" with scenarios {
  owners = "* ann@x.test ME@x.test\n/db/ cy@x.test me@x.test me+ci@x.test me@y.test\n"
  stdout = """
    would send request: cy@x.test (1 file)
      db/u.sql
    would send request: me+ci@x.test (1 file)
      db/u.sql
    would send request: me@y.test (1 file)
      db/u.sql
    would send request: ann@x.test (1 file)
      a.c

    """

  check_dry_run("fix db/u.sql a.c --from Me@X.test", CommandResult { stdout }, owners)
}

test "the others keep their shares of a patch" with scenarios {
  stdout = """
    would send request: ann@x.test (2 files, 190 bytes)
      a.c
      b.c
    would send request: bob@x.test (1 file, 115 bytes)
      db/u.sql

    """

  check_dry_run(
    "fix --patch fix.diff",
    CommandResult { stdout },
    owners: "* me@x.test ann@x.test\n/db/ bob@x.test me@x.test\n",
    patch: edited("a.c") + edited("b.c") + edited("db/u.sql"),
  )
}

test "of two owners with threads, just the one who isn't the author gets a follow-up"
    with scenarios {
  (author, other) = each(("me", "ann"), ("ann", "me"))
  stdout = """
    would send request: {other}@x.test (3 files, 287 bytes)
      a.c (unchanged)
      b.c (changed)
      c.c (new)
    would send release: bob@x.test

    """

  check_dry_run(
    "fix --patch fix.diff --from {author}@x.test",
    CommandResult { stdout },
    owners: shared_with_ann,
    patch: edited("a.c") + edited("b.c", "three", "2bdf67a") + edited("c.c"),
    archive: three_threads(),
  )
}

test "an author with a thread and no files is released" with scenarios {
  stdout = """
    would send request: bob@x.test (1 file)
      db/u.sql
    would send release: me@x.test
    would send release: ann@x.test

    """

  check_dry_run("fix db/u.sql", CommandResult { stdout }, shared_with_ann, archive: three_threads())
}

test "another reviewer's damaged attachment refuses the run" with scenarios {
  reason = "in the archive, the last request to ann@x.test has a damaged attachment"
  check_dry_run(
    "fix --patch fix.diff",
    refusal(reason),
    owners: shared_with_ann,
    patch: edited("a.c") + edited("b.c"),
    archive: patch_request(1, "ann", ["a.c", "b.c"], is_damaged: true),
  )
}

test "the author's damaged attachment isn't compared with" with scenarios {
  stdout = "would send request: ann@x.test (2 files, 190 bytes)\n  a.c (unchanged)\n  b.c (new)\n"
  check_dry_run(
    "fix --patch fix.diff",
    CommandResult { stdout },
    owners: shared_with_ann,
    patch: edited("a.c") + edited("b.c"),
    archive: patch_request(1, "me", ["a.c", "b.c"], is_damaged: true)
      + patch_request(2, "ann", ["a.c"]),
  )
}
