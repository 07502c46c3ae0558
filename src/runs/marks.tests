// How a follow-up marks each file against its reviewer's last request.
import tasks
import server/scenarios { CommandResult, read_file, remove_file, write_file }
import ./fake_relay { FakeRelay, Mailroom }
import ./samples { edited, marked_threads, renamed }
import ./setup {
  archive_file, check_dry_run, last_mail, mailbox, push, push_patch, refusal, with_tool,
}

with FakeRelay = Mailroom.new()

test "a follow-up marks each file against the last request, and a first has no marks"
    with scenarios {
  with_tool(() => {
    expect push_patch(edited("a.c") + edited("b.c", "three") + edited("c.c")).exit_code == 0
    expect last_mail("ann").listed_files() == ["a.c", "b.c", "c.c"]
    expect push_patch(edited("a.c") + edited("b.c")).exit_code == 0

    text = edited("a.c") + edited("b.c", "three") + edited("c.c") + edited("db/u.sql")
    expect push_patch(text, each("", "--max-patch 0")).exit_code == 0
    expect last_mail("ann").listed_files() == ["a.c (unchanged)", "b.c (changed)", "c.c (new)"]
    expect last_mail("bob").listed_files() == ["db/u.sql"]
  })
}

test "follow-ups are marked against the archive, even if they're too large" with scenarios {
  diff = """
    diff --git a/a.c b/a.c
    index 5626abf..f719efd 100644
    --- a/a.c
    +++ b/a.c
    @@ -1 +1 @@
    -one
    +two
    diff --git a/b.c b/b.c
    index 5626abf..2bdf67a 100644
    --- a/b.c
    +++ b/b.c
    @@ -1 +1 @@
    -one
    +three
    diff --git a/c.c b/c.c
    index 5626abf..f719efd 100644
    --- a/c.c
    +++ b/c.c
    @@ -1 +1 @@
    -one
    +two
    diff --git a/db/u.sql b/db/u.sql
    index 5626abf..f719efd 100644
    --- a/db/u.sql
    +++ b/db/u.sql
    @@ -1 +1 @@
    -one
    +two

    """

  (limit, size) = each(("", "287 bytes"), ("--max-patch 115", "diff too large"))
  stdout = """
    would send request: ann@x.test (3 files, {size})
      a.c (unchanged)
      b.c (changed)
      c.c (new)
    would send request: bob@x.test (1 file, 115 bytes)
      db/u.sql (new)
    would send request: dee@x.test (1 file, 115 bytes)
      db/u.sql
    would send release: cy@x.test

    """

  check_dry_run(
    "fix --patch fix.diff {limit}",
    CommandResult { stdout },
    owners: "* ann@x.test\n/db/ bob@x.test dee@x.test\n/doc/ cy@x.test\n",
    patch: diff,
    archive: marked_threads,
  )
}

test "a reviewer whose files are all unchanged is still mailed" with scenarios {
  with_tool(() => {
    for _ in 0..2 {
      expect push_patch(edited("a.c")).stdout == "request: ann@x.test (1 file, 95 bytes)\n"
    }

    expect last_mail("ann").body()
      == "There's a new push to fix. Your files to review are now:\n\n  a.c (unchanged)\n"
    expect last_mail("ann").attachment() == concat([edited("a.c")])
  })
}

test "every file is new after a request with no attachment" with scenarios {
  with_tool(() => {
    expect push_patch(edited("a.c")).exit_code == 0
    expect push("fix {each("a.c", "--patch fix.diff --max-patch 0")}").exit_code == 0
    expect push_patch(edited("a.c")).exit_code == 0
      and last_mail("ann").listed_files() == ["a.c (new)"]
    expect push("fix a.c").exit_code == 0 and last_mail("ann").listed_files() == ["a.c"]
  })
}

test "all of a file's sections are compared, and a rename's counts for both names" with scenarios {
  with_tool(() => {
    (first, second) = (edited("a.c"), edited("a.c", "three"))
    expect push_patch(first + renamed("x", "y") + second + edited("b.c")).exit_code == 0
    again = each(first, second, second + first, first + second.replace("three", "three\r"))
    expect push_patch(edited("b.c") + renamed("x", "y") + edited("x") + again).exit_code == 0
    expect last_mail("ann").listed_files()
      == ["b.c (unchanged)", "x (changed)", "y (unchanged)", "a.c (changed)"]
  })
}

test "a held request counts as the last, and a refused one doesn't" with scenarios {
  with_tool(() => {
    expect push_patch(edited("a.c")).exit_code == 0
    is_held = each(true, false)
    FakeRelay.set_answer("ann@x.test", if is_held { :hang_up } else { :refuse_message })
    expect push_patch(edited("a.c", "three")).exit_code == 1
    FakeRelay.set_answer("ann@x.test", :accept)
    if is_held and each(false, true) { remove_file(archive_file) }

    line = if is_held { "a.c (unchanged)" } else { "a.c (changed)" }
    expect push("-n fix --patch fix.diff").stdout.ends_with("  {line}\n")
    expect push("fix --patch fix.diff").exit_code == 0 and last_mail("ann").listed_files() == [line]
  })
}

test "a damaged attachment only stops a run that has to compare with it" with scenarios {
  with_tool(() => {
    expect push_patch(edited("a.c")).exit_code == 0
    whole = read_file(archive_file) else panic("it has been archived")
    (before_end, _) = whole.cut_text(whole.lines()[whole.lines().size - 2])
    damaged =
      each(whole.replace("ZGlmZ", "Z!lmZ"), whole.replace("ZGlmZ", "AAAAA"), Text(before_end))
    write_file(archive_file, damaged)

    expect push("fix --patch fix.diff {each("", "-n")}")
      == refusal("in the archive, the last request to ann@x.test has a damaged attachment")

    expect FakeRelay.mails().size == 1 and read_file(archive_file) == damaged
    expect push_patch(edited("db/u.sql"), "-n").stdout.ends_with("release: ann@x.test\n")
    expect push("fix a.c").exit_code == 0 and push_patch(edited("a.c")).exit_code == 0
  })
}

// Checks each of Ann's follow-ups against the request before it in her mailbox.
fn check_marks_in_mailbox() {
  mails = mailbox("ann")
  for at in 1..mails.size {
    mark = if mails[at].attachment() == mails[at - 1].attachment() {
      "unchanged"
    } else {
      "changed"
    }

    expect mails[at].body().ends_with("  a.c ({mark})\n")
  }
}

test "of two runs at once, the second is marked against the first" with scenarios {
  with_tool(() => {
    expect push_patch(edited("a.c")).exit_code == 0
    text = edited("a.c", "three")
    results = simulate(only: [], () => tasks.map_index(2, _ => push("fix --patch -", input: text)))
    expect results.all(result => result.exit_code == 0) and FakeRelay.mails().size == 3
    check_marks_in_mailbox()
  })
}

test "whatever fails, a mark is true of the request before it" with scenarios {
  with_tool(() => {
    expect push_patch(edited("a.c")).exit_code == 0
    _ = simulate(() => push("fix --patch -", input: edited("a.c", "three")))
    expect push("fix --patch -", input: edited("a.c")).exit_code == 0
    check_marks_in_mailbox()
  })
}
