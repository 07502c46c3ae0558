// These tests run the real main with --patch.
import tasks
import server/scenarios { CommandResult, read_file, remove_file, write_file }
import ./fake_relay { FakeRelay, Mail, Mailroom }
import ./samples { edited, renamed }
import ./setup {
  archive_file, archived, check_refused, inbox, mailbox, mailed, push, push_patch, refusal,
  with_tool,
}

with FakeRelay = Mailroom.new()

fn last_mail(name: Str) -> Mail { inbox(name).last() else panic("no mail for {name}") }

test "a patch's files are routed as a list of them is, from a file or a pipe" with scenarios {
  with_tool(() => {
    text = edited("z.c") + renamed("db/u.sql", "u.sql") + edited("a.lock") + edited("z.c")
    write_file("fix.diff", text)
    sized = push("-n fix --patch {each("fix.diff", "-")}", input: text)
    unsized = sized.stdout.replace(", 279 bytes", "").replace(", 89 bytes", "")
    expect CommandResult { ..sized, stdout: unsized } == push("-n fix z.c db/u.sql u.sql a.lock")
  })
}

test "a patch is refused with any other way of giving files" with scenarios {
  check_refused(
    "fix --patch fix.diff {each("db/u.sql", "--files-from OWNERS", "--patch fix.diff", "--patch -")}",
    "--patch can't go with a file, --files-from or another --patch",
    patch: edited("a.c"),
  )
}

test "a bad patch is refused by its name and a line's number" with scenarios {
  (source, name) = each(("fix.diff", "fix.diff"), ("-", "standard input"))
  (text, reason) = each(
    (
      "commit 5d41402\nAuthor: Me <me@x.test>\n\n    Add b\n\n" + edited("a.c"),
      "line 1: there's text before the first diff --git line",
    ),
    (
      edited("a.c").replace("+1 @@\n-one\n+two", "+1,2 @@\n int a;"),
      "line 5: this hunk has more or fewer lines than its header says",
    ),
    (
      edited("a.c") + edited("../b.c"),
      "line 8: the name isn't the path of a file from the top of the project",
    ),
  )

  check_refused("fix --patch {source}", "{name}: {reason}", patch: text)
}

test "a missing patch is refused" with scenarios {
  check_refused("fix --patch none --allow-empty", "none: no such file or folder")
}

test "an empty patch only releases everyone with --allow-empty" with scenarios {
  check_refused("fix --patch -", "no files were given (to release everyone, pass --allow-empty)")
}

test "an empty patch is a change with no files" with scenarios {
  with_tool(() => {
    expect push_patch(edited("a.c")).exit_code == 0
    expect push_patch("", "--allow-empty") == CommandResult { stdout: "release: ann@x.test\n" }
    expect last_mail("ann").attachment() is none
  })
}

test "each request has its files' sections, byte for byte, and is archived with them"
    with scenarios {
  with_tool(() => {
    latin = concat([edited("a.c", "caf").trim_suffix("\n"), [0xe9, 0], "\r\n"])
    (shared, inside) = (renamed("db/u.sql", "u.sql"), renamed("db/v.sql", "db/w.sql"))
    expect push_patch(concat([latin, shared, edited("a.lock"), inside, edited("a.c")]))
      == CommandResult {
        stdout: """
          unowned: a.lock
          request: ann@x.test (2 files, 282 bytes)
          request: bob@x.test (3 files, 184 bytes)

          """,
      }

    expect last_mail("ann").body() == "Please review your files in fix:\n\n  a.c\n  u.sql\n"
    expect last_mail("ann").attachment() == concat([latin, shared, edited("a.c")])
    expect last_mail("bob").attachment() == concat([shared, inside])
    expect archived() == mailed()
  })
}

test "a share that's over the limit is left out, and its request says so" with scenarios {
  with_tool(() => {
    expect push_patch(edited("a.c") + edited("db/u.sql", "two!"), "--max-patch 115").stdout
      == "request: ann@x.test (1 file, 95 bytes)\nrequest: bob@x.test (1 file, diff too large)\n"
    expect last_mail("ann").attachment() is not none and last_mail("bob").attachment() is none
    expect last_mail("bob").body()
      == "The diff was too large to attach.\n\nPlease review your files in fix:\n\n  db/u.sql\n"
  })
}

test "the limit is 1000000 bytes, unless it's set" with scenarios {
  with_tool(() => {
    (size, options, shown) = each(
      (1_000_000, "", "1000000 bytes"),
      (1_000_001, "", "diff too large"),
      (1_000_001, "--max-patch 0 --max-patch {Int.max_value()}", "1000001 bytes"),
      (100, "--max-patch 0", "diff too large"),
    )

    text = edited("a.c", "x".repeat(size - edited("a.c", "").size))
    expect push_patch(text, "-n {options}").stdout
      == "would send request: ann@x.test (1 file, {shown})\n  a.c\n"
  })
}

test "the limit is a whole number, and does nothing without a patch" with scenarios {
  with_tool(() => {
    expect push("-n fix a.c --max-patch 0") == push("-n fix a.c")
    result = push_patch(edited("a.c"), "--max-patch={each("-1", "1.5", "1M", "")}")
    expect result.exit_code == 2 and result.stderr.contains("--max-patch")
    expect FakeRelay.mails().is_empty()
  })
}

fn listed(name: Str) -> List<Text> { last_mail(name).listed_files() }

test "a follow-up marks each file against the last request, and a first has no marks"
    with scenarios {
  with_tool(() => {
    expect push_patch(edited("a.c") + edited("b.c", "three") + edited("c.c")).exit_code == 0
    expect listed("ann") == ["a.c", "b.c", "c.c"]
    expect push_patch(edited("a.c") + edited("b.c")).exit_code == 0

    text = edited("a.c") + edited("b.c", "three") + edited("c.c") + edited("db/u.sql")
    expect push_patch(text, each("", "--max-patch 0")).exit_code == 0
    expect listed("ann") == ["a.c (unchanged)", "b.c (changed)", "c.c (new)"]
    expect listed("bob") == ["db/u.sql"]
  })
}

test "a reviewer whose files are all unchanged is still mailed" with scenarios {
  with_tool(() => {
    for _ in 0..2 {
      expect push_patch(edited("a.c")).stdout == "request: ann@x.test (1 file, 95 bytes)\n"
    }

    expect last_mail("ann").body()
      == "There's a new push to fix. Your files to review are now:\n\n  a.c (unchanged)\n"
    expect last_mail("ann").attachment() == concat([edited("a.c")])
  })
}

test "every file is new after a request with no attachment" with scenarios {
  with_tool(() => {
    expect push_patch(edited("a.c")).exit_code == 0
    expect push("fix {each("a.c", "--patch fix.diff --max-patch 0")}").exit_code == 0
    expect push_patch(edited("a.c")).exit_code == 0 and listed("ann") == ["a.c (new)"]
    expect push("fix a.c").exit_code == 0 and listed("ann") == ["a.c"]
  })
}

test "all of a file's sections are compared, and a rename's counts for both names" with scenarios {
  with_tool(() => {
    (first, second) = (edited("a.c"), edited("a.c", "three"))
    expect push_patch(first + renamed("x", "y") + second + edited("b.c")).exit_code == 0
    again = each(first, second, second + first, first + second.replace("three", "three\r"))
    expect push_patch(edited("b.c") + renamed("x", "y") + edited("x") + again).exit_code == 0
    expect listed("ann") == ["b.c (unchanged)", "x (changed)", "y (unchanged)", "a.c (changed)"]
  })
}

test "a held request counts as the last, and a refused one doesn't" with scenarios {
  with_tool(() => {
    expect push_patch(edited("a.c")).exit_code == 0
    is_held = each(true, false)
    FakeRelay.set_answer("ann@x.test", if is_held { :hang_up } else { :refuse_message })
    expect push_patch(edited("a.c", "three")).exit_code == 1
    FakeRelay.set_answer("ann@x.test", :accept)
    if is_held and each(false, true) { remove_file(archive_file) }

    line = if is_held { "a.c (unchanged)" } else { "a.c (changed)" }
    expect push("-n fix --patch fix.diff").stdout.ends_with("  {line}\n")
    expect push("fix --patch fix.diff").exit_code == 0 and listed("ann") == [line]
  })
}

test "a damaged attachment only stops a run that has to compare with it" with scenarios {
  with_tool(() => {
    expect push_patch(edited("a.c")).exit_code == 0
    whole = read_file(archive_file) else panic("it has been archived")
    (before_end, _) = whole.cut_text(whole.lines()[whole.lines().size - 2])
    damaged =
      each(whole.replace("ZGlmZ", "Z!lmZ"), whole.replace("ZGlmZ", "AAAAA"), Text(before_end))
    write_file(archive_file, damaged)

    expect push("fix --patch fix.diff {each("", "-n")}")
      == refusal("in the archive, the last request to ann@x.test has a damaged attachment")

    expect FakeRelay.mails().size == 1 and read_file(archive_file) == damaged
    expect push_patch(edited("db/u.sql"), "-n").stdout.ends_with("release: ann@x.test\n")
    expect push("fix a.c").exit_code == 0 and push_patch(edited("a.c")).exit_code == 0
  })
}

// Checks each of Ann's follow-ups against the request before it in her mailbox.
fn check_marks_in_mailbox() {
  mails = mailbox("ann")
  for at in 1..mails.size {
    mark = if mails[at].attachment() == mails[at - 1].attachment() {
      "unchanged"
    } else {
      "changed"
    }

    expect mails[at].body().ends_with("  a.c ({mark})\n")
  }
}

test "of two runs at once, the second is marked against the first" with scenarios {
  with_tool(() => {
    expect push_patch(edited("a.c")).exit_code == 0
    text = edited("a.c", "three")
    results = simulate(only: [], () => tasks.map_index(2, _ => push("fix --patch -", input: text)))
    expect results.all(result => result.exit_code == 0) and FakeRelay.mails().size == 3
    check_marks_in_mailbox()
  })
}

test "whatever fails, a mark is true of the request before it" with scenarios {
  with_tool(() => {
    expect push_patch(edited("a.c")).exit_code == 0
    _ = simulate(() => push("fix --patch -", input: edited("a.c", "three")))
    expect push("fix --patch -", input: edited("a.c")).exit_code == 0
    check_marks_in_mailbox()
  })
}
