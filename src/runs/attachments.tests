// Each reviewer's share of a patch, and the limit on its size.
import server/scenarios { CommandResult }
import ./fake_relay { FakeRelay, Mailroom }
import ./samples { edited, renamed }
import ./setup { archived, last_mail, mailed, push, push_patch, with_tool }

with FakeRelay = Mailroom.new()

test "each request has its files' sections, byte for byte, and is archived with them"
    with scenarios {
  with_tool(() => {
    latin = concat([edited("a.c", "caf").trim_suffix("\n"), [0xe9, 0], "\r\n"])
    (shared, inside) = (renamed("db/u.sql", "u.sql"), renamed("db/v.sql", "db/w.sql"))
    expect push_patch(concat([latin, shared, edited("a.lock"), inside, edited("a.c")]))
      == CommandResult {
        stdout: """
          unowned: a.lock
          request: ann@x.test (2 files, 282 bytes)
          request: bob@x.test (3 files, 184 bytes)

          """,
      }

    expect last_mail("ann").body() == "Please review your files in fix:\n\n  a.c\n  u.sql\n"
    expect last_mail("ann").attachment() == concat([latin, shared, edited("a.c")])
    expect last_mail("bob").attachment() == concat([shared, inside])
    expect archived() == mailed()
  })
}

test "a share that's over the limit is left out, and its request says so" with scenarios {
  with_tool(() => {
    expect push_patch(edited("a.c") + edited("db/u.sql", "two!"), "--max-patch 115").stdout
      == "request: ann@x.test (1 file, 95 bytes)\nrequest: bob@x.test (1 file, diff too large)\n"
    expect last_mail("ann").attachment() is not none and last_mail("bob").attachment() is none
    expect last_mail("bob").body()
      == "The diff was too large to attach.\n\nPlease review your files in fix:\n\n  db/u.sql\n"
  })
}

test "the limit is 1000000 bytes, unless it's set" with scenarios {
  with_tool(() => {
    (size, options, shown) = each(
      (1_000_000, "", "1000000 bytes"),
      (1_000_001, "", "diff too large"),
      (1_000_001, "--max-patch 0 --max-patch {Int.max_value()}", "1000001 bytes"),
      (100, "--max-patch 0", "diff too large"),
    )

    text = edited("a.c", "x".repeat(size - edited("a.c", "").size))
    expect push_patch(text, "-n {options}").stdout
      == "would send request: ann@x.test (1 file, {shown})\n  a.c\n"
  })
}

test "the limit is a whole number, and does nothing without a patch" with scenarios {
  with_tool(() => {
    expect push("-n fix a.c --max-patch 0") == push("-n fix a.c")
    result = push_patch(edited("a.c"), "--max-patch={each("-1", "1.5", "1M", "")}")
    expect result.exit_code == 2 and result.stderr.contains("--max-patch")
    expect FakeRelay.mails().is_empty()
  })
}
