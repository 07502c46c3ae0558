// These tests make the typing slips that could release a reviewer for good.
import server/scenarios { CommandResult, run_command, write_file }
import ./fake_relay { FakeRelay, Mailroom }
import ./samples { ann_request, held_request }
import ./setup { archive_file, check_refused, pending_file, push, refusal, with_tool }

with FakeRelay = Mailroom.new()

test "a pattern that no file can match is refused" with scenarios {
  pattern = each("./db/", "/db/.", "/db//", "/", "../db/")
  check_refused(
    "fix a.c db/u.sql",
    "OWNERS: line 2: no file can match {pattern} (a name can't be empty, . or ..)",
    owners: "* ann@x.test\n{pattern} bob@x.test\n",
  )
}

test "an address that would be taken as a pattern is refused" with scenarios {
  (lines, place) = each(
    ("/db/\n  bob@x.test", `line 3: "bob@x.test"`),
    ("/db/\n  bob@x.test cy@x.test", `line 3: "bob@x.test"`),
    ("/db/\u{a0}bob@x.test", "line 2: \"/db/\u{a0}bob@x.test\""),
  )

  check_refused(
    "fix a.c db/u.sql",
    "OWNERS: {place} is read as a pattern, not a reviewer, so write its @ as \\@",
    owners: "* ann@x.test\n{lines}\n",
  )
}

test "an owners file with no patterns is refused, even with --allow-empty" with scenarios {
  check_refused(
    "fix {each("a.c db/u.sql", "--allow-empty a.c db/u.sql", "--allow-empty")}",
    "OWNERS: it has no patterns",
    owners: each("", "# Who reviews what\n\n"),
  )
}

test "an owners file whose patterns name nobody is valid" with scenarios {
  with_tool("*\n", () => {
    expect push("fix a.c") == CommandResult { stdout: "unowned: a.c\n" }
  })
}

test "an argument that isn't one file's name is refused" with scenarios {
  (argument, shown) = each(
    ("a.c\ndb/u.sql", `"a.c\x0adb/u.sql"`),
    ("M\tdb/u.sql", `"M\x09db/u.sql"`),
    (`"db/u.sql`, `"\x22db/u.sql"`),
    (`"a.c" "db/u.sql"`, `"\x22a.c\x22 \x22db/u.sql\x22"`),
    ("", `""`),
  )

  check_refused(
    "fix a.c '{argument}'",
    "{shown} isn't the path of a file from the top of the project",
  )
}

test "an argument in git's quotes is the file that it names" with scenarios {
  with_tool(() => {
    expect push(`-n fix a.c '"db/caf\303\251.sql"' db/café.sql`) == CommandResult {
      stdout: """
        would send request: ann@x.test (1 file)
          a.c
        would send request: bob@x.test (1 file)
          db/café.sql

        """,
    }
  })
}

test "a ? or a set matches one byte of a name that isn't UTF-8" with scenarios {
  with_tool("* ann@x.test\ncaf?.c bob@x.test\ncaf??.c cy@x.test\ncaf????.c dee@x.test\n", () => {
    expect push(`-n fix '"caf\351.c"' café.c '"caf\351\350.c"' cafe.c`) == CommandResult {
      stdout: """
        would send request: bob@x.test (2 files)
          "caf\\351.c"
          cafe.c
        would send request: cy@x.test (2 files)
          café.c
          "caf\\351\\350.c"

        """,
    }
  })
}

test "a folder whose name isn't UTF-8 keeps its reviewer" with scenarios {
  with_tool("* ann@x.test\n/d[!x]/ bob@x.test\nd[a-z].c cy@x.test\n", () => {
    expect push("fix da/a.c").stdout == "request: bob@x.test (1 file)\n"
    expect push(`-n fix '"d\351/a.c"' '"d\351.c"'`) == CommandResult {
      stdout: """
        would send request: bob@x.test (1 file)
          "d\\351/a.c"
        would send request: ann@x.test (1 file)
          "d\\351.c"

        """,
    }
  })
}

fn each_piece() -> Str {
  each("db/u", "./", "\"", `\`, `\303\251`, "\t", " ", "\u{feff}")
}

test "a short name has the same effect as an argument and in a list" with scenarios {
  name = List.filled_by(each(1..=3), _ => each_piece()).join("")
  with_tool(() => {
    write_file("list", "a.c\n{name}\n")
    expect push("-n fix a.c '{name}'") == push("-n fix --files-from list")
  })
}

test "half of a login is refused, in a dry run too" with scenarios {
  with_tool(() => {
    variable = each("REVIEW_MAIL_USER", "REVIEW_MAIL_PASSWORD")
    expect run_command("{variable}=me fix a.c --from me@x.test {each("", "-n")}")
      == refusal("a login needs REVIEW_MAIL_USER and REVIEW_MAIL_PASSWORD")
  })
}

test "patterns that only look like slips are valid" with scenarios {
  owners = """
    # Ask lead@x.test before editing.
    *\\@2x.png bob@x.test # or cy@x.test
    .github/ ann@x.test
    ..data ann@x.test
    """

  with_tool(owners, () => {
    expect push("-n fix img/logo@2x.png .github/ci.yml k/..data icon@3x.png") == CommandResult {
      stdout: """
        unowned: icon@3x.png
        would send request: bob@x.test (1 file)
          img/logo@2x.png
        would send request: ann@x.test (2 files)
          .github/ci.yml
          k/..data

        """,
    }
  })
}

test "a dry run shows a message that an older build left held, and counts it as sent"
    with scenarios {
  with_tool(() => {
    write_file(archive_file, ann_request)
    write_file(pending_file, held_request(2, "bob", "db/u.sql", ann_request.size))

    expect push("-n fix a.c deps.lock") == CommandResult {
      stdout: """
        unowned: deps.lock
        would resend: bob@x.test
        would send request: ann@x.test (1 file)
          a.c
        would send release: bob@x.test

        """,
    }
  })
}
