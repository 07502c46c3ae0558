// Which owners files are refused, and what their patterns match.
import server/scenarios { CommandResult }
import ./fake_relay { FakeRelay, Mailroom }
import ./setup { check_refused, push, with_tool }

with FakeRelay = Mailroom.new()

test "a pattern that no file can match is refused" with scenarios {
  pattern = each("./db/", "/db/.", "/db//", "/", "../db/")
  check_refused(
    "fix a.c db/u.sql",
    "OWNERS: line 2: no file can match {pattern} (a name can't be empty, . or ..)",
    owners: "* ann@x.test\n{pattern} bob@x.test\n",
  )
}

test "an address that would be taken as a pattern is refused" with scenarios {
  (lines, place) = each(
    ("/db/\n  bob@x.test", `line 3: "bob@x.test"`),
    ("/db/\n  bob@x.test cy@x.test", `line 3: "bob@x.test"`),
    ("/db/\u{a0}bob@x.test", "line 2: \"/db/\u{a0}bob@x.test\""),
  )

  check_refused(
    "fix a.c db/u.sql",
    "OWNERS: {place} is read as a pattern, not a reviewer, so write its @ as \\@",
    owners: "* ann@x.test\n{lines}\n",
  )
}

test "an owners file with no patterns is refused, even with --allow-empty" with scenarios {
  check_refused(
    "fix {each("a.c db/u.sql", "--allow-empty a.c db/u.sql", "--allow-empty")}",
    "OWNERS: it has no patterns",
    owners: each("", "# Who reviews what\n\n"),
  )
}

test "an owners file whose patterns name nobody is valid" with scenarios {
  with_tool("*\n", () => {
    expect push("fix a.c") == CommandResult { stdout: "unowned: a.c\n" }
  })
}

test "patterns that only look like slips are valid" with scenarios {
  owners = """
    # Ask lead@x.test before editing.
    *\\@2x.png bob@x.test # or cy@x.test
    .github/ ann@x.test
    ..data ann@x.test
    """

  with_tool(owners, () => {
    expect push("-n fix img/logo@2x.png .github/ci.yml k/..data icon@3x.png") == CommandResult {
      stdout: """
        unowned: icon@3x.png
        would send request: bob@x.test (1 file)
          img/logo@2x.png
        would send request: ann@x.test (2 files)
          .github/ci.yml
          k/..data

        """,
    }
  })
}

test "a ? or a set matches one byte of a name that isn't UTF-8" with scenarios {
  with_tool("* ann@x.test\ncaf?.c bob@x.test\ncaf??.c cy@x.test\ncaf????.c dee@x.test\n", () => {
    expect push(`-n fix '"caf\351.c"' café.c '"caf\351\350.c"' cafe.c`) == CommandResult {
      stdout: """
        would send request: bob@x.test (2 files)
          "caf\\351.c"
          cafe.c
        would send request: cy@x.test (2 files)
          café.c
          "caf\\351\\350.c"

        """,
    }
  })
}

test "a folder whose name isn't UTF-8 keeps its reviewer" with scenarios {
  with_tool("* ann@x.test\n/d[!x]/ bob@x.test\nd[a-z].c cy@x.test\n", () => {
    expect push("fix da/a.c").stdout == "request: bob@x.test (1 file)\n"
    expect push(`-n fix '"d\351/a.c"' '"d\351.c"'`) == CommandResult {
      stdout: """
        would send request: bob@x.test (1 file)
          "d\\351/a.c"
        would send request: ann@x.test (1 file)
          "d\\351.c"

        """,
    }
  })
}
