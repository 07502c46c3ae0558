// Giving a change's files, as arguments and in lists.
import server/scenarios { CommandResult, write_file }
import ./fake_relay { FakeRelay, Mail, Mailroom }
import ./setup { check_refused, inbox, push, with_tool }

with FakeRelay = Mailroom.new()

test "files can come from a list too, and one that's given twice is listed once" with scenarios {
  with_tool(() => {
    write_file("list", "./a.c\nb.c\n")
    expect push("fix a.c --files-from {each("list", "-")}", input: "./a.c\nb.c\n").exit_code == 0
    expect inbox("ann").map(Mail.listed_files) == [["a.c", "b.c"]]
  })
}

test "every list is read, so an earlier one's reviewers aren't released" with scenarios {
  with_tool(() => {
    expect push("fix a.c b.md").exit_code == 0
    write_file("staged", "b.md\n")
    expect push("fix --files-from staged --files-from -", input: "a.c\n")
      == CommandResult { stdout: "request: cy@x.test (1 file)\nrequest: ann@x.test (1 file)\n" }
  })
}

test "an argument that isn't one file's name is refused" with scenarios {
  (argument, shown) = each(
    ("a.c\ndb/u.sql", `"a.c\x0adb/u.sql"`),
    ("M\tdb/u.sql", `"M\x09db/u.sql"`),
    (`"db/u.sql`, `"\x22db/u.sql"`),
    (`"a.c" "db/u.sql"`, `"\x22a.c\x22 \x22db/u.sql\x22"`),
    ("", `""`),
  )

  check_refused(
    "fix a.c '{argument}'",
    "{shown} isn't the path of a file from the top of the project",
  )
}

test "an argument in git's quotes is the file that it names" with scenarios {
  with_tool(() => {
    expect push(`-n fix a.c '"db/caf\303\251.sql"' db/café.sql`) == CommandResult {
      stdout: """
        would send request: ann@x.test (1 file)
          a.c
        would send request: bob@x.test (1 file)
          db/café.sql

        """,
    }
  })
}

fn each_piece() -> Str {
  each("db/u", "./", "\"", `\`, `\303\251`, "\t", " ", "\u{feff}")
}

test "a short name has the same effect as an argument and in a list" with scenarios {
  name = List.filled_by(each(1..=3), _ => each_piece()).join("")
  with_tool(() => {
    write_file("list", "a.c\n{name}\n")
    expect push("-n fix a.c '{name}'") == push("-n fix --files-from list")
  })
}

test "files keep the order of the arguments and then of each list" with scenarios {
  with_tool("* ann@x.test\n\u{feff}caf?.c bob@x.test\n", () => {
    write_file("list", "./a.c\n\n\"caf\\351.c\"\n")
    expect push("-n fix b.c --files-from list --files-from -", input: "cafe.c\na.c\n")
      == CommandResult {
        stdout: """
          would send request: ann@x.test (2 files)
            b.c
            a.c
          would send request: bob@x.test (2 files)
            "caf\\351.c"
            cafe.c

          """,
      }
  })
}
