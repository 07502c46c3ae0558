// Giving a change as a patch: which files it names, and when it's refused.
import server/scenarios { CommandResult, write_file }
import ./fake_relay { FakeRelay, Mailroom }
import ./samples { edited, renamed }
import ./setup { check_dry_run, check_refused, last_mail, push, push_patch, with_tool }

with FakeRelay = Mailroom.new()

test "a patch's files are routed as a list of them is, from a file or a pipe" with scenarios {
  with_tool(() => {
    text = edited("z.c") + renamed("db/u.sql", "u.sql") + edited("a.lock") + edited("z.c")
    write_file("fix.diff", text)
    sized = push("-n fix --patch {each("fix.diff", "-")}", input: text)
    unsized = sized.stdout.replace(", 279 bytes", "").replace(", 89 bytes", "")
    expect CommandResult { ..sized, stdout: unsized } == push("-n fix z.c db/u.sql u.sql a.lock")
  })
}

test "a patch is refused with any other way of giving files" with scenarios {
  check_refused(
    "fix --patch fix.diff {each("db/u.sql", "--files-from OWNERS", "--patch fix.diff", "--patch -")}",
    "--patch can't go with a file, --files-from or another --patch",
    patch: edited("a.c"),
  )
}

test "a bad patch is refused by its name and a line's number" with scenarios {
  (source, name) = each(("fix.diff", "fix.diff"), ("-", "standard input"))
  (text, reason) = each(
    (
      "commit 5d41402\nAuthor: Me <me@x.test>\n\n    Add b\n\n" + edited("a.c"),
      "line 1: there's text before the first diff --git line",
    ),
    (
      edited("a.c").replace("+1 @@\n-one\n+two", "+1,2 @@\n int a;"),
      "line 5: this hunk has more or fewer lines than its header says",
    ),
    (
      edited("a.c") + edited("../b.c"),
      "line 8: the name isn't the path of a file from the top of the project",
    ),
  )

  check_refused("fix --patch {source}", "{name}: {reason}", patch: text)
}

test "a missing patch is refused" with scenarios {
  check_refused("fix --patch none --allow-empty", "none: no such file or folder")
}

test "an empty patch only releases everyone with --allow-empty" with scenarios {
  check_refused("fix --patch -", "no files were given (to release everyone, pass --allow-empty)")
}

test "an empty patch is a change with no files" with scenarios {
  with_tool(() => {
    expect push_patch(edited("a.c")).exit_code == 0
    expect push_patch("", "--allow-empty") == CommandResult { stdout: "release: ann@x.test\n" }
    expect last_mail("ann").attachment() is none
  })
}

test "lines in a hunk that look like a section's don't start one" with scenarios {
  diff = """
    diff --git a/a.c b/a.c
    index 4e610c0..dc904e7 100644
    --- a/a.c
    +++ b/a.c
    @@ -1 +1,2 @@
     int a;
    +int b;
    diff --git a/db/u.sql b/db/u.sql
    index ab290eb..a14050d 100644
    --- a/db/u.sql
    +++ b/db/u.sql
    @@ -1 +1 @@
    -select 1;
    +select 2;
    \\ No newline at end of file
    diff --git a/deps.lock b/deps.lock
    index 626799f..8c1384d 100644
    --- a/deps.lock
    +++ b/deps.lock
    @@ -1 +1 @@
    -v1
    +v2
    diff --git a/notes.txt b/notes.txt
    index 18c48b9..c0cc851 100644
    --- a/notes.txt
    +++ b/notes.txt
    @@ -1,2 +1,3 @@
    --- a/db/x.sql
    +++ b/db/x.sql
    +diff --git a/db/x.sql b/db/x.sql
     end

    """

  stdout = """
    unowned: deps.lock
    would send request: ann@x.test (2 files, 285 bytes)
      a.c
      notes.txt
    would send request: bob@x.test (1 file, 155 bytes)
      db/u.sql

    """

  check_dry_run("fix --patch fix.diff", CommandResult { stdout }, patch: diff)
}

test "copies, renames and deletions go to their owners" with scenarios {
  diff = """
    diff --git a/t.sql b/db/copy.sql
    similarity index 100%
    copy from t.sql
    copy to db/copy.sql
    diff --git a/db/old.sql b/lib/new.sql
    similarity index 100%
    rename from db/old.sql
    rename to lib/new.sql
    diff --git a/my a.c b/my b.c
    similarity index 100%
    rename from my a.c
    rename to my b.c
    diff --git a/zap.c b/zap.c
    deleted file mode 100644
    index 23e2a05..0000000
    --- a/zap.c
    +++ /dev/null
    @@ -1 +0,0 @@
    -gone();

    """

  stdout = """
    would send request: bob@x.test (2 files, 196 bytes)
      db/copy.sql
      db/old.sql
    would send request: ann@x.test (4 files, 316 bytes)
      lib/new.sql
      my a.c
      my b.c
      zap.c

    """

  check_dry_run("fix --patch fix.diff", CommandResult { stdout }, patch: diff)
}

test "quoted names, links, binary files and modes are read from a pipe" with scenarios {
  diff = """
    diff --git "a/db/caf\\303\\251.sql" "b/db/caf\\303\\251.sql"
    index f434ee3..5f15b13 100644
    --- "a/db/caf\\303\\251.sql"
    +++ "b/db/caf\\303\\251.sql"
    @@ -1 +1 @@
    -select 'e';\r
    +select 'é';\r
    diff --git a/link b/link
    deleted file mode 100644
    index 8e27be7..0000000
    --- a/link
    +++ /dev/null
    @@ -1 +0,0 @@
    -text
    diff --git a/link b/link
    new file mode 120000
    index 0000000..bd36e71
    --- /dev/null
    +++ b/link
    @@ -0,0 +1 @@
    +logo.png
    \\ No newline at end of file
    diff --git a/logo.png b/logo.png
    index bdc955b7b2e610ad5a72302b139a2e6cb325519a..8835708590a9afa236e1bbad18df9d23de82ccd3 100644
    GIT binary patch
    literal 2
    JcmZQz0ssI600RI3

    literal 2
    JcmZQz1ONa700IC2

    diff --git a/x b/run.sh b/x b/run.sh
    old mode 100644
    new mode 100755

    """

  stdout = """
    would send request: bob@x.test (1 file, 182 bytes)
      db/café.sql
    would send request: ann@x.test (3 files, 535 bytes)
      link
      logo.png
      x b/run.sh

    """

  check_dry_run("fix --patch -", CommandResult { stdout }, patch: diff)
}
