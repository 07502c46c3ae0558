// The owner's examples of --patch. Those that are refused are in patch_runs.tests.
import server/scenarios { CommandResult }
import ./fake_relay { FakeRelay, Mailroom }
import ./samples { marked_threads }
import ./setup { check_dry_run }

with FakeRelay = Mailroom.new()

test "lines in a hunk that look like a section's don't start one" with scenarios {
  diff = """
    diff --git a/a.c b/a.c
    index 4e610c0..dc904e7 100644
    --- a/a.c
    +++ b/a.c
    @@ -1 +1,2 @@
     int a;
    +int b;
    diff --git a/db/u.sql b/db/u.sql
    index ab290eb..a14050d 100644
    --- a/db/u.sql
    +++ b/db/u.sql
    @@ -1 +1 @@
    -select 1;
    +select 2;
    \\ No newline at end of file
    diff --git a/deps.lock b/deps.lock
    index 626799f..8c1384d 100644
    --- a/deps.lock
    +++ b/deps.lock
    @@ -1 +1 @@
    -v1
    +v2
    diff --git a/notes.txt b/notes.txt
    index 18c48b9..c0cc851 100644
    --- a/notes.txt
    +++ b/notes.txt
    @@ -1,2 +1,3 @@
    --- a/db/x.sql
    +++ b/db/x.sql
    +diff --git a/db/x.sql b/db/x.sql
     end

    """

  stdout = """
    unowned: deps.lock
    would send request: ann@x.test (2 files, 285 bytes)
      a.c
      notes.txt
    would send request: bob@x.test (1 file, 155 bytes)
      db/u.sql

    """

  check_dry_run("fix --patch fix.diff", CommandResult { stdout }, patch: diff)
}

test "copies, renames and deletions go to their owners" with scenarios {
  diff = """
    diff --git a/t.sql b/db/copy.sql
    similarity index 100%
    copy from t.sql
    copy to db/copy.sql
    diff --git a/db/old.sql b/lib/new.sql
    similarity index 100%
    rename from db/old.sql
    rename to lib/new.sql
    diff --git a/my a.c b/my b.c
    similarity index 100%
    rename from my a.c
    rename to my b.c
    diff --git a/zap.c b/zap.c
    deleted file mode 100644
    index 23e2a05..0000000
    --- a/zap.c
    +++ /dev/null
    @@ -1 +0,0 @@
    -gone();

    """

  stdout = """
    would send request: bob@x.test (2 files, 196 bytes)
      db/copy.sql
      db/old.sql
    would send request: ann@x.test (4 files, 316 bytes)
      lib/new.sql
      my a.c
      my b.c
      zap.c

    """

  check_dry_run("fix --patch fix.diff", CommandResult { stdout }, patch: diff)
}

test "quoted names, links, binary files and modes are read from a pipe" with scenarios {
  diff = """
    diff --git "a/db/caf\\303\\251.sql" "b/db/caf\\303\\251.sql"
    index f434ee3..5f15b13 100644
    --- "a/db/caf\\303\\251.sql"
    +++ "b/db/caf\\303\\251.sql"
    @@ -1 +1 @@
    -select 'e';\r
    +select 'é';\r
    diff --git a/link b/link
    deleted file mode 100644
    index 8e27be7..0000000
    --- a/link
    +++ /dev/null
    @@ -1 +0,0 @@
    -text
    diff --git a/link b/link
    new file mode 120000
    index 0000000..bd36e71
    --- /dev/null
    +++ b/link
    @@ -0,0 +1 @@
    +logo.png
    \\ No newline at end of file
    diff --git a/logo.png b/logo.png
    index bdc955b7b2e610ad5a72302b139a2e6cb325519a..8835708590a9afa236e1bbad18df9d23de82ccd3 100644
    GIT binary patch
    literal 2
    JcmZQz0ssI600RI3

    literal 2
    JcmZQz1ONa700IC2

    diff --git a/x b/run.sh b/x b/run.sh
    old mode 100644
    new mode 100755

    """

  stdout = """
    would send request: bob@x.test (1 file, 182 bytes)
      db/café.sql
    would send request: ann@x.test (3 files, 535 bytes)
      link
      logo.png
      x b/run.sh

    """

  check_dry_run("fix --patch -", CommandResult { stdout }, patch: diff)
}

test "follow-ups are marked against the archive, even if they're too large" with scenarios {
  diff = """
    diff --git a/a.c b/a.c
    index 5626abf..f719efd 100644
    --- a/a.c
    +++ b/a.c
    @@ -1 +1 @@
    -one
    +two
    diff --git a/b.c b/b.c
    index 5626abf..2bdf67a 100644
    --- a/b.c
    +++ b/b.c
    @@ -1 +1 @@
    -one
    +three
    diff --git a/c.c b/c.c
    index 5626abf..f719efd 100644
    --- a/c.c
    +++ b/c.c
    @@ -1 +1 @@
    -one
    +two
    diff --git a/db/u.sql b/db/u.sql
    index 5626abf..f719efd 100644
    --- a/db/u.sql
    +++ b/db/u.sql
    @@ -1 +1 @@
    -one
    +two

    """

  (limit, size) = each(("", "287 bytes"), ("--max-patch 115", "diff too large"))
  stdout = """
    would send request: ann@x.test (3 files, {size})
      a.c (unchanged)
      b.c (changed)
      c.c (new)
    would send request: bob@x.test (1 file, 115 bytes)
      db/u.sql (new)
    would send request: dee@x.test (1 file, 115 bytes)
      db/u.sql
    would send release: cy@x.test

    """

  check_dry_run(
    "fix --patch fix.diff {limit}",
    CommandResult { stdout },
    owners: "* ann@x.test\n/db/ bob@x.test dee@x.test\n/doc/ cy@x.test\n",
    patch: diff,
    archive: marked_threads,
  )
}
