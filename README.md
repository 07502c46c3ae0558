# review-mail

Mails each reviewer one message that lists only the changed files they own. A rerun after a new push
continues each reviewer's thread, and one who no longer owns any of the files gets a release notice.

## Running it

Build it with `stet release -o out/review-mail`. Keep that folder's files together, and put it on
your PATH. At the top of your project, write a file named OWNERS:

    # A pattern as in .gitignore, and then its reviewers. The last line that matches decides.
    *         ann@example.com
    /db/      bob@example.com cy@example.com
    *.lock    # nobody owns these

After each push, give the change's name and **all** of its files, not just those in that push:

    $ review-mail fix-login src/login.c db/users.sql deps.lock --from me@example.com
    unowned: deps.lock
    request: ann@example.com (1 file)
    request: bob@example.com (1 file)
    request: cy@example.com (1 file)

    $ git diff --name-only --no-renames main... | review-mail fix-login --files-from - --from me@example.com
    request: ann@example.com (2 files)
    release: bob@example.com
    release: cy@example.com

**A release is final** for that change, so if you're unsure of the list, try `--dry-run` first.

| Option | |
|-|-|
| `--from ADDRESS` | Your address. It's required. |
| `--files-from LIST` | Reads more files, one on each line. `-` is standard input. |
| `--owners PATH` | The owners file. The default is `OWNERS`. |
| `--archive DIR` | The folder for the archive, `sent.mbox`. The default is `.review-mail`. Keep it: reruns find their threads there. |
| `--relay HOST:PORT` | The SMTP relay. The default is `localhost:25`. |
| `--allow-empty` | Accepts a change with no files, which releases all of its reviewers. |
| `-n`, `--dry-run` | Prints who would get what, and sends nothing. |

To sign in to the relay, set `REVIEW_MAIL_USER` and `REVIEW_MAIL_PASSWORD`. TLS is required, unless
the relay is on this machine and there's no login.

It exits with 0 if every message was sent, even if some files are unowned. 1 means that a message
wasn't sent, confirmed or archived, so run it again. 2 means that an input is wrong, and nothing was
sent.

If a run is cut off as the relay is taking a message, nobody can tell whether it arrived. It waits in
`pending.json` beside the archive, and the next run sends it again with the same Message-ID. So a
reviewer may get two copies of one message, though many mailboxes show only one.

## What's proved, and what's tested

Given the parsed owners file, the files and the change's earlier messages, it's proved that in a
run's plan:
- A reviewer's message has exactly the changed files whose last matching pattern names them.
- Every changed file is either in some message or counted as unowned, and never both.
- Each owner who hasn't been released gets one request. Each other reviewer who has a thread, and
  hasn't been released, gets one release notice. Nobody else gets anything.
- Each message refers to the first one that its reviewer was sent, if there was one.

It's also proved that no message is handed to the relay until a save for it has succeeded, and that
a dry run sends nothing and writes no file.

The rest is only tested: reading the inputs, what a pattern matches, turning the plan into mail and
the printed report, what's saved and how it's recovered, finding earlier messages in the archive,
and SMTP with STARTTLS and a login. The tests compare whole runs with a model, run two at once, and
simulate kills, power cuts and failing disks and relays. No test connects with TLS from the start,
as is done on port 465.
