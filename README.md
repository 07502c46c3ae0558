# review-mail

Mails each reviewer one message that lists only the changed files they own. A rerun after a new push
continues each reviewer's thread, and one who no longer owns any of the files gets a release notice.
Given a patch, it also sends each reviewer their share of the diff.

## Running it

Build it with `stet release -o out/review-mail`. Keep that folder's files together, and put it on
your PATH. At the top of your project, write a file named OWNERS:

    # A pattern as in .gitignore, and then its reviewers. The last line that matches decides.
    *         ann@example.com
    /db/      bob@example.com cy@example.com
    *.lock    # nobody owns these

An `@` in a pattern has to be written `\@`, as in `*\@2x.png`, so that it can't be a stray address.
As in git, `?` and `[...]` each match one byte, so `caf?.c` matches a Latin-1 `café.c`, and `caf??.c` a
UTF-8 one.

After each push, give the change's name and **all** of its files, not just those in that push:

    $ review-mail fix-login src/login.c db/users.sql deps.lock --from me@example.com
    unowned: deps.lock
    request: ann@example.com (1 file)
    request: bob@example.com (1 file)
    request: cy@example.com (1 file)

    $ git diff --name-only --no-renames main... | review-mail fix-login --files-from - --from me@example.com
    request: ann@example.com (2 files)
    release: bob@example.com
    release: cy@example.com

With `--patch`, give the **whole** change's diff in place of its files. Each request then has the
sections of its reviewer's files attached, as `review.patch`. A follow-up marks each file as `(new)`,
`(changed)` or `(unchanged)` since that reviewer's last request:

    $ git diff main... | review-mail fix-login --patch - --from me@example.com --dry-run
    would send request: ann@example.com (2 files, 312 bytes)
      src/login.c (unchanged)
      src/login.h (changed)

If the last request had no attachment, every file is new. If the archive's copy of that attachment can't
be read as a patch, the run is refused, and a run without `--patch` gets past it.

**You aren't asked to review your own change.** The author, which is the run's `--from` address in
lower case, gets no request, even if they own a changed file. That isn't a release: when a colleague
runs the tool for the same change, you're a reviewer like any other. If you have a thread and no longer
own any of the files, you still get your release. A file of yours that nobody else is asked about is
reported as `unowned: src/login.c (the author's own)`.

**A release is final** for that change, so if you're unsure of the list, try `--dry-run` first.

| Option | |
|-|-|
| `--from ADDRESS` | Your address, which gets no request. It's required. |
| `--files-from LIST` | Reads more files, one on each line. `-` is standard input. It may be repeated. |
| `--patch FILE` | Reads what `git diff` prints, with or without `--binary`. `-` is standard input. It can't go with files, a list or a second patch. |
| `--max-patch BYTES` | The most that one attachment may hold, before encoding. The default is 1000000. A larger share is left out, and its request says so. |
| `--owners PATH` | The owners file. The default is `OWNERS`. |
| `--archive DIR` | The folder for the archive, `sent.mbox`. The default is `.review-mail`. Keep it: reruns find their threads there. |
| `--relay HOST:PORT` | The SMTP relay. The default is `localhost:25`. |
| `--allow-empty` | Accepts a change with no files, which releases all of its reviewers. |
| `-n`, `--dry-run` | Prints who would get what, and sends nothing. |

To sign in to the relay, set `REVIEW_MAIL_USER` and `REVIEW_MAIL_PASSWORD`. TLS is required, unless
the relay is on this machine and there's no login.

It exits with 0 if every message was sent, even if some files are unowned. 1 means that a message
wasn't sent, confirmed or archived, so run it again. 2 means that an input is wrong, and nothing was
sent. 101 or 141 means that its report couldn't be printed, and mail may have gone out.

If a run is cut off as the relay is taking a message, nobody can tell whether it arrived. It waits in
`pending.json` beside the archive, and the next run sends it again with the same Message-ID. So a
reviewer may get two copies of one message, though many mailboxes show only one. A dry run shows
it as `would resend: bob@example.com`.

If the relay hangs up before a new message's end has been sent, that message can't have arrived. It
counts as refused, so it isn't held, and the others are still tried. If it was too big, run again with a
lower `--max-patch`.

A run without `--archive` puts a `.gitignore` in `.review-mail`, unless there's one already, so that
`git clean -fd` leaves the folder alone.

**A damaged archive** refuses the run if a line begins `X-Review-Change:` and names the change, but is
outside any message's header, or its header lacks a field that's needed or has a `To` that isn't its
`X-Review-Reviewer`. The refusal names the line, as in `sent.mbox: line 23`, and other changes still run.
Mend that message's header or its `From ` separator. If the line is in a bounce, move the bounce out.

## Limits

- **A list that's cut short, or in another form** such as that of `git status --short`, can't be told
  from a true one, and can release a reviewer. A dry run is the check.
- **A patch that's cut between hunks or sections** can't be told from a whole one, and can release a
  reviewer too. Nor can one that's cut just after the header of an added, deleted, renamed, copied or
  mode-changed file.
- **Invisible characters are part of a name or a pattern.** So a stray no-break space in the owners
  file, or a byte-order mark at the start of an argument or of a list's later line, can release a
  reviewer.
- **A relay that hangs up without an answer** may do so after the whole message has been sent, though it
  never read the end. That's likely for a small message. It can't be told from one that arrived, so it's
  held, and stops every change until it's sent again or you remove `pending.json`.
- **`git clean -x` still deletes `.review-mail`,** and with it every thread and release. To be safe from
  that, give `--archive` a folder outside your checkout.
- **Other damage to the archive can't be told.** One changed letter in an attachment can give a wrong
  mark. A release that's been removed, or whose `X-Review-Change` line has been changed, is forgotten,
  and its reviewer is asked again.
- **Whoever can write to the archive's folder can have mail sent in your name.** Keep it out of version
  control, and use `--archive` in a checkout that you don't trust.

## What's proved, and what's tested

**A run's plan** (src/planning.stet). Given the parsed owners file, the files, the author and the
change's earlier messages, it's proved that:
- A reviewer's message has exactly the changed files whose last matching pattern names them, each once.
- Every changed file is either in some message or counted as unowned, and never both.
- Only changed files are counted as unowned, each once, and only if every owner but the author has been
  released. The plan says correctly who was released, and whether the file is the author's own.
- Each owner who hasn't been released, apart from the author, gets one request. Each reviewer who owns
  nothing, has a thread and hasn't been released gets one release notice, even the author. Nobody else
  gets anything.
- Apart from the author's request, the messages are the same as if nobody were left out, and in the same
  order.
- Each message refers to the first one that its reviewer was sent, if there was one.

It's also proved that no run plans from an owners file with no patterns. Reading the command line, the
owners file and the files' names, and what a pattern matches, are only tested. That includes which
patterns and names are refused, and that a name means the same as an argument and in a list.

**A patch** (src/patch.stet and shares.stet). It's proved that:
- If a patch is accepted, its sections hold all of its bytes, unchanged and in order.
- A run plans from just the files that those sections name, each once, by the same function as for a
  list. Adding the diff changes no message's reviewer, files or thread.
- A request's attachment is exactly the sections of its files, each once and in order. It's left out
  just when they come to more than the limit. A release has none, and nor does a run without `--patch`.
- Given the sections of the reviewer's last request, each file in a follow-up is new if it had none
  there, unchanged if its sections are the same bytes, and otherwise changed. A first request has no
  marks.

Where a section ends, which files it names, their order, and which patches are refused are only tested.
So are finding the last request in the archive, and reading its attachment back.

**Any series of runs** (src/series.stet), however the owners, files and author change, and even if runs
send only part of their plans. It's proved that:
- Nothing follows a reviewer's release notice.
- If a reviewer has a thread and owns none of a run's files, and that run sends its whole plan, they've
  had exactly one release notice.
- A reviewer who owns a file in every run is never released, and each run but their own plans a request
  for them.
- Every later message to a reviewer refers to the same first one.

This assumes that each run finds just the messages that the earlier ones sent, so every run, even a
colleague's, has to use the same archive. Finding them there is only tested. An unconfirmed message and
its repeats count as one message.

**Sending** (src/main.stet, delivery.stet, messages.stet and relay.stet). It's proved that:
- A run plans from all the files that it read, and reports the unowned ones before it sends. It sends
  only its plan's messages, each at most once, and any message that an earlier run left held in
  `pending.json`.
- No message that a run writes is a request to its `--from` address in lower case. A held one may be.
- Unless the run is killed or panics, each planned message is reported as sent or as failed. It's only
  reported as sent once it's been confirmed and archived.
- If the relay refuses a planned message, the others are still tried. If a held message can't be sent
  again, none of them is.
- Apart from `--help` and a dry run, exit code 0 means that every message was confirmed and archived,
  and 2 means that none was handed to the relay.
- Nothing is reported, sent or written until the owners file, the files or the patch, and the login's
  variables have been accepted. A run that exits with 2 changes no file's contents, though one that's
  refused for a damaged archive may create an empty `sent.mbox`.
- The SMTP client gets the mail that was written for the planned message. Its envelope and its To name
  that reviewer alone, its In-Reply-To and References have the plan's first Message-ID, and a request's
  text is its opening and then a line for each of the plan's files. Its only attachment is the diff that
  was chosen for it.
- Once the relay has asked for a message's text, a failure before the text's end is written counts as a
  refusal. After that, only an answer from the relay can. Noticing that it has hung up is only tested.
- A dry run sends nothing and writes no file. What it prints, and that a real run then sends just
  that, are only tested.

The wording of the mail and the report, how a name is quoted or marked, how an attachment is encoded,
and the talk with the relay are only tested. That includes TLS, the login, and telling a refusal from
an unclear answer. That the client's last step was a confirmation is checked on every send. It's only
tested that a run gets its mail through when the relay and the disk work.

**The archive** (src/archive.stet). It's proved that:
- No message is handed to the relay until it's saved in `pending.json`. It stays there until the relay
  has refused it, cut it short or confirmed it. That a confirmed one stays until it's safely in `sent.mbox`, even if the
  disk fails, is only tested.
- When the relay confirms a message, the run tries both to note that in `pending.json` and to archive
  it.
- Recovery, in which the next run finishes with a held message, never sends one that's noted as
  confirmed.
- The tool only adds to `sent.mbox`, apart from the cut that recovery makes. That cut takes only the
  held message's own entry, or what a crash left of it, and only once the message is saved as confirmed.
- When recovery succeeds, every byte that the file had is still in its place, apart from zeros in that
  entry.

These assume that no other program changes the file during the run, and that std's file calls do as
they say. Those take back their own bytes if a write or a sync fails. It's only tested that the next run
reads back what's in `sent.mbox` and `pending.json`, that damage is refused, that the default folder
gets its `.gitignore`, that runs take turns, and that a kill, a power cut or a failing disk loses
nothing.

**The tests** compare series of runs with a model, on generated paths, patterns, patches and authors,
and with a relay that refuses, hangs up, loses and garbles. They run two at once, edit the archive during
a run, damage its separators and headers, and simulate kills, power cuts and full or failing disks.
Scripts try the built tool with 100,000 files, as a list and as a patch, with a relay that cuts a large
message short, with STARTTLS and a login, with TLS from the start, and against git's reading of the
patterns, its own diffs and `git clean`. The last four are skipped on a machine where they can't listen
on port 465, or that has no git.
