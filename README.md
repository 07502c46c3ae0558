# review-mail

review-mail is for a small team that reviews changes by mail. You give it a change's name and its
files, and it mails each reviewer one message that lists only the files they own. When you run it again
after a new push, it continues each reviewer's thread. A reviewer who no longer owns any of the files
gets a short release notice instead. If you give it a patch, it also sends each reviewer their share of
the diff.

## Try it

Build it with `stet release -o out/review-mail`. Keep that folder's files together, and put the folder
on your PATH. Then run this in an empty folder. It needs no mail relay, because `--dry-run` only prints
who would get what.

    $ echo '*      ann@example.com'                 > OWNERS
    $ echo '/db/   bob@example.com cy@example.com' >> OWNERS
    $ echo '*.lock # nobody owns these'            >> OWNERS
    $ review-mail fix-login src/login.c db/users.sql deps.lock --from me@example.com --dry-run
    unowned: deps.lock
    would send request: ann@example.com (1 file)
      src/login.c
    would send request: bob@example.com (1 file)
      db/users.sql
    would send request: cy@example.com (1 file)
      db/users.sql

Each line of OWNERS has a pattern, as in .gitignore, and then its reviewers. The last line that matches
a file decides who owns it. As in git, `?` and `[...]` each match one byte, so `caf?.c` matches a
Latin-1 `café.c`, and `caf??.c` a UTF-8 one. A bare `@` in a pattern is refused, since it may be a stray
address, so write it as in `*\@2x.png`.

## Sending mail

Keep OWNERS at the top of your project, and run the tool there after each push, without `--dry-run`.
Name your SMTP relay, and give **all** of the change's files, not just those in that push:

    git diff --name-only --no-renames main... |
      review-mail fix-login --files-from - --from me@example.com --relay mail.example.com:587

To sign in to the relay, set `REVIEW_MAIL_USER` and `REVIEW_MAIL_PASSWORD`. TLS is required, unless
the relay is on this machine and there's no login.

**Every sent message is archived** in `.review-mail/sent.mbox`. Keep that file, because reruns find
their threads there. A run without `--archive` puts a `.gitignore` in the folder, unless there's one
already, so that `git clean -fd` leaves it alone.

**A release is final** for that change, even if the reviewer comes to own one of its files again. So if
you're unsure of the list, try `--dry-run` first. To ask them again, use a new name for the change.

**You aren't asked to review your own change.** The author, which is the run's `--from` address in
lower case, gets no request, even if they own a changed file. That isn't a release: when a colleague
runs the tool for the same change, you're a reviewer like any other. If you have a thread and no longer
own any of the files, you still get your release. A file of yours that nobody else is asked about is
reported as `unowned: src/login.c (the author's own)`.

**To attach the diff,** give the whole change's patch in place of its files:

    git diff main... | review-mail fix-login --patch - --from me@example.com --relay mail.example.com:587

Each request then has the sections of its reviewer's files attached, as `review.patch`. A follow-up
marks each file as `(new)`, `(changed)` or `(unchanged)` since that reviewer's last request, even if the
diff is too large to attach. If the last request had no attachment, every file is new.

| Option | What it does |
|-|-|
| `--from ADDRESS` | This is your address, and it's required. |
| `--files-from LIST` | It reads more files, one on each line. `-` is standard input. It may be repeated. |
| `--patch FILE` | It reads what `git diff` prints, with or without `--binary`. `-` is standard input. It can't go with files, a list or a second patch. |
| `--max-patch BYTES` | This is the most that one attachment may hold, before encoding. The default is 1000000. A larger share is left out, and its request begins by saying so. |
| `--owners PATH` | It names the owners file. The default is `OWNERS`. |
| `--archive DIR` | It names the folder for `sent.mbox`. The default is `.review-mail`. |
| `--relay HOST:PORT` | It names the SMTP relay. The default is `localhost:25`. |
| `--allow-empty` | It accepts a change with no files, or an empty patch, which releases all of its reviewers. |
| `-n`, `--dry-run` | It prints who would get what, and sends nothing. |

## When something goes wrong

The tool exits with 0 if every message was sent, even if some files are unowned. 1 means that a message
wasn't sent, confirmed or archived, so run it again. 2 means that an input is wrong, and nothing was
sent. 101 or 141 means that its report couldn't be printed, and mail may have gone out.

**If the relay refuses a new message,** that message counts as never sent, and the others are still
tried. The same goes if it hangs up partway through a message, before the end has been sent. If the
message was too big, run again with a lower `--max-patch`.

**If a run is cut off as the relay is taking a message,** or the relay gives no clear answer, nobody can
tell whether it arrived. It's held in `pending.json` beside the archive, and the next run sends it again
with the same Message-ID. So a reviewer may get two copies of one message, though many mailboxes show
only one. A dry run shows it as `would resend: bob@example.com`. Until it's sent, it stops every change
in that archive. To give up on it, remove `pending.json`.

**A damaged archive** refuses the run if a line begins `X-Review-Change:` and names the change, but is
outside any message's header, or its header lacks a field that's needed or has a `To` that isn't its
`X-Review-Reviewer`. The refusal names the line, as in `sent.mbox: line 23`, and other changes still run.
Mend that message's header or its `From ` separator. If the line is in a bounce, move the bounce out.

An archived attachment that can't be read as a patch only refuses a run that has to compare with it. A
run without `--patch` gets past it.

## Limits

These slips can release a reviewer for good, or send a file to the wrong one. A dry run is the check.
- **A list that's cut short, or in another form** such as that of `git status --short`, can't be told
  from a true one.
- **Some git commands leave files out.** `git diff --name-only` without `--no-renames` omits a moved
  file's old name, and `git diff -w` omits a file if only its spacing changed.
- **A patch that's cut between hunks or sections** can't be told from a whole one. Nor can one that's cut
  just after the header of an added, deleted, renamed, copied or mode-changed file.
- **If the change's name is left out, the first file is taken for it,** and nobody is asked about that
  file.
- **`[Heading]` and `*.{c,h}` mean what they do in .gitignore,** and not in other owners formats. The
  first matches any name that's one of those letters, and the second doesn't match `x.c`.
- **Invisible characters are part of a name or a pattern,** such as a stray no-break space in the owners
  file, or a byte-order mark at the start of an argument or of a list's later line.

The archive and the relay have limits too.
- **Each archive has its own threads.** A colleague's run, or one from a subfolder, starts new threads
  and asks released reviewers again, unless it uses the same archive.
- **Two changes with one name in a shared archive release each other's reviewers.**
- **`git clean -x` still deletes `.review-mail`,** and with it every thread and release. To be safe from
  that, give `--archive` a folder outside your checkout.
- **Damage that leaves a message well formed can't be told.** One changed letter in an attachment can
  give a wrong mark. A release that's been removed, or whose `X-Review-Change` line has been changed, is
  forgotten, and its reviewer is asked again.
- **Whoever can write to the archive's folder can have mail sent in your name.** Keep it out of version
  control, and use `--archive` in a checkout that you don't trust.
- **A relay that hangs up without an answer** may do so after the whole message has been sent, though it
  never read the end. That's likely for a small message. It can't be told from one that arrived, so it's
  held, and stops every change until it's sent again or you remove `pending.json`.

## What's proved, and what's only tested

The compiler proves these for every input, taking the owners, the files and the earlier messages as
the tool has read them:
- A request lists exactly the changed files whose last matching pattern names its reviewer. Every
  changed file is either assigned to a reviewer or reported as unowned.
- Each owner of a changed file is due one request, unless they're the author or have been released. Each
  reviewer who has a thread, owns none of the files and hasn't been released is due one release notice.
  A run writes no other message, and leaving the author out changes nobody else's.
- Each later message to a reviewer refers to their first one, and nothing follows their release notice.
  This assumes that every run finds what the earlier ones sent, and counts a repeat as the same message.
- A request's attachment is exactly the patch's sections for its files, and is only left out if it's over
  the limit. Each mark is true of the earlier attachment that it's compared with.
- A message is saved on disk before the relay gets it. A new one is only reported as sent once the relay
  has confirmed it and it's archived. If the relay refuses a new one, the others are still tried.
- After a real run, exit code 0 means that every message was confirmed and archived, and 2 means that
  none was sent. A dry run sends nothing and writes no file.
- The tool only adds to `sent.mbox`, except that it may cut off a held message's own entry to write it
  again. This assumes that no other program changes the file meanwhile, and that the file calls work as
  documented.

These jobs are only tested:
- Reading the options, the owners file, the lists and the patch, and deciding what a pattern matches.
- Finding the earlier messages and their attachments in the archive, and noticing damage there.
- Wording and encoding the mail, and talking with the relay, which includes TLS, the login and telling a
  refusal from an unclear answer. That the relay's last word was a confirmation is checked on every send.
- Getting the mail through when the relay and the disk work, and sending just what a dry run showed.
- Taking turns with other runs, writing the `.gitignore`, and losing nothing to a kill, a power cut or a
  failing disk.

`stet prove` checks the proofs, and `stet test --scripts` runs the tests. Those in src/runs/ run the
whole tool on a simulated machine, with a file for each subject and one setup in setup.tests. The scripts
in test/ try the built tool with 100,000 files, with real sockets and TLS, and against git. Four of them
are skipped on a machine that has no git, or where they can't listen on port 465.
