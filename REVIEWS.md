# Reviews

## 2027-01-07, at 26c202d

Two small bugs, both on rare input. I found no lost mail, no panic and no request to the author.

**Tried**, on the built tool with a relay on loopback:
- Odd patterns, lists, options and addresses, 400 drawn change names, and the author as a sole owner,
  a co-owner, a released reviewer and the reviewer of a held message.
- 120 drawn changes, each through 19 forms of `git diff`, against git's own list of their files.
- An archive that's cut at each byte, doubled, put into CR LF, rewritten by a mail library, reached by
  a link, quoted in a patch, or edited or replaced during a send. Also the tool piped into itself.
- 12 runs at once, 150 random kills (6 left a message held), and 11 odd answers from the relay.
- A held attachment of 108 MB (6 s), 200,000 archived messages (0.5 s), and 100,000 files against
  100 patterns (0.8 s) and 2,000 patterns (16 s).

### Bugs

**1. A byte-order mark at the start of a later line of the owners file is dropped.**

    printf '* ann@x.test\n' > OWNERS
    review-mail c a.c --from me@x.test
    printf '\357\273\277*.c\n' >> OWNERS
    review-mail c a.c --from me@x.test

- Right: `request: ann@x.test (1 file)`. NOTES.md says that a mark is part of a pattern, and that only
  one at the very start of the file is dropped. So the second pattern doesn't match `a.c`.
- Seen: `unowned: a.c` and `release: ann@x.test`, with exit code 0. The release is final.
- Likewise, a later line of a mark and `a.c bob@x.test` gives bob `a.c`, and not the file whose name
  begins with the mark. Two marks at the start of a list or of the owners file are both dropped.
- Someone who joins two owners files may well want the mark dropped, so the owner could change the
  rule instead.

**2. Some damage to an archived attachment isn't refused, and gives a wrong mark.**

    printf '* ann@x.test\n' > OWNERS
    printf 'diff --git a/a b/a\n--- a/a\n+++ b/a\n@@ -0,0 +1,1 @@\n+x\n' > p
    review-mail c --patch p --from me@x.test
    sed -i 's/K3gK$/K3kK/' .review-mail/sent.mbox    # one letter of the attachment's base64
    review-mail c --patch p --from me@x.test

- Right: exit code 2, and nothing sent. README.md, NOTES.md and the last ticket all say that a damaged
  attachment refuses a run that has to compare with it.
- Seen: exit code 0, and ann is mailed `a (changed)`, though her diff is the same. If the second patch
  has `+y` in place of `+x`, she's mailed `a (unchanged)`, against rule 10, but that takes damage which
  happens to match the next push.
- If the archive is instead cut just before that request's `MIME-Version:` line, she's mailed `a (new)`.

### For the owner to decide

README.md or NOTES.md allows each of these. I saw each one, and each could hurt a user.
- **One bad run releases a reviewer for good,** with exit code 0. A patch cut between sections does it,
  and so do the output of `git status --short`, a no-break space after a pattern, and an owners file cut
  short after a pattern. Should a release need confirming, or should there be a way to undo one?
- **A colleague with their own checkout has their own archive,** unless both pass the same `--archive`.
  With a second archive, a run starts new threads and asks a reviewer who was released, with no warning.
  So does a run from a subfolder with `--owners ../OWNERS`. README.md says that a colleague can run the
  tool for the same change, but not that they need the same archive.
- **A release that's removed from the archive is forgotten,** and its reviewer is asked again.
- **A file that only the author owns is reviewed by nobody,** and the run exits with 0. This is the open
  question in NOTES.md.
- **A held message that the relay goes on refusing stops every change** in its archive, until someone
  removes `pending.json`.
- **A `pending.json` that someone else wrote is sent as it stands,** with any sender, recipient and text.
  The default archive is inside the checkout, so a branch could bring one.

### Noticed, and harmless
- `git diff -B -D` is refused if it has a rewritten file, for which git prints `@@ -?,? +1,40 @@`.
- A `sent.mbox` that's a link out of its folder is refused, with advice about package.stet that a user
  can't follow. A link to the whole folder works.

## 2027-01-07, a second review, at 089f25c

Three more bugs, all on uncommon input. I found no panic, and no sent message that was lost from an
archive that nobody else touched. The code hasn't changed since the review above, so its findings stand.

**Tried**, on the built tool with a relay on loopback:
- 5,000 drawn patterns against `git check-ignore`, 30 odd addresses as author and as reviewer, long and
  encoded change names, and 15 odd file names both as arguments and in a list.
- 2,500 drawn talks with a relay that gives wrong or extra answers, half of them with a login. Also
  SIGINT, SIGTERM and SIGHUP, before and after the relay takes a message.
- An archive with each byte in turn changed, deleted or made a newline. Also its folder removed, moved
  or swapped during a send, which the run reports.
- Closed and full standard streams, inputs from pipes and links, odd `--archive` paths, and each side
  of `--max-patch`.
- 500 reviewers with a patch of 100,000 files (10 s), an attachment of 300 MB and its follow-up (11 s,
  2 GB of memory), an archive of 2.5 GB (3 s), and 9,000 messages about one change (0.2 s).

### Bugs

**1. A relay that refuses a large message partway through it stops every change in the archive.**

Start this relay, which answers 552 and hangs up once a message passes 100,000 bytes:

    import socket
    server = socket.create_server(("127.0.0.1", 2525))
    for _ in range(3):
        with server.accept()[0] as c, c.makefile("rb") as lines:
            c.sendall(b"220 hi\r\n")
            size = None
            for line in lines:
                if size is None or line == b".\r\n":
                    size = 0 if line == b"DATA\r\n" else None
                    c.sendall(b"250 ok\r\n" if size is None else b"354 go\r\n")
                elif (size := size + len(line)) > 100_000:
                    c.sendall(b"552 5.3.4 message too big\r\n")
                    break

Then send it a patch of 769 KB, which is within the default limit:

    printf 'a ann@x.test\nb bob@x.test\n' > OWNERS
    seq 110000 > a; echo x > b
    for f in a b; do git diff --no-index /dev/null $f; done > p
    review-mail c --patch p --from me@x.test --relay localhost:2525
    review-mail c --patch p --from me@x.test --relay localhost:2525 --max-patch 1000
    review-mail other b --from me@x.test --relay localhost:2525

- Right: the first run shows the 552, mails bob and holds nothing. NOTES.md says that if the relay refuses
  one message, the others are still sent, and the refused one counts as never sent.
- Seen, five times in five: `the connection is closed for writing`, `it may have arrived`, and bob is
  `not tried`. The 552 is never shown. The second and third runs fail in the same way on the held
  message, so nobody is mailed until `pending.json` is removed. Each run exits with 1.
- SMTP asks a relay to wait for the end of a message before it answers, so this takes one that doesn't.

**2. Some damage to an archived message's header isn't refused, and a released reviewer is asked again.**

    printf '* ann@x.test\n' > OWNERS
    review-mail c a --from me@x.test
    review-mail c --allow-empty --from me@x.test
    sed -i '/^Subject: Re:/i\\' .review-mail/sent.mbox    # an empty line in the release's header
    review-mail c a --from me@x.test

- Right: exit code 2, and nothing sent. NOTES.md says that a damaged message stops the run if its
  `X-Review-Change` header still names the change, and that line is untouched.
- Seen: `request: ann@x.test (1 file)`, after her release, with exit code 0 and no warning.
- The same happens if the release's separator is damaged, as by `sed -i '2,$s/^From />From /'`.
- After just the first run, `sed -i '/^X-Review-Reviewer/s/ann/anm/'` leaves `To: ann@x.test` as it was.
  The next run starts a second thread for ann, and mails a release to anm@x.test, who was never asked.

**3. A `?` in a pattern doesn't match a byte that isn't UTF-8, so the file goes to the wrong reviewer.**

    printf '* ann@x.test\ncaf?.c bob@x.test\n' > OWNERS
    review-mail c '"caf\351.c"' --from me@x.test    # a Latin-1 name, as git prints it

- Right: `request: bob@x.test (1 file)`. README.md says that patterns are as in .gitignore, and
  `git check-ignore` matches this one. The owners file has to be UTF-8, so it can't spell the name out.
- Seen: `request: ann@x.test (1 file)`, with exit code 0. If bob had a thread, he's released.
- `caf????.c` does match that name, which has one byte there and not four.

### For the owner to decide

README.md or NOTES.md allows each of these. I saw each one, and each exits with 0.
- **Two changes with the same name release each other's reviewers,** in an archive that colleagues share.
  I ran `typo` for ann's file, and a colleague ran `typo` for bob's. That released ann, and my next run
  released bob and asked nobody. Should a run warn when someone else began the change?
- **`git clean -fd` deletes the default archive,** unless it's been ignored. The next run starts new
  threads and asks released reviewers again. Should the tool put a `.gitignore` in its folder?
- **Plain `git diff --name-only` releases the owner of a file that's moved out of their folder,** as it
  prints only the new name. README.md's example has `--no-renames`, but doesn't say that it matters.
  `git diff -w` also leaves files out of a patch, if only their spacing changed.
- **If the change's name is left out, the first file is taken for it.** With `$BRANCH` empty,
  `review-mail $BRANCH a b` sends a request about a change named `a`, and nobody is asked about that file.
- **Some lines from other owners formats are accepted, and mean something else.** A heading such as
  `[Database]` leaves all of `b/` unowned, since it matches any name that's one of those letters.
  `*.{c,h}` doesn't match `x.c`, which goes to an earlier pattern's reviewers.

### Noticed, and harmless
- `**\/a` matches `a` at the top, and in git it doesn't. The only other patterns that differed from git
  have `**` straight after a name and before a slash, as test/patterns.py already notes.
