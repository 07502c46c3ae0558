# Reviews

## 2027-01-07, at 26c202d

Two small bugs, both on rare input. I found no lost mail, no panic and no request to the author.

**Tried**, on the built tool with a relay on loopback:
- Odd patterns, lists, options and addresses, 400 drawn change names, and the author as a sole owner,
  a co-owner, a released reviewer and the reviewer of a held message.
- 120 drawn changes, each through 19 forms of `git diff`, against git's own list of their files.
- An archive that's cut at each byte, doubled, put into CR LF, rewritten by a mail library, reached by
  a link, quoted in a patch, or edited or replaced during a send. Also the tool piped into itself.
- 12 runs at once, 150 random kills (6 left a message held), and 11 odd answers from the relay.
- A held attachment of 108 MB (6 s), 200,000 archived messages (0.5 s), and 100,000 files against
  100 patterns (0.8 s) and 2,000 patterns (16 s).

### Bugs

**1. A byte-order mark at the start of a later line of the owners file is dropped.**

    printf '* ann@x.test\n' > OWNERS
    review-mail c a.c --from me@x.test
    printf '\357\273\277*.c\n' >> OWNERS
    review-mail c a.c --from me@x.test

- Right: `request: ann@x.test (1 file)`. NOTES.md says that a mark is part of a pattern, and that only
  one at the very start of the file is dropped. So the second pattern doesn't match `a.c`.
- Seen: `unowned: a.c` and `release: ann@x.test`, with exit code 0. The release is final.
- Likewise, a later line of a mark and `a.c bob@x.test` gives bob `a.c`, and not the file whose name
  begins with the mark. Two marks at the start of a list or of the owners file are both dropped.
- Someone who joins two owners files may well want the mark dropped, so the owner could change the
  rule instead.

**2. Some damage to an archived attachment isn't refused, and gives a wrong mark.**

    printf '* ann@x.test\n' > OWNERS
    printf 'diff --git a/a b/a\n--- a/a\n+++ b/a\n@@ -0,0 +1,1 @@\n+x\n' > p
    review-mail c --patch p --from me@x.test
    sed -i 's/K3gK$/K3kK/' .review-mail/sent.mbox    # one letter of the attachment's base64
    review-mail c --patch p --from me@x.test

- Right: exit code 2, and nothing sent. README.md, NOTES.md and the last ticket all say that a damaged
  attachment refuses a run that has to compare with it.
- Seen: exit code 0, and ann is mailed `a (changed)`, though her diff is the same. If the second patch
  has `+y` in place of `+x`, she's mailed `a (unchanged)`, against rule 10, but that takes damage which
  happens to match the next push.
- If the archive is instead cut just before that request's `MIME-Version:` line, she's mailed `a (new)`.

### For the owner to decide

README.md or NOTES.md allows each of these. I saw each one, and each could hurt a user.
- **One bad run releases a reviewer for good,** with exit code 0. A patch cut between sections does it,
  and so do the output of `git status --short`, a no-break space after a pattern, and an owners file cut
  short after a pattern. Should a release need confirming, or should there be a way to undo one?
- **A colleague with their own checkout has their own archive,** unless both pass the same `--archive`.
  With a second archive, a run starts new threads and asks a reviewer who was released, with no warning.
  So does a run from a subfolder with `--owners ../OWNERS`. README.md says that a colleague can run the
  tool for the same change, but not that they need the same archive.
- **A release that's removed from the archive is forgotten,** and its reviewer is asked again.
- **A file that only the author owns is reviewed by nobody,** and the run exits with 0. This is the open
  question in NOTES.md.
- **A held message that the relay goes on refusing stops every change** in its archive, until someone
  removes `pending.json`.
- **A `pending.json` that someone else wrote is sent as it stands,** with any sender, recipient and text.
  The default archive is inside the checkout, so a branch could bring one.

### Noticed, and harmless
- `git diff -B -D` is refused if it has a rewritten file, for which git prints `@@ -?,? +1,40 @@`.
- A `sent.mbox` that's a link out of its folder is refused, with advice about package.stet that a user
  can't follow. A link to the whole folder works.
