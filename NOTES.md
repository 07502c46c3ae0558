# Notes

## Open questions
None.

## Rules that must always hold
1. My message lists exactly the changed files whose last matching pattern names me.
2. No changed file slips through: it's listed for some reviewer, or reported as unowned.
3. I get at most one new message from a run, and each one after my first for a change refers to
   that first message.
4. Once I own none of a change's files, I get exactly one release notice, and nothing more about
   that change.
5. Every message that was sent is kept in the archive, and nothing that's there is ever lost.
6. A run whose input is refused sends nothing, releases nobody and leaves the archive as it was.
7. A file goes to the same reviewers whether I give it as an argument or in a list.
8. A dry run names just the messages that a real run would send through a working relay, in the same
   order.
9. My attachment is exactly the sections of the files listed for me, byte for byte.
10. A file is marked unchanged only if my last request carried the same diff for it.
11. A patch sends its files to the same reviewers as a list of those files would.
12. My own run never writes me a new request.
13. Leaving me out changes no other reviewer's message.
14. A damaged separator, or an empty line in a header, never gets a released reviewer asked again.
15. A new message that the relay cuts short stops no other message.
16. `?` and `[...]` each match one byte of a name, as in git, whatever its encoding.

## Other rules
- A released reviewer stays released, even if they own a changed file again. If it has no other owner,
  it's reported as unowned, with their name. To ask them again, use a new name for the change.
- A rerun with the same files mails every owner again.
- A release needs no flag or confirmation.
- Addresses are compared and mailed in lower case. They have to be ASCII, with no display name.
- The author is the run's `--from` address, in lower case, so `me+ci@x.test` isn't `me@x.test`. No
  request to them is sent, archived, reported or shown in a dry run.
- Being left out isn't a release, and lasts for that run alone. In a colleague's run, the author's
  thread goes on, and their marks compare with the last request that they were sent.
- An author who has a thread and owns none of the files gets their release. A held message is sent
  again even if it's a request to the author.
- A file whose owners are just the author, or the author and released reviewers, is reported as
  `unowned: a.c (the author's own)` or `unowned: a.c (the author's own; already released: bob@x.test)`.
  The run still exits with 0. An author who has been released is named as any released reviewer is.
- A pattern that matches a folder covers all that's below it, so `docs/*` covers `docs/a/b`. Patterns
  are case-sensitive, `\ ` is a space in one, and `!` isn't allowed at the start.
- `lib/` doesn't match a submodule named lib, since each given path is taken as a file. `lib` does.
- A pattern is refused if it has `.` or `..` as a whole name, has two slashes in a row or is just `/`,
  since no file can match it. Escaping the dots or slashes doesn't help. `.github/` and `..data` are
  valid.
- An `@` in a pattern has to be written `\@`. A bare one is refused, even if the line has reviewers.
- An owners file with only blank lines and comments is refused, even with `--allow-empty`. One whose
  patterns name nobody is valid.
- One bad line in the owners file, or one bad path, refuses the whole run. A refused run, even a dry
  one, exits with 2, gives its reason on standard error and prints no report. A bad owners line is
  named by its file and number.
- `./a` and `a` are one file, which is listed once, in the order given. A path can't be absolute, end
  in a slash or contain `..` as a name. The file needn't exist, since the change may delete it.
- Setting only one of the login's two variables is refused, in a dry run too.
- If any option but `--files-from` or `--patch` is repeated, the last one counts. A second `--patch` is
  refused, and so is one with a file argument or `--files-from`.
- A file argument is read as a list's line is. One with a character below a space is refused. One that
  begins with `"` is a name in git's quotes, and is refused if it isn't one, as `"a" "b"` isn't. An
  empty argument is refused, and an empty line is skipped.
- A name with a control character, a quote, a backslash or bytes that aren't UTF-8 is shown in git's
  quotes.
- Invisible characters, such as a no-break space or a byte-order mark, are part of a name or a pattern.
  But a byte-order mark is dropped at the very start of a list or of the owners file, and at the start
  of a pattern on any line of the owners file, which suits two files that were joined.
- A patch's section runs from a line that begins `diff --git ` to the next. Its names follow `a/` and
  `b/`, and obey the rules for paths. Added, deleted, binary and mode-only files all count.
- A rename changes the old name and then the new, and its section belongs to both. A copy changes only
  the new one. A file with several sections is listed once, and files keep the patch's order.
- A patch is refused, with its name and a line's number, for text before the first section, a line that
  doesn't belong in a section, names without `a/` and `b/`, a hunk with more or fewer lines than its
  header says, or a last line with no newline. So is a section that names different files without
  being a rename or a copy, or that stops where git never would, as just after `+++`.
- An empty line in a hunk is an empty line of context, as git's `diff.suppressBlankEmpty` prints it.
- An empty patch is a change with no files, so it needs `--allow-empty`.
- With `--patch`, a request has one attachment, `review.patch`, of type `text/x-patch`, which is
  archived with it. It has each of the reviewer's sections once, in the patch's order. A release has none.
- If those sections come to more than `--max-patch` bytes, the request has no attachment, and begins by
  saying that the diff was too large. The limit is a whole number, 0 or more.
- In a follow-up with `--patch`, even one that's too large, each file is marked `(new)`, `(changed)` or
  `(unchanged)`, against the attachment of that reviewer's last request about the change. If that had no
  attachment, they're all new. A held request counts as sent, and one that was refused or given up on
  doesn't. A first request has no marks, and a reviewer whose files are all unchanged is still mailed.
- A change is known by its exact name within one archive, whoever runs the tool. The name is one line
  with no space at either end, and can't begin with a byte-order mark.
- If the relay refuses one message, the others are still sent, and the refused one counts as never
  sent. If it can't be used at all, or doesn't confirm a message, or the disk fails, the rest aren't
  tried. Each message that wasn't sent, or was sent but not archived, is named on standard error.
- A new message also counts as refused if the relay hangs up once it's been given the sender, or answers
  or stops reading during the text, before the message's end has been sent. Its answer is shown if it can
  be read. A relay that hangs up before it's given the sender can't be used at all.
- A message that was sent whole and not answered is held, even if the relay never read all of it. One
  that an earlier run held stays held, even if the relay refuses its repeat or cuts it short.
- A held message that can't be sent again stops every change in its archive. Removing `pending.json`
  gives up on it.
- A dry run prints `would resend: ADDRESS` just when a real run would send the held message again,
  whichever change it's about. That comes after the `unowned:` lines and before the `would send`
  lines, with no files under it. The rest of the plan counts the message as sent.
- A message that the relay has confirmed isn't sent again, even if the disk is full, unless the run is
  cut off or the disk breaks before that's recorded. If the run didn't finish archiving the message,
  and a mail program then rewrites the archive, it may be archived twice.
- Before it sends, a run without `--archive` gives `.review-mail`, new or old, a `.gitignore` with the one
  line `*`, even if it has no mail to send. One that's already there is left alone. If it can't be
  written, nothing is sent, and the run exits with 1. A dry run, a refused run and a run with `--archive`
  write none, even if that names `.review-mail`.
- Runs that share an archive take turns. Other mail in the archive is kept and ignored.
- A run is refused if a line of `sent.mbox` begins `X-Review-Change:`, in either case, and names its
  change, and any of these is true. The refusal names the file and that line. Other changes still run.
  - The line is outside any message's header, even in a bounce, or above the first separator.
  - Its header has no `Content-Type`, or no valid `Message-ID`, `X-Review-Reviewer` or `X-Review-Kind`.
  - Its header's `To` isn't just the address in `X-Review-Reviewer`. Case and a display name don't count.
  - Its header has an earlier `X-Review-Change`, as when two headers have run together.
- Nothing that the tool writes or a cut-off run leaves is damage. That includes a name that's wrapped
  onto such a line, and a header that's cut short or has zeros in it, if its message is still held or is
  archived further on. The exception is a power cut that loses an entry's start and keeps that line, if
  a mail program then edits the archive before the next run. That looks like a damaged separator.
- Text above the first separator stops every change if it has no `X-Review-Change:` line, since the
  file may not be an archive at all.
- An attachment in the archive that can't be read as a patch refuses a run that has to compare with it,
  and no other. So a run without `--patch` gets past it, and so does one whose author it was sent to.
- The archive's folder is trusted. Damage that leaves a message well formed can't be told, such as one
  changed letter in an attachment, which can give a wrong mark in spite of rule 10. Nor can a message
  that's been removed, or whose `X-Review-Change` line no longer names its change.
