# Notes

## Open questions
None.

## Rules that must always hold
1. My message lists exactly the changed files whose last matching pattern names me.
2. No changed file slips through: it's listed for some reviewer, or reported as unowned.
3. I get at most one new message from a run, and each one after my first for a change refers to
   that first message.
4. Once I own none of a change's files, I get exactly one release notice, and nothing more about
   that change.
5. Every message that was sent is kept in the archive, and nothing that's there is ever lost.
6. A run whose input is refused sends nothing, releases nobody and leaves the archive as it was.
7. A file goes to the same reviewers whether I give it as an argument or in a list.
8. A dry run names just the messages that a real run would send through a working relay, in the same
   order.
9. My attachment is exactly the sections of the files listed for me, byte for byte.
10. A file is marked unchanged only if my last request carried the same diff for it.
11. A patch sends its files to the same reviewers as a list of those files would.
12. My own run never writes me a new request.
13. Leaving me out changes no other reviewer's message.
14. A damaged separator, or an empty line in a header, never gets a released reviewer asked again.
15. A new message that the relay cuts short stops no other message.
16. `?` and `[...]` each match one byte of a name, as in git, whatever its encoding.

## Other rules
SPEC.md and README.md give the rest.

### The command line and the report
- A change is known by its exact name. That's one line with no space at either end, and can't begin
  with a byte-order mark.
- Addresses are compared and mailed in lower case, and `me+ci@x.test` isn't `me@x.test`. They have to be
  ASCII, with no display name.
- If any option but `--files-from` or `--patch` is repeated, the last one counts. `--max-patch` is a
  whole number, 0 or more. Setting only one of the login's two variables is refused.
- One bad owners line, path or line of a patch refuses the whole run. A refused run, even a dry one,
  gives its reason on standard error and prints no report. A bad line of the owners file or the patch is
  named by its file and number.
- A rerun mails every owner again, even if none of their files has changed.
- An unowned file's report names any of its owners who were released, as in
  `unowned: a.c (the author's own; already released: bob@x.test)`. An author who has been released is
  named as any released reviewer is.

### The owners file
- A pattern that matches a folder covers all that's below it, so `docs/*` covers `docs/a/b`. Each given
  path is taken as a file, so `lib` matches a submodule of that name, and `lib/` doesn't. Patterns are
  case-sensitive, and `\ ` is a space in one.
- A pattern is refused if it begins with `!`, has `.` or `..` as a whole name, has two slashes in a row
  or is just `/`. Escaping the dots or slashes doesn't help. `.github/` and `..data` are valid.
- A file with only blank lines and comments is refused, even with `--allow-empty`. One whose patterns
  name nobody is valid.
- A byte-order mark is dropped at the very start of the file, and at the start of a pattern on any line.

### The files' names
- `./a` and `a` are one file, which is listed once, in the order given. A path can't be absolute, end
  in a slash or contain `..` as a name. The file needn't exist, since the change may delete it.
- An argument or a list's line is refused if it has a character below a space. One that begins with `"`
  is a name in git's quotes, and is refused if it isn't one, as `"a" "b"` isn't. An empty argument is
  refused. An empty line is skipped, and so is a byte-order mark at the very start of a list.
- A name with a control character, a quote, a backslash or bytes that aren't UTF-8 is shown in git's
  quotes.

### Patches
- A section runs from a line that begins `diff --git ` to the next. Its names follow `a/` and `b/`, and
  obey the rules for paths. Added, deleted, binary and mode-only files all count. An empty line in a hunk
  is an empty line of context, as git's `diff.suppressBlankEmpty` prints it.
- A rename changes the old name and then the new, and its section belongs to both. A copy changes only
  the new one. A file with several sections is listed once, and files keep the patch's order.
- A patch is refused for text before the first section, a line that doesn't belong in a section, names
  without `a/` and `b/`, a hunk with more or fewer lines than its header says, or a last line with no
  newline. So is a section that names different files without being a rename or a copy, or that stops
  where git never would, as just after `+++`.
- An attachment is of type `text/x-patch`, and has each of its sections once, in the patch's order. It's
  archived with its request. A release has none.

### Sending
- A new message is refused, and not held, if the relay hangs up once it's been given the sender, or
  answers or stops reading during the text. Its answer is shown if it can be read. A held message stays
  held even if its repeat is refused. The rest aren't tried if a message is held, if the disk fails or
  if the relay can't be used at all, as when it hangs up before it's given the sender. Each message that
  wasn't sent, or was sent but not archived, is named on standard error.
- A held message counts as sent for threads, releases and marks, until it's given up on. It's sent again
  by a run for any change, even if it's a request to that run's author. A dry run's `would resend:` line
  comes between the `unowned:` and `would send` lines, with no files under it.
- A message that the relay has confirmed isn't sent again, even if the disk is full, unless the run is
  cut off or the disk breaks before that's recorded. If the run didn't finish archiving the message,
  and a mail program then rewrites the archive, it may be archived twice.

### The archive
- Runs that share an archive take turns. Other mail in the archive is kept and ignored.
- The `.gitignore` has the one line `*`. It's written before anything is sent, even if there's no mail to
  send, and if that fails, nothing is sent and the run exits with 1. A refused run writes none, and nor
  does one with `--archive .review-mail`.
- A header needs a `Content-Type`, a valid `Message-ID`, `X-Review-Reviewer` and `X-Review-Kind`, and no
  earlier `X-Review-Change`. Its `To` has to be the reviewer alone, though case and a display name don't
  count. `X-Review-Change:` is found in either case, even above the first separator. Text there that has
  no such line stops every change, since the file may not be an archive at all.
- Nothing that the tool writes or a cut-off run leaves is damage. That includes a name that's wrapped
  onto an `X-Review-Change:` line, and a header that's cut short or has zeros in it, if its message is
  still held or is archived further on. The exception is a power cut that loses an entry's start and
  keeps that line, if a mail program then edits the archive before the next run.
