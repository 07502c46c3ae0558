# Notes

## Open questions
- **What if a released reviewer owns a changed file again, after a later push?** SPEC.md says both
  that each owning reviewer gets a message, and that a dropped reviewer gets "no further requests
  for that change". The second wins here: they stay released. If the file has no other owner, it's
  reported as unowned, with their name, so that the author can find someone. To ask them again, run
  the tool under a new name for the change.
- **Should a rerun with the same list of files send anything?** It does here, to every owner, since
  a push can change the files without changing their names. So rerunning after one refusal mails
  everyone else again, and an address that's gone for good makes every run exit with 1. The
  alternative is to skip a reviewer whose list is the same.
- **Should a release need a flag, or a confirmation?** It's final, and only a wholly empty list of
  files is refused. Each of these slips releases a reviewer, with exit code 0:
  - a list that's empty or cut short when other files are given
  - the lines of `git status --short`, each of which is taken as a file's name
- **Should `lib/` match a submodule named lib?** It doesn't, since each given path is taken as a file.
  `lib` matches both.
- **Should a held message stop every change in the archive?** It does, even if the relay will never
  take it, until someone removes `pending.json`.
  The alternative is to hold up only that reviewer's thread.
- **Can everything in the archive's folder be trusted?** It is here. Mail that's added to `sent.mbox`
  can release a reviewer by copying the tool's headers, or hide the next message by a false
  Content-Length. Whatever is in `pending.json` is mailed with the user's login, even if it came with
  a checkout. The alternative is to sign both with a key that's kept elsewhere.
- **Should the tool notice when messages have been removed from the archive?** It doesn't. A thread
  then goes on from the earliest one that's left, and a lost release no longer counts. The alternative
  is a second record to check the archive against.

## Rules that must always hold
1. My message lists exactly the changed files whose last matching pattern names me.
2. No changed file slips through: it's listed for some reviewer, or reported as unowned.
3. I get at most one new message from a run, and each one after my first for a change refers to
   that first message.
4. Once I own none of a change's files, I get exactly one release notice, and nothing more about
   that change.
5. Every message that was sent is kept in the archive, and nothing that's there is ever lost.

## Other rules
- Addresses are compared and mailed in lower case. They have to be ASCII, with no display name.
- An author who owns a changed file is mailed like any other reviewer.
- A pattern that matches a folder covers all that's below it, so `docs/*` covers `docs/a/b`. Patterns
  are case-sensitive, `\ ` is a space in one, and `!` isn't allowed at the start.
- A pattern is refused if it has `.` or `..` as a whole name, has two slashes in a row or is just `/`,
  since no file can match it. Escaping the dots or slashes doesn't help. `.github/` and `..data` are
  valid.
- An `@` in a pattern has to be written `\@`. A bare one is refused, even if the line has reviewers.
- An owners file with only blank lines and comments is refused, even with `--allow-empty`. One whose
  patterns name nobody is valid.
- One bad line in the owners file, or one bad path, stops the run before anything is sent.
- `./a` and `a` are one file, which is listed once, in the order given. A path can't be absolute, end
  in a slash or contain `..` as a name. The file needn't exist, since the change may delete it.
- Setting only one of the login's two variables is refused, in a dry run too.
- If any option but `--files-from` is repeated, the last one counts.
- A file argument is read as a list's line is. One with a character below a space is refused. One that
  begins with `"` is a name in git's quotes, and is refused if it isn't one, as `"a" "b"` isn't. An
  empty argument is refused, and an empty line is skipped.
- A name with a control character, a quote, a backslash or bytes that aren't UTF-8 is shown in git's
  quotes.
- A change is known by its exact name within one archive, whoever runs the tool. The name is one line
  with no space at either end, and can't begin with a byte-order mark.
- If the relay refuses one message, the others are still sent, and the refused one counts as never
  sent. If it can't be used at all, or doesn't confirm a message, or the disk fails, the rest aren't
  tried. Each message that wasn't sent, or was sent but not archived, is named on standard error.
- While an unconfirmed message can't be sent again, nothing else is sent from that archive. Removing
  `pending.json` gives up on it.
- A dry run prints `would resend: ADDRESS` just when a real run would send the held message again,
  whichever change it's about. That comes after the `unowned:` lines and before the `would send`
  lines, with no files under it. The rest of the plan counts the message as sent.
- A message that the relay has confirmed isn't sent again, even if the disk is full, unless the run is
  cut off or the disk breaks before that's recorded. If the run didn't finish archiving the message,
  and a mail program then rewrites the archive, it may be archived twice.
- Runs that share an archive take turns. Other mail in the archive is kept and ignored, but a damaged
  message stops the run if its `X-Review-Change` header still names the change.
