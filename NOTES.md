# Notes

## Open questions
- **What if a released reviewer owns a changed file again, after a later push?** SPEC.md says both
  that each owning reviewer gets a message, and that a dropped reviewer gets "no further requests
  for that change". The second wins here: they stay released. If the file has no other owner, it's
  reported as unowned, with their name, so that the author can find someone. To ask them again, run
  the tool under a new name for the change.
- **Should a rerun with the same list of files send anything?** It does here, to every owner, since
  a push can change the files without changing their names.

## Rules that must always hold
1. My message lists exactly the changed files whose last matching pattern names me.
2. No changed file slips through: it's listed for some reviewer, or reported as unowned.
3. I get at most one new message from a run, and each one after my first for a change refers to
   that first message.
4. Once I own none of a change's files, I get exactly one release notice, and nothing more about
   that change.
5. Every message that was sent is kept in the archive, and nothing that's there is ever lost.
