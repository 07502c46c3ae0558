#!/usr/bin/env python3
"""Takes a change through its review with the built tool, and reads the mail with Python's parser."""
import mailbox
from pathlib import Path

from harness import Relay, listed_files

relay = Relay()
Path("OWNERS").write_text("*.c ann@x.test\ndb/ bob@x.test\nold/ nobody@x.test\n")

result = relay.push("fix-login", "--files-from", "-", input='"caf\\303\\251.c"\ndb/a\nREADME\n')
assert result.stdout.splitlines() == [
    "unowned: README",
    "request: ann@x.test (1 file)",
    "request: bob@x.test (1 file)",
], result
assert [listed_files(mail) for mail in relay.inbox("ann@x.test")] == [["café.c"]]
assert [listed_files(mail) for mail in relay.inbox("bob@x.test")] == [["db/a"]]

for _ in range(2):
    relay.push("fix-login", "a.c")
for address, count in [("ann@x.test", 3), ("bob@x.test", 2)]:
    first, *later = relay.inbox(address)
    assert [mail["In-Reply-To"] for mail in later] == [first["Message-ID"]] * (count - 1)
assert "you're released" in relay.inbox("bob@x.test")[-1].get_content()

# One refused address doesn't hold up the next reviewer.
result = relay.push("tidy", "old/a", "a.c", exit_code=1)
assert result.stdout == "request: ann@x.test (1 file)\n", result
assert "nobody@x.test" in result.stderr and "no such user" in result.stderr, result

archive = mailbox.mbox(".review-mail/sent.mbox")
assert [archive.get_bytes(key) for key in archive.keys()] == relay.received
