#!/usr/bin/env python3
"""Runs a change that's far larger than a small team's, against years of archived mail."""
import time
from pathlib import Path

from harness import Relay, listed_files

FILES, FOLDERS, REVIEWERS, OLD_MESSAGES = 100_000, 500, 50, 100_000

# The author owns every file too, and gets no mail.
relay = Relay()
rules = [f"/src/d{n}/ me@x.test r{n % REVIEWERS}@x.test\n" for n in range(FOLDERS)]
Path("OWNERS").write_text("".join(rules))
paths = [f"src/d{n % FOLDERS}/file{n}.c" for n in range(FILES)]

relay.push("old", *paths[:1])
archive = Path(".review-mail/sent.mbox")
archive.write_bytes(archive.read_bytes() * OLD_MESSAGES)
relay.received.clear()

# The second push leaves out the last reviewer's files.
for pushed in [paths, [path for n, path in enumerate(paths) if n % REVIEWERS != REVIEWERS - 1]]:
    start = time.monotonic()
    relay.push("big", "--files-from", "-", input="\n".join(pushed))
    print(f"{len(pushed)} files: {time.monotonic() - start:.1f} s")

assert len(relay.received) == 2 * REVIEWERS
for n in [0, REVIEWERS - 1]:
    first, second = relay.inbox(f"r{n}@x.test")
    assert listed_files(first) == paths[n::REVIEWERS]
    assert listed_files(second) == (paths[n::REVIEWERS] if n == 0 else [])
    assert second["In-Reply-To"] == first["Message-ID"]
