#!/usr/bin/env python3
"""Sends a patch of 100,000 files, with every reviewer's share near the limit and one far over it."""
import time
from pathlib import Path

from harness import Relay, attached_patch, listed_files, section

FILES, REVIEWERS = 100_000, 50

# The author owns all but one of the files too, and gets no mail.
relay = Relay()
rules = [f"/d{n}/ me@x.test r{n}@x.test\n" for n in range(REVIEWERS)]
Path("OWNERS").write_text("* big@x.test\n" + "".join(rules))
paths = [f"d{n % REVIEWERS}/file{n}.c" for n in range(FILES)]
sections = [section(path, "one line of code", 20) for path in paths]

# The second push changes the first file.
for line in ["one line of code", "two line of code"]:
    sections[0] = section(paths[0], line, 20)
    Path("big.diff").write_bytes(b"".join(sections) + section("generated.c", line, 2_000_000))
    start = time.monotonic()
    result = relay.push("big", "--patch", "big.diff")
    print(f"{Path('big.diff').stat().st_size} bytes: {time.monotonic() - start:.1f} s")
    assert result.stdout.endswith("request: big@x.test (1 file, diff too large)\n"), result

assert len(relay.received) == 2 * (REVIEWERS + 1)
relay.received = [relay.received[REVIEWERS + 1], relay.received[-1]]
[follow_up], [too_large] = relay.inbox("r0@x.test"), relay.inbox("big@x.test")
assert attached_patch(follow_up) == b"".join(sections[::REVIEWERS])
assert listed_files(follow_up) == [
    f"{path} ({'changed' if path == paths[0] else 'unchanged'})" for path in paths[::REVIEWERS]
]
assert attached_patch(too_large) is None and listed_files(too_large) == ["generated.c (new)"]
