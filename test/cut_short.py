#!/usr/bin/env python3
"""Sends a large share to a relay that hangs up partway through it, over real sockets."""
from pathlib import Path

from harness import Relay


def section(path, line_count):
    header = f"diff --git a/{path} b/{path}\n--- a/{path}\n+++ b/{path}\n@@ -0,0 +1,{line_count} @@\n"
    return header + "+123456\n" * line_count


Path("OWNERS").write_text("a ann@x.test\nb bob@x.test\n")
Path("p").write_text(section("a", 96_000) + section("b", 1))

relay = Relay()
relay.max_bytes = 100_000
result = relay.push("fix", "--patch", "p", exit_code=1)
assert result.stderr == "review-mail: request to ann@x.test: the relay answered 552 message too big\n", result
assert result.stdout.startswith("request: bob@x.test ("), result
assert not Path(".review-mail/pending.json").exists()

relay.push("fix", "--patch", "p", "--max-patch", "1000")
relay.push("other", "b")
assert [len(relay.inbox(f"{name}@x.test")) for name in ["ann", "bob"]] == [1, 3]
