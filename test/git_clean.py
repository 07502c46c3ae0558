#!/usr/bin/env python3
"""Cleans a real checkout between runs, which mustn't lose a thread or a release."""
import os
from pathlib import Path

from harness import Relay, git

Path("repo").mkdir()
os.chdir("repo")
Path("OWNERS").write_text("a ann@x.test\nb bob@x.test\n")
git("init", "-q")
git("add", "OWNERS")

relay = Relay()
relay.push("fix", "a", "b")
relay.push("fix", "a")
git("clean", "-fd")
result = relay.push("fix", "a", "b")
assert result.stdout == "unowned: b (already released: bob@x.test)\nrequest: ann@x.test (1 file)\n", result
first, *later = relay.inbox("ann@x.test")
assert [mail["In-Reply-To"] for mail in later] == [first["Message-ID"]] * 2
