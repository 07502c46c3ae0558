#!/usr/bin/env python3
"""Checks what each pattern matches against git, since patterns are meant to be as in .gitignore."""
import itertools
import os
import shutil
import subprocess
from pathlib import Path

from harness import Relay, skip

NAMES = ["a", "b", "A", "ab", "a.c", ".a", "a b", "a-", "#a", "!a", "[a]", "*", "é"]
PARTS = [
    "a", "*", "**", "?", "a*", "*.c", "a**", "[ab]", "[!a]", "[^a]", "[a-c]*", "a[-]", "[[:upper:]]",
    r"a\ b", r"\#a", r"\!a", r"\[a]", r"\*", "é",
]
SHAPES = ["{}", "/{}", "{}/", "a/{}", "{}/a", "**/{}", "{}/**", "a/{}/b", "a/{}/"]

if not shutil.which("git"):
    skip("git isn't installed")

# Neither the user's settings nor a repository around this one may affect git's answers.
git_env = {"PATH": os.environ["PATH"], "GIT_CONFIG_NOSYSTEM": "1"}
subprocess.run(["git", "init", "-q", "."], check=True, env=git_env)

relay = Relay()
paths = ["/".join(names) for depth in [1, 2, 3] for names in itertools.product(NAMES, repeat=depth)]
differences = []
for pattern in [shape.format(part) for part in PARTS for shape in SHAPES]:
    # git's manual says that a** is the same as a*, but before a slash, some versions let it span
    # folders. So git is asked about a*.
    Path(".gitignore").write_text(pattern.replace("a**", "a*") + "\n")
    ignored = subprocess.run(
        ["git", "-c", "core.ignoreCase=false", "check-ignore", "--stdin", "-z"],
        input="\0".join(paths), capture_output=True, text=True, env=git_env,
    )
    assert ignored.returncode in (0, 1), ignored
    expected = set(ignored.stdout.split("\0")[:-1])

    Path("OWNERS").write_text(f"{pattern} ann@x.test\n")
    preview = relay.push("fix", "--dry-run", "--files-from", "-", input="\n".join(paths)).stdout
    listed = {line[2:] for line in preview.splitlines() if line.startswith("  ")}
    if listed != expected:
        differences.append((pattern, sorted(listed - expected)[:3], sorted(expected - listed)[:3]))

assert not differences, differences
