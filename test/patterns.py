#!/usr/bin/env python3
"""Checks what each pattern matches against git, since patterns are meant to be as in .gitignore."""
import itertools
import re
from pathlib import Path

from harness import Relay, git

NAMES = ["a", "b", "A", "ab", "a.c", ".a", "a b", "a-", "#a", "!a", "[a]", "*", "é"]
PARTS = [
    "a", "*", "**", "?", "a*", "*.c", "a**", "[ab]", "[!a]", "[^a]", "[a-c]*", "a[-]", "[[:upper:]]",
    r"a\ b", r"\#a", r"\!a", r"\[a]", r"\*", "é",
]

# Names that aren't all UTF-8. U+10FEE9 is also how the tool holds the lone byte E9.
BYTE_NAMES = [
    b"a", b"b", b"\xe9", b"\xc3", b"\xa9", b"a\xe9", b"_\xe9", b"\xe9.c", b"\xe9\xe8", b"\xc3\xa9\xe9",
    b"\xe2\x82", "\U0010fee9".encode(),
]
BYTE_PARTS = [
    "??", "???", "????", "a?", "?.c", "*?", "é?", "[é]", "[!é]", "[à-ü]", "[a-é]", "[€]?", "[!x]",
    "[^/]", "[_-.]?", "[[:cntrl:]]", "[![:print:]]", "[[:alpha:]é]", "[]é]", "\U0010fee9",
]
SHAPES = ["{}", "/{}", "{}/", "a/{}", "{}/a", "**/{}", "{}/**", "a/{}/b", "a/{}/"]

git("init", "-q")
relay = Relay()


def listed_path(line):
    """Undoes the tool's quoting, whose escapes are all in octal."""
    if not line.startswith('"'):
        return line.encode()
    return re.sub(rb"\\([0-7]{3})", lambda escape: bytes([int(escape[1], 8)]), line[1:-1].encode())


def compare(parts, names, depths):
    paths = [b"/".join(path) for depth in depths for path in itertools.product(names, repeat=depth)]
    Path("list").write_bytes(b"\n".join(paths))
    differences = []
    for pattern in [shape.format(part) for part in parts for shape in SHAPES]:
        # git's manual says that a** is the same as a*, but before a slash, some versions let it span
        # folders. So git is asked about a*.
        Path(".gitignore").write_text(pattern.replace("a**", "a*") + "\n")
        ignored = git(
            "-c", "core.ignoreCase=false", "check-ignore", "--stdin", "-z",
            input=b"\0".join(paths), exit_codes=(0, 1),
        )
        expected = set(ignored.split(b"\0")[:-1])

        Path("OWNERS").write_text(f"{pattern} ann@x.test\n")
        preview = relay.push("fix", "--dry-run", "--files-from", "list").stdout
        listed = {listed_path(line[2:]) for line in preview.splitlines() if line.startswith("  ")}
        if listed != expected:
            differences.append((pattern, sorted(listed - expected)[:3], sorted(expected - listed)[:3]))

    assert not differences, (len(differences), differences[:9])


compare(PARTS, [name.encode() for name in NAMES], [1, 2, 3])
compare(PARTS + BYTE_PARTS, BYTE_NAMES, [1, 2, 3])

# Each byte that isn't ASCII, against each kind of set.
compare(BYTE_PARTS, [bytes([byte]) for byte in range(128, 256)], [1])
