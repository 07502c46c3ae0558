#!/usr/bin/env python3
"""Sends what git really prints, and compares each reviewer's mail with git's diff of their folder."""
import itertools
import os
import shutil
from pathlib import Path

from harness import Relay, attached_patch, git, listed_files

REVIEWERS = ["ann", "bob"]
NAMES = ["plain", "a b", "x b/y", "end ", "café", 'q"\\', "tab\t", "line\nend", os.fsdecode(b"\xff x")]

# What a file holds before and after. None means that it doesn't exist.
CONTENTS = {
    "added": (None, b"new\n"),
    "added empty": (None, b""),
    "deleted": (b"gone", None),
    "crlf": (b"a\r\n\r\nb\r\n", b"a\r\n\r\nc\rd\r\n"),
    "latin": (b"caf\xe9", b"th\xe9"),
    "hunks": (b"a\n" + b"\n" * 20 + b"b\n", b"c\n" + b"\n" * 20 + b"d\n"),
    "patch": (b"-- a/x\n.\nFrom x\n", b"++ b/x\ndiff --git a/x b/x\n.\nFrom x\n"),
    "binary": (b"\0a", bytes(range(256))),
    "delta": (bytes(range(256)) * 9, bytes(range(256)) * 9 + b"x"),
    "rewritten": (b"old line\n" * 99, b"another\n" * 99),
}


def write(path, contents):
    path.parent.mkdir(parents=True, exist_ok=True)
    path.write_bytes(contents)


def write_tree(side):
    """Fills the repository as it is before the change (0) or after it (1), and returns its tree."""
    for reviewer in REVIEWERS:
        folder = Path(reviewer)
        shutil.rmtree(folder, ignore_errors=True)
        for index, name in enumerate(NAMES):
            for kind, contents in CONTENTS.items():
                if contents[side] is not None:
                    # These differ, so that git never pairs files across the reviewers' folders.
                    write(folder / kind / name, contents[side].replace(b"gone", reviewer.encode()))

            lines = lambda word: "".join(f"{word} {reviewer} {index} {n}\n" for n in range(9)).encode()
            other_name = NAMES[index - 1]
            write(folder / f"moved{side}" / (name, other_name)[side], lines("move") + b"x" * (index % 2 * side))
            write(folder / "source" / name, lines("copy") + b"x" * side)
            write(folder / "mode" / name, b"run\n")
            write(folder / "link" / name, b"text\n")
            if side:
                write(folder / "copied" / other_name, lines("copy"))
                (folder / "mode" / name).chmod(0o755)
                (folder / "link" / name).unlink()
                (folder / "link" / name).symlink_to("elsewhere")
    git("add", "-A", *REVIEWERS)
    for reviewer in REVIEWERS:
        git("update-index", "--add", "--cacheinfo", f"160000,{str(side + 1) * 40},{reviewer}/submodule")
    return git("write-tree").decode().strip()


git("init", "-q")
trees = [write_tree(0), write_tree(1)]
Path("OWNERS").write_text("".join(f"/{reviewer}/ {reviewer}@x.test\n" for reviewer in REVIEWERS))
Path("list").write_bytes(git("diff", "--name-only", "--no-renames", *trees))

relay = Relay()
relay.push("listed", "--files-from", "list")
expected_files = {to: sorted(listed_files(relay.inbox(f"{to}@x.test")[0])) for to in REVIEWERS}

SETTINGS = [[], ["-c", "core.quotePath=false", "-c", "diff.suppressBlankEmpty=true"]]
OPTIONS = [[], ["--binary"], ["-C"], ["--no-renames", "-U0"], ["-B", "--no-renames"], ["-D"]]
for number, (settings, options) in enumerate(itertools.product(SETTINGS, OPTIONS)):
    command = [*settings, "diff", *options, *trees]
    Path("change.diff").write_bytes(git(*command))
    relay.received.clear()
    for _ in range(2):
        relay.push(f"change{number}", "--patch", "change.diff")

    for reviewer in REVIEWERS:
        first, second = relay.inbox(f"{reviewer}@x.test")
        assert sorted(listed_files(first)) == expected_files[reviewer], command
        assert listed_files(second) == [f"{name} (unchanged)" for name in listed_files(first)], command
        assert attached_patch(first) == attached_patch(second) == git(*command, "--", reviewer), command
