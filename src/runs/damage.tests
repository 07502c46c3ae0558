// Which damage to the archive refuses a run, and what isn't damage.
import server/scenarios { CommandResult, read_file, write_file }
import ./fake_relay { FakeRelay, Mailroom }
import ./samples { ann_release, ann_request, edited, held_request, reply_entry, request }
import ./setup {
  archive_file, archive_text, check_dry_run, mailed, pending_file, push, refusal, with_tool,
}

with FakeRelay = Mailroom.new()

fn is_refused_at(result: CommandResult, line_number: Int) -> Bool {
  result.exit_code == 2
    and result.stdout == ""
    and result.stderr.starts_with("review-mail: {archive_file}: line {line_number}: ")
}

test "a damaged message refuses the run, which names its line" with scenarios {
  (damaged, files, line_number) = each(
    (ann_request + ann_release.replace("Subject:", "\nSubject:"), "a.c", 25),
    (ann_request + ">" + ann_release, "a.c", 24),
    (ann_request.replace("Reviewer: ann", "Reviewer: anm"), "a.c", 7),
    (Text(ann_request.cut_text("MIME-Version:").0), "--patch fix.diff", 7),
  )

  with_tool(() => {
    write_file(archive_file, damaged)
    write_file("fix.diff", edited("a.c"))
    expect is_refused_at(push("fix {files} {each("--dry-run", "")}"), line_number)
    expect FakeRelay.mails().is_empty() and read_file(archive_file) == damaged
  })
}

test "another change's damage doesn't stop a run, and nor does a line that's quoted or indented"
    with scenarios {
  bob_request = request(3, "bob", "X-Review-Change: fi", change: "fi")
  question = """
    From bob@x.test Thu Jan  7 13:00:00 2027
    Date: Thu, 07 Jan 2027 13:00:00 +0000
    From: bob@x.test
    To: me@x.test
    Subject: Re: [review] fi
    Message-ID: <r1@x.test>

    > X-Review-Change: fi
    What's this header for?


    """

  with_tool(() => {
    damaged = ann_request + ann_release.replace("Subject:", "\nSubject:")
    write_file(archive_file, damaged + bob_request + question)
    expect push("fi a.c --dry-run") == CommandResult {
      stdout: "would send request: ann@x.test (1 file)\n  a.c\nwould send release: bob@x.test\n",
    }
  })
}

// Names that a header writes plainly, folds over several lines, and encodes.
fn each_change() -> Text {
  each("fix", "word ".repeat(40) + "end", "café ".repeat(20) + "end")
}

fn archive_lines() -> List<Text> { archive_text().lines().map(line => Text(line)) }

fn write_lines(lines: [Text], ending: Str = "\n") {
  write_file(archive_file, lines.map(line => "{line}{ending}").join(""))
}

// What can happen to one line.
type Slip = empty_line_above | space_line_above | quoted | indented | removed | cut_short

fn Slip.applied(self, lines: [Text], at: Size) -> List<Text> {
  line = lines[at]
  replacement: List<Text> = match self {
    :empty_line_above => ["", line]
    :space_line_above => [" ", line]
    :quoted => [">{line}"]
    :indented => [" {line}"]
    :removed => []
    :cut_short => [line.first_bytes(4)]
  }

  lines[..at] + replacement + lines[at + 1..]
}

// Either a damaged archive gives the same plan as a sound one, or the run is refused at the damaged
// message's X-Review-Change line. A change that has no message in it still runs.
test "no damaged separator or empty line changes what a run does, unless it's refused"
    with scenarios {
  (change, ending) = (each_change(), each("\n", "\r\n"))
  with_tool(() => {
    write_file("fix.diff", edited("a.c"))
    for arguments in ["'{change}' --patch fix.diff", "tidy --patch fix.diff"] {
      expect push(arguments).exit_code == 0
    }

    expect push("'{change}' --allow-empty").stdout == "release: ann@x.test\n"
    (rerun, other) = ("-n '{change}' --patch fix.diff", "-n tidy --patch fix.diff")
    (planned, other_planned, sound) = (push(rerun), push(other), archive_lines())
    starts = List.filled_by(sound.size, at => at).filter(at => sound[at].starts_with("From "))
    for start in [starts[0], starts[2]] {
      header_size = sound[start..].find("") else panic("a header ends")
      for at in start..start + header_size {
        slips: [Slip] = if at == start { Slip.all } else { [:empty_line_above, :space_line_above] }
        for slip in slips {
          damaged = slip.applied(sound, at)
          write_lines(damaged, ending)
          below = damaged[start..].find_where(line => line.starts_with("X-Review-Change:"))
            else panic("no slip removes that line")
          result = push(rerun)
          expect (at, slip, result) == (at, slip, planned)
            or is_refused_at(result, start + below + 1)
          expect push(other) == other_planned
        }
      }
    }
  })
}

test "a header is refused if it loses a field that it needs, or its addresses differ"
    with scenarios {
  (field, replacement) = each(
    ("To:", "X-Lost:"),
    ("Message-ID:", "X-Lost:"),
    ("X-Review-Reviewer:", "X-Lost:"),
    ("X-Review-Reviewer:", "X-Review-Reviewer"),
    ("X-Review-Kind:", "X-Lost:"),
    ("Content-Type:", "X-Lost:"),
    ("To: ann", "To: anm"),
    ("To: ann", "To: bob@x.test, ann"),
    ("Reviewer: ann", "Reviewer: anm"),
  )

  blank_lines = each(0, 2)
  with_tool(() => {
    damaged = ann_request + ann_release.replace(field, replacement)
    write_file(archive_file, "\n".repeat(blank_lines) + damaged)
    expect is_refused_at(push("fix a.c"), 24 + blank_lines) and push("tidy a.c").exit_code == 0
  })
}

test "another spelling of the reviewer's address is the same address" with scenarios {
  to = each("ANN@X.test", "Ann Lee <ann@x.test>", "ann@x.test (Ann)")
  with_tool(() => {
    write_file(archive_file, ann_request + ann_release.replace("To: ann@x.test", "To: {to}"))
    expect push("fix a.c").stdout == "unowned: a.c (already released: ann@x.test)\n"
  })
}

test "a line that names the change is refused in a bounce, or in a header that has run into another"
    with scenarios {
  bounce = "From MAILER-DAEMON Thu Jan  7 13:00:00 2027\nSubject: Undelivered\n"
  (before, line_number) = each(
    (bounce + "\nNo such user.\n\n", 11),
    (bounce + "Content-Type: message/rfc822\n\n", 10),
    (Text(ann_request.cut_text("\n\n").0) + "\n", 18),
    (Text(ann_request.cut_text("\n\n").0).replace("fix", "old") + "\n", 18),
  )

  with_tool(() => {
    write_file(archive_file, before + (ann_release.cut('\n').1 else ""))
    expect is_refused_at(push("fix a.c"), line_number) and push("tidy a.c").exit_code == 0
  })
}

test "a line that ends in = only hides the next if the tool could have wrapped it" with scenarios {
  encoded =
    "From ann@x.test Thu Jan  7 13:00:00 2027\nContent-Transfer-Encoding: quoted-printable\n\n"
  (before, line_number) = each((ann_request, 19), (encoded, 5))
  with_tool(() => {
    write_file(archive_file, before + "====\nX-Review-Change: fix\n")
    expect is_refused_at(push("fix a.c"), line_number)
  })
}

// A long line of text is wrapped, so any part of a name can come to begin a line.
test "nothing that the tool writes is damage, wherever a name is wrapped" with scenarios {
  with_tool(() => {
    names = List.filled_by(160, size => "é{"a".repeat(size)}X-Review-Change: fix")
    files = names.map(name => "'{name}'").join(" ")
    write_file("fix.diff", names.map(name => edited(name)).join(""))
    for change in ["fix", "tidy", "X-Review-Change: fix"] {
      expect push("'{change}' {each(files, "--patch fix.diff")}").exit_code == 0
    }

    expect archive_lines().count(line => line == "X-Review-Change: fix") > 3
    write_lines(archive_lines(), each("\n", "\r\n"))
    expect push("fix --allow-empty") == CommandResult { stdout: "release: ann@x.test\n" }
  })
}

// Recovery can't cut off an entry that a mail program has written after, so that part stays.
test "no part of an entry that a cut-off run leaves is damage, even with other mail after it"
    with scenarios {
  after = each("", "\n\n{reply_entry}")
  has_hole = each(false, true)
  with_tool(() => {
    expect push("fix a.c").exit_code == 0
    before = read_file(archive_file) else panic("it has been archived")
    FakeRelay.set_answer("ann@x.test", :hang_up)
    expect push("fix --allow-empty").exit_code == 1
    held = read_file(pending_file) else panic("a message is held")
    FakeRelay.set_answer("ann@x.test", :accept)
    expect push("fix --allow-empty").stdout == "resent: ann@x.test\n"
    whole = read_file(archive_file) else panic("it has been archived")

    // The second run finds no held message. The third is for a change that a cut name spells.
    released = CommandResult { stdout: "unowned: a.c (already released: ann@x.test)\n" }
    for size in before.size..=whole.size {
      // A power cut can also leave zeros, and then a later part that did reach the disk.
      later = whole[max(size, whole.size - 120)..]
      rest = if has_hole { "\u{0}".repeat(whole.size - size - later.size) + later } else { "" }
      write_file(archive_file, whole[..size] + rest + after)
      write_file(pending_file, held.replace("false", "true"))
      for _ in 0..2 { expect (size, push("fix a.c")) == (size, released) }
      expect push("-n fi a.c").stdout.starts_with("would send request: ann@x.test (1 file)\n")
    }
  })
}

test "an archive that can't be understood stops the run, and is left alone" with scenarios {
  with_tool(() => {
    text = each("a list\n", "From me@x.test Thu Jan  7 08:00:00 2027\nX-Review-Change: fix\n\n")
    write_file(archive_file, text)
    result = push("fix a.c")
    expect result.exit_code == 2 and result.stderr.starts_with("review-mail: {archive_file}: ")
    expect mailed().is_empty() and read_file(archive_file) == text
  })
}

test "a damaged pending file stops the run" with scenarios {
  with_tool(() => {
    write_file(pending_file, "[")
    expect push("fix a.c").exit_code == 2 and mailed().is_empty()
  })
}

test "a damaged first separator stops just its own change, even below empty lines" with scenarios {
  with_tool(() => {
    write_file(archive_file, "\n\n>" + ann_request + request(2, "bob", "a.c", change: "tidy"))
    expect is_refused_at(push("-n fix a.c"), 9)
    expect push("-n tidy a.c") == CommandResult {
      stdout: "would send request: ann@x.test (1 file)\n  a.c\nwould send release: bob@x.test\n",
    }
  })
}

test "other text above the first separator stops every change" with scenarios {
  with_tool(() => {
    write_file(archive_file, "Things to do\n\n" + ann_request)
    result = push("-n tidy a.c")
    expect result.exit_code == 2 and result.stdout == ""
    expect result.stderr.starts_with("review-mail: {archive_file}: ")
  })
}

test "a header that's cut short isn't damage if its message is archived further on" with scenarios {
  torn = ann_release.cut_text("X-Review-Reviewer:").0
  check_dry_run(
    "fix a.c",
    CommandResult { stdout: "unowned: a.c (already released: ann@x.test)\n" },
    archive: "{ann_request}{torn}\n\n{reply_entry}{ann_release}",
  )
}

test "a damaged header that spells the field oddly is named by its first line" with scenarios {
  with_tool(() => {
    odd = ann_release.replace("X-Review-Change:", "X-Review-Change :")
    write_file(archive_file, ann_request + odd)
    expect push("fix a.c").stdout == "unowned: a.c (already released: ann@x.test)\n"
    write_file(archive_file, ann_request + odd.replace("X-Review-Kind:", "X-Lost:"))
    expect is_refused_at(push("fix a.c"), 19)
  })
}

test "a damaged held message refuses the run, with no line to name" with scenarios {
  reason = "a message about this change has a missing or damaged header"
  with_tool(() => {
    write_file(pending_file, held_request(1, "ann", "a.c", 0).replace("X-Review-Kind:", "X-Lost:"))
    expect push("-n fix a.c") == refusal(reason)  // There's no sent.mbox yet.
    for options in ["", "-n"] {
      expect push("fix a.c {options}") == refusal("{archive_file}: {reason}")
    }
  })
}
