// These tests damage the archive, and then run the real main.
import server/scenarios { CommandResult, read_file, run_command, write_file }
import ./fake_relay { FakeRelay, Mailroom, relay_port }
import ./main

with FakeRelay = Mailroom.new()

const archive_file = ".review-mail/sent.mbox"

const patch_text = """
  diff --git a/a.c b/a.c
  index 5626abf..f719efd 100644
  --- a/a.c
  +++ b/a.c
  @@ -1 +1 @@
  -one
  +two

  """

fn with_tool(scene: fn()) {
  files: [(Str, [u8])] = [("OWNERS", "* ann@x.test\n"), ("fix.diff", patch_text)]
  scenarios.run(main.main, autostart: false, files: files, beside: fake_relay.serve, () => scene())
}

fn push(arguments: Str) -> CommandResult {
  run_command("--from me@x.test --relay localhost:{relay_port} {arguments}")
}

fn is_refused_at(result: CommandResult, line_number: Int) -> Bool {
  result.exit_code == 2
    and result.stdout == ""
    and result.stderr.starts_with("review-mail: {archive_file}: line {line_number}: ")
}

const ann_request = """
  From me@x.test Thu Jan  7 12:58:01 2027
  Date: Thu, 07 Jan 2027 12:58:01 +0000
  From: me@x.test
  To: ann@x.test
  Subject: [review] fix
  Message-ID: <m1@x.test>
  X-Review-Change: fix
  X-Review-Reviewer: ann@x.test
  X-Review-Kind: request
  MIME-Version: 1.0
  Content-Type: text/plain; charset=us-ascii
  Content-Transfer-Encoding: 7bit

  Please review your files in fix:

    a.c


  """

const ann_release = """
  From me@x.test Thu Jan  7 12:58:02 2027
  Date: Thu, 07 Jan 2027 12:58:02 +0000
  From: me@x.test
  To: ann@x.test
  Subject: Re: [review] fix
  Message-ID: <m2@x.test>
  X-Review-Change: fix
  X-Review-Reviewer: ann@x.test
  X-Review-Kind: release
  In-Reply-To: <m1@x.test>
  References: <m1@x.test>
  MIME-Version: 1.0
  Content-Type: text/plain; charset=us-ascii
  Content-Transfer-Encoding: 7bit

  You no longer own any file in fix, so you're released from its review.
  You won't get any more requests for it.


  """

test "a damaged message refuses the run, which names its line" with scenarios {
  (archived, files, line_number) = each(
    (ann_request + ann_release.replace("Subject:", "\nSubject:"), "a.c", 25),
    (ann_request + ">" + ann_release, "a.c", 24),
    (ann_request.replace("Reviewer: ann", "Reviewer: anm"), "a.c", 7),
    (Text(ann_request.cut_text("MIME-Version:").0), "--patch fix.diff", 7),
  )

  with_tool(() => {
    write_file(archive_file, archived)
    expect is_refused_at(push("fix {files} {each("--dry-run", "")}"), line_number)
    expect FakeRelay.mails().is_empty() and read_file(archive_file) == archived
  })
}

test "another change's damage doesn't stop a run, and nor does a line that's quoted or indented"
    with scenarios {
  bob_request = ann_request.replace("fix", "fi").replace("ann@", "bob@").replace("m1@", "m3@")
  reply = """
    From bob@x.test Thu Jan  7 13:00:00 2027
    Date: Thu, 07 Jan 2027 13:00:00 +0000
    From: bob@x.test
    To: me@x.test
    Subject: Re: [review] fi
    Message-ID: <r1@x.test>

    > X-Review-Change: fi
    What's this header for?


    """

  with_tool(() => {
    damaged = ann_request + ann_release.replace("Subject:", "\nSubject:")
    write_file(archive_file, damaged + bob_request.replace("a.c", "X-Review-Change: fi") + reply)
    expect push("fi a.c --dry-run") == CommandResult {
      stdout: "would send request: ann@x.test (1 file)\n  a.c\nwould send release: bob@x.test\n",
    }
  })
}
