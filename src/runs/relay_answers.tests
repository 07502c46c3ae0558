// What a run does with each answer that a relay can give.
import server/scenarios { CommandResult, read_file, set_certificate_problem, set_disk_fault }
import ./fake_relay { Answer, FakeRelay, Mailroom }
import ./setup { archived, mailed, no_relay, pending_file, push, with_tool }

with FakeRelay = Mailroom.new()

// Ann, Bob and Cy each own one of these, and are mailed in that order.
const three_requests = "fix a.c db/a a.md"

fn recipients() -> List<Text> { FakeRelay.mails().map(mail => mail.to) }

test "a reviewer who's refused is reported, and the others get their mail" with scenarios {
  with_tool(() => {
    is_early = each(true, false)
    FakeRelay.set_answer("bob@x.test", if is_early { :refuse_recipient } else { :refuse_message })
    reply = if is_early { "550 no such user" } else { "554 looks like spam" }
    expect push(three_requests) == CommandResult {
      exit_code: 1,
      stdout: "request: ann@x.test (1 file)\nrequest: cy@x.test (1 file)\n",
      stderr: "review-mail: request to bob@x.test: the relay answered {reply}\n",
    }

    expect recipients() == ["ann@x.test", "cy@x.test"]
    expect archived() == mailed()
  })
}

test "wherever the relay cuts a new message short, nothing is held, and the others are sent"
    with scenarios {
  (answer, reason) = each(
    (Answer.drop_at_envelope, "the relay closed the connection"),
    (Answer.drop_at_data, "the relay closed the connection"),
    (Answer.drop_at_body, "the relay stopped taking the message before its end"),
    (Answer.refuse_at_body, "the relay answered 552 message too big"),
  )

  with_tool(() => {
    FakeRelay.set_answer("bob@x.test", answer)
    expect push(three_requests) == CommandResult {
      exit_code: 1,
      stdout: "request: ann@x.test (1 file)\nrequest: cy@x.test (1 file)\n",
      stderr: "review-mail: request to bob@x.test: {reason}\n",
    }

    expect read_file(pending_file) is none
    expect archived() == mailed()
  })
}

test "a refused message isn't left held, even if it's the run's last" with scenarios {
  with_tool(() => {
    FakeRelay.set_answer("cy@x.test", :refuse_message)
    expect push(three_requests).exit_code == 1 and read_file(pending_file) is none
  })
}

test "a relay that refuses the session is only tried once" with scenarios {
  with_tool(() => {
    FakeRelay.set_answer("ann@x.test", :refuse_session)
    expect push(three_requests) == CommandResult {
      exit_code: 1,
      stderr: """
        review-mail: request to ann@x.test: the relay answered 421 try again later
        review-mail: request to bob@x.test: not tried
        review-mail: request to cy@x.test: not tried

        """,
    }
  })
}

test "a relay that goes silent during the envelope is only tried once" with scenarios {
  with_tool(() => {
    // Its fourth reply is to the recipient.
    result = simulate(replay: "stalled(port_2525_reply, 4)", () => push(three_requests))
    expect result == CommandResult {
      exit_code: 1,
      stderr: """
        review-mail: request to ann@x.test: the peer timed out
        review-mail: request to bob@x.test: not tried
        review-mail: request to cy@x.test: not tried

        """,
    }
  })
}

test "any answer but a confirmation or a refusal leaves the message held" with scenarios {
  with_tool(() => {
    FakeRelay.set_answer("bob@x.test", each(:lose_message, :hang_up, :garble))
    result = push(three_requests)
    expect result.exit_code == 1 and result.stdout == "request: ann@x.test (1 file)\n"
    expect result.stderr.contains("it may have arrived")
    expect result.stderr.ends_with("request to cy@x.test: not tried\n")
    expect archived().size == 1

    FakeRelay.set_answer("bob@x.test", :accept)
    expect push(three_requests).stdout.starts_with("resent: bob@x.test\n")
    expect archived() == Set.of(mailed()).keys()
  })
}

test "if the disk is full, everyone who wasn't mailed is named" with scenarios {
  with_tool(() => {
    expect push(three_requests).exit_code == 0
    set_disk_fault(:full)
    result = push(three_requests)
    expect result.exit_code == 1 and result.stdout == "" and recipients().size == 3
    expect result.stderr.starts_with("review-mail: request to ann@x.test: ")
    expect result.stderr.lines()[1..] == [
      "review-mail: request to bob@x.test: not tried",
      "review-mail: request to cy@x.test: not tried",
    ]
  })
}

test "whatever the disk does, a run says what became of each message" with scenarios {
  with_tool(() => {
    if each(false, true) {
      FakeRelay.set_answer("ann@x.test", :lose_message)
      expect push(three_requests).exit_code == 1
      FakeRelay.set_answer("ann@x.test", :accept)
    }

    FakeRelay.set_answer("bob@x.test", each(:accept, :refuse_message))
    result = simulate(except: [:crash, :power_loss], () => push(three_requests))
    if result.exit_code == 2 {
      expect recipients().is_empty() and result.stdout == ""
      return
    }

    for to in ["ann@x.test", "bob@x.test", "cy@x.test"] {
      is_sent = result.stdout.contains("request: {to}")
      expect is_sent != result.stderr.contains("request to {to}: ")
      if is_sent or result.stderr.contains("request to {to}: sent, but") {
        expect recipients().has(to)
      }
    }

    expect (result.exit_code == 0) == (result.stdout.count("request: ") == 3)
  })
}

// A scene only checks the certificate, and test/implicit_tls.py makes a real handshake.
test "on port 465, mail only goes to a relay whose certificate is trusted" with scenarios {
  with_tool(port: 465, () => {
    command = "fix a --relay localhost:465"
    set_certificate_problem("server", :chain)
    result = push(command)
    expect result.exit_code == 1 and result.stderr.contains("TLS failed") and mailed().is_empty()

    set_certificate_problem("server", none)
    expect push(command).exit_code == 0 and recipients() == ["ann@x.test"]
  })
}

test "a relay that's down is reported, with everyone who wasn't mailed" with scenarios {
  with_tool(() => {
    result = push("fix a.c b.md d.lock {no_relay}")
    expect result.exit_code == 1 and result.stdout == "unowned: d.lock\n"
    expect result.stderr.starts_with("review-mail: request to ann@x.test: ")
    expect result.stderr.ends_with("review-mail: request to cy@x.test: not tried\n")
  })
}

test "after a refusal, the other reviewers are still tried" with scenarios {
  with_tool(() => {
    FakeRelay.set_usual_answer(:refuse_message)
    result = push("fix a.c b.md")
    expect result.exit_code == 1 and result.stdout == ""
    expect result.stderr.lines().map(line => line.contains("554")) == [true, true]
    expect archived().is_empty()
  })
}
