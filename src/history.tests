import ./messages { Author, Change, ChangeName, ann, compose, field, request, written }
import ./planning { Letter }

fn check_recognized(name: ChangeName, kind: Kind) {
  message = written(name, Letter { ..request([]), kind })
  expect recognize(message, name) == Sent { to: ann(), kind, id: "unique-id@x.test" }
  expect recognize(message, "{name}2") is none
}

test "a message is recognized, whatever its change is called" (name: ChangeName, kind: Kind) {
  check_recognized(name, kind)
}

test "every character up to U+FFFF that a name may have is read back, wherever it is in the name" {
  var lost = List<Text>()
  for code in 0..=0xffff {
    char = Char.of(u32(code)) else continue
    name = ChangeName.of("{char}a{char}a{char}") else continue
    if recognize(written(name, request([])), name) is none { lost.push(code.hex(4)) }
  }

  expect lost == []
}

test "a name that a header has to encode or fold is recognized" {
  check_recognized(
    each("a  b", "=?utf-8?q?a?=", "\u{a0}café\u{a0}", "x".repeat(2000), "word ".repeat(50) + "end"),
    :request,
  )
}

test "other mail is skipped, but a damaged message about the change is refused" {
  reply = "Subject: Re: [review] fix\n\n> X-Review-Change: fix\n"
  expect recognize(reply, "fix") is none
  expect recognize(reply.replace("> ", ""), "fix") fails StrayLine { lines_above: 2, .. }
  lost = each("Message-ID", reviewer_field, kind_field)
  expect recognize(written("fix", request([])).replace(lost, "X-Lost"), "fix") fails StrayLine {
    ..,
  }
}

test "a thread can be continued, whatever its author's and reviewer's addresses are" {
  odd: [Str] = [
    "a@x",
    "o'neil+tag@x.test",
    "a..b@x.test",
    "a@[192.0.2.1]",
    "{"a".repeat(64)}@{"b".repeat(60)}.{"c".repeat(60)}.{"d".repeat(60)}.test",
  ]

  author = Author.of(each(odd)) else panic("the address is valid")
  to = Reviewer.parse(each(odd)) else panic("the address is valid")
  change = Change { name: "fix", author }
  first = compose(change, Letter { ..request([]), to }, Moment.epoch(), "first-id").text
  sent = recognize(first, "fix") else panic("it's about this change")
  expect sent.to == to

  reply = compose(change, Letter { ..request([], sent.id), to }, Moment.epoch(), "second-id").text
  expect field(reply, "In-Reply-To") == field(first, "Message-ID")
}

test "a message's To is read back as its reviewer, whatever the address has in it" {
  shape = each("_@x.test", "_a@x.test", "a_@x.test", "a_b@x.test", "a@x_y", "a@[_]", "a@[ipv6:_1]")
  var lost = List<Text>()
  for first in u8('!')..=u8('~') {
    for second in u8('!')..=u8('~') {
      to = Reviewer.parse(shape.replace("_", "{Char(first)}{Char(second)}")) else continue
      sent = recognize(written("fix", Letter { ..request([]), to }), "fix") catch _ { none }
      if sent?.to != to { lost.push(Text(to)) }
    }
  }

  expect lost == []
}
