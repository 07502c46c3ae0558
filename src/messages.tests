import extra/mime

pub fn ann() -> Reviewer {
  Reviewer.parse("ann@x.test") else panic("the address is valid")
}

pub fn written(name: ChangeName, letter: Letter) -> Text {
  author = Author.of("me@x.test") else panic("the address is valid")
  compose(Change { name, author }, letter, Moment.epoch(), "unique-id").text
}

pub fn request(files: List<FilePath>, first_id: Text? = none) -> Letter {
  Letter { to: ann(), kind: :request, files, first_id }
}

pub fn field(message: Str, name: Str) -> Text? { mime.Headers.parse(message).get_text(name) }

fn text_of(message: Str) -> Text {
  (root, _) = mime.parse(message, mime.Limits {})
  root.text_lossy()
}

test "a first request lists the files, and refers to nothing" {
  message = written("fix-login", request([FilePath.parse("a.c"), FilePath.parse("db/café.c")]))
  expect field(message, "From") == "me@x.test" and field(message, "To") == "ann@x.test"
  expect field(message, "Subject") == "[review] fix-login"
  expect field(message, "In-Reply-To") is none and field(message, "References") is none
  expect text_of(message) == "Please review your files in fix-login:\n\n  a.c\n  db/café.c\n"
}

test "a later message is a reply to the first" {
  letter = Letter { ..request([], "first@x.test"), kind: each(planning.Kind.all) }
  message = written("fix-login", letter)
  expect field(message, "Subject") == "Re: [review] fix-login"
  expect field(message, each("In-Reply-To", "References")) == "<first@x.test>"
  expect text_of(message).contains("you're released") == (letter.kind is :release)
}

test "whatever the files are called, the message lists each on a line of its own" (
  names: List<Text>,
) {
  files = names.filter_map(name => FilePath.parse(name) catch _ { none })
  lines = text_of(written("fix", request(files))).lines()[2..].map(line => Text(line[2..]))
  expect changed_files.parse_list(lines.join("\n")) == files
}
