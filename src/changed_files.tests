fn names(list: Str) -> List<Text> { parse_list(list).map(path => Text(path)) }

test "a list has a path on each line" {
  expect names("a\r\n\nsrc/b c\n") == ["a", "src/b c"]
  expect names("").is_empty()
}

test "every spelling of a path is the same file" {
  expect Text(FilePath.parse(each("a/b", "./a/b", "a//b", "a/./b"))) == "a/b"
}

test "a path that isn't a file in the project is refused" {
  expect FilePath.parse(each("", ".", "/a", "a/", "../a", "a/../b")) fails InvalidPath { .. }
}

test "git's quoted names are read" {
  expect names(`"caf\303\251"`) == ["café"]
  expect names(`"a\tb\n\"c\\"`) == ["a\tb\n\"c\\"]
  expect names(each(`"`, `"a`, `"a\"`, `"\x"`, `"\30"`, `"\777"`)) fails InvalidPath { .. }
}

test "two quoted names on one line aren't taken for one" {
  expect names(each(`"a" "b"`, `"a""`, `"a\\"b"`)) fails InvalidPath { .. }
}

test "another kind of list is refused" {
  expect names(each("a\u{0}b\u{0}", "M\tsrc/a\n")) fails InvalidPath { .. }
}

test "only a name that could mislead is quoted" {
  expect FilePath.parse("my café.md").listed() == "my café.md"
  expect FilePath.parse("é\nb").listed() == `"é\012b"`
  expect parse_list([0xff]).map(path => path.listed()) == [`"\377"`]
}

test "any path is listed on one line, which reads back as that path" (name: List<u8>) {
  path = FilePath.parse(system.decode_file_name(name)) catch _ { return }
  expect not path.listed().chars.any(char => char.is_unsafe_to_print())
  expect parse_list(path.listed()) == [path]
}

test "no list makes the parser panic" (inside: Text) {
  _ = parse_list("\"{inside}\"\n{inside}") catch _ { return }
}
