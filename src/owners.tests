import system

fn owners(text: Str, path: Str) -> Text {
  owners_of(parse(text), path).map(reviewer => Text(reviewer)).join(" ")
}

fn matches(pattern: Str, path: Str) -> Bool { owners("{pattern} ann@x.test", path) != "" }

test "the last matching pattern wins, even if an earlier one is more specific" {
  text = "* ann@x.test\n/src/db/schema.sql bob@x.test\n/src/ cy@x.test dee@x.test\n"
  expect owners(text, "README.md") == "ann@x.test"
  expect owners(text, "src/db/schema.sql") == "cy@x.test dee@x.test"
}

test "a path is unowned if nothing matches, or if its last pattern names nobody" {
  expect owners("*.c ann@x.test", "a.h") == ""
  expect owners("* ann@x.test\nvendor/", "vendor/a.c") == ""
}

test "patterns are read as in a .gitignore file" {
  expect matches("*.md", "docs/a.md") and not matches("*.md", "a.mdx")
  expect matches("/a.md", "a.md") and not matches("/a.md", "docs/a.md")
  expect matches("docs/", "lib/docs/a/b") and not matches("docs/", "docs")
  expect matches("src/db", "src/db/a") and not matches("src/db", "lib/src/db/a")
  expect matches("src/*.c", "src/a.c") and not matches("src/*.c", "src/db/a.c")
  expect matches("src/**/*.c", "src/a.c") and matches("src/**/*.c", "src/db/old/a.c")
  expect not matches("src", "src2/a") and not matches("src", "SRC/a")
  expect matches(`my\ notes/`, "my notes/a") and matches(`\#a`, "#a")
  expect matches(".github/", ".github/ci.yml") and matches("..data", "k/..data")
  expect matches(`a\\`, `a\`) and matches(`a\ `, "a ")
}

test "comments, blank lines, tabs, CR LF and a byte-order mark are allowed" {
  text = "\u{feff}*\tann@x.test # not bob@x.test\r\n\r\n  # * cy@x.test\r\n"
  expect owners(text, "a") == "ann@x.test"
}

test "a byte-order mark at the start of a pattern is dropped on any line" {
  text = "* ann@x.test\n\u{feff}{each("*.c", "?.c")} bob@x.test\n"
  expect owners(text, each("a.c", system.decode_file_name(concat([[0xe9], ".c"])))) == "bob@x.test"
}

test "a pattern loses just one byte-order mark, and the file's own is another" {
  path = each("a.c", system.decode_file_name(concat([[0xe9], ".c"])))
  line = "\u{feff}\u{feff}?.c bob@x.test\n"
  expect owners(line, path) == "bob@x.test"
  expect owners("\n{line}", path) == "" and owners("\n{line}", "\u{feff}{path}") == "bob@x.test"
}

test "a file with only blank lines and comments is refused" {
  lines = List.filled_by(each(0..=2), _ => each("\n", " \t\r\n", "# * ann@x.test\n", "  #"))
  expect parse(each("", "\u{feff}") + lines.join("")) fails NoPatterns {}
}

test "two spellings of an address are one reviewer" {
  expect owners("* Ann@X.test ann@x.test", "a") == "ann@x.test"
}

test "an @ in a pattern has to be escaped, even if the line has reviewers" {
  expect matches(each(`*\@2x.png`, `*[\@]2x.png`), "logo@2x.png") and matches(`a\\\@`, `a\@`)
  pattern = each("*@2x.png", "@types/", "[@]", `a\\@`, `\@a@`)
  expect parse("{pattern} ann@x.test") fails InvalidLine { problem: :bare_at(_), .. }
}

test "a bad line is refused, with its number" {
  expect parse("# owners\n* ann") fails InvalidLine { line_number: 2, problem: :bad_address("ann") }
  expect parse("* ann@x.test, bob@x.test") fails InvalidLine { problem: :bad_address(_), .. }
  expect parse("{each("!a", "[a", "[[:nope:]]")} ann@x.test") fails InvalidLine {
    problem: :bad_pattern(_),
    ..,
  }
}

// A piece of a pattern, and some text that it matches.
table Piece     | written: Str | sample: Str {
  letter        | "a"          | "a"
  star          | "*"          | "a"
  dot           | "."          | "."
  slash         | "/"          | "/"
  escaped_dot   | `\.`         | "."
  escaped_slash | `\/`         | "/"
  backslash     | `\\`         | `\`
}

test "a short pattern is accepted just when some file can match it" {
  pieces = List.filled_by(each(1..=4), _ => each(Piece.all))
  pattern = pieces.map(piece => piece.written).join("")
  file = pieces.map(piece => piece.sample).join("").trim_prefix("/").trim_suffix("/") + "/file"
  if FilePath.of(file) is not none and glob.parse_gitignore(pattern).ignores(file, false) {
    expect matches(pattern, file)
  } else {
    expect parse("{pattern} ann@x.test") fails InvalidLine { line_number: 1, .. }
  }
}

// Outside a comment, an address has to be a reviewer, unless the file is refused.
fn loses_address(gap: Str) -> Bool {
  rules = parse("/db/{gap}bob@x.test\n") catch _ { return false }
  reviewers = rules.flat_map(rule => rule.reviewers)
  not gap.has('#') and not reviewers.any(reviewer => Text(reviewer).ends_with("bob@x.test"))
}

test "whatever comes between a pattern and an address, the address isn't lost" (gap: Text) {
  expect not loses_address(gap)
}

test "no kind of space or line ending hides an address" {
  gap = Char.of(u32(each(0..=0x3000))) else panic("the surrogates come later")
  for before in ["", " ", `\`] { expect not loses_address("{before}{gap}") }
}

test "no text makes the parser panic" (text: Text, path: Text) {
  rules = parse(text) catch _ { return }
  _ = owners_of(rules, path)
}
