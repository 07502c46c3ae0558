// `glob` matches text by its bytes, so on text the two have to agree. test/patterns.py asks git
// about other bytes.
import ./owners

const pieces: [Str] = [
  "a",
  "z",
  "é",
  "/",
  "*",
  "**",
  "?",
  "[",
  "]",
  "!",
  "^",
  "-",
  `\`,
  ":",
  "[:upper:]",
  "[:space:]",
]

const names: [Str] = [
  "a",
  "z",
  "é",
  "Z",
  "ü",
  "-",
  "]",
  "[",
  "!",
  "^",
  `\`,
  ":",
  "\u{b}",
  "aa",
  "a]",
]

fn all_paths() -> List<Text> {
  var made = names.map(name => Text(name))
  for first in names {
    for second in names[..3] {
      made += ["{first}/{second}", "{second}/{first}", "{second}/{first}/a", "a/{second}/{first}"]
    }
  }

  made
}

const paths: List<Text> = all_paths()

fn check_agrees(pattern: Str) {
  _ = owners.parse(pattern) catch _ { return }
  by_bytes = BytePattern.parse(pattern) else panic("{pattern} is a valid pattern")
  by_text = glob.parse_gitignore(pattern)
  expect (pattern, paths.filter(path => by_bytes.matches(path)))
    == (pattern, paths.filter(path => by_text.ignores(path, false)))
}

test "every short pattern or set matches text as glob says" {
  (shape, first) = (each("_", "[_]", "**/_"), each(pieces))
  for second in pieces + [""] {
    for third in pieces + [""] {
      for fourth in pieces + [""] {
        check_agrees(shape.replace("_", [first, second, third, fourth].join("")))
      }
    }
  }
}

test "any longer pattern matches text as glob says" (picks: List<u8>) {
  check_agrees(picks.map(pick => pieces[Int(pick) % pieces.size]).join(""))
}
