// The owners file, which says who reviews each path.
import glob
import smtp
import ./changed_files { FilePath }
import ./pattern { Pattern }

// A reviewer's address. It's in lower case, so that two spellings are one reviewer with one thread.
pub type Reviewer = distinct Text where is_reviewer(it)

fn is_reviewer(text: Str) -> Bool {
  text == text.lower_ascii() and smtp.Address.parse(text) is not none
}

pub fn Reviewer.parse(text: Str) -> Reviewer? { Reviewer.of(text.lower_ascii()) }

pub fn Reviewer.address(self) -> smtp.Address {
  smtp.Address.parse(Text(self)) else panic("a Reviewer is a valid address")
}

// One line of the file. With no reviewers, it leaves its paths unowned.
pub type Rule { pub readonly pattern: Pattern, pub readonly reviewers: List<Reviewer> }

pub type Problem = bad_pattern(Text) | impossible_path(Text) | bare_at(Text) | bad_address(Text)
pub data InvalidLine { line_number: Int, problem: Problem }

InvalidLine is Shown {
  fn text(self) -> LogLine {
    match @problem {
      :bad_pattern(word) => "line {@line_number}: {word} isn't a valid pattern"
      :impossible_path(word) => {
        "line {@line_number}: no file can match {word} (a name can't be empty, . or ..)"
      }
      :bare_at(word) => {
        "line {@line_number}: {word} is read as a pattern, not a reviewer, so write its @ as \\@"
      }
      :bad_address(word) => "line {@line_number}: {word} isn't a mail address"
    }
  }
}

// The file has only blank lines and comments, so it may have been emptied by accident.
pub data NoPatterns {}

NoPatterns is Shown {
  fn text(self) -> LogLine { "it has no patterns" }
}

// One bad line fails the whole file. Skipping it could release its reviewers for good.
pub fn parse(text: Str) -> List<Rule> {
  claim if succeeds { not result.is_empty() }

  var rules = List<Rule>()
  for index, line in without_byte_order_mark(text).lines() {
    content = line.trim_start()
    if content.is_empty() or content.starts_with("#") { continue }
    rule = parse_rule(content) catch problem {
      fail InvalidLine { line_number: index + 1, problem }
    }

    rules.push(rule)
  }

  if rules.is_empty() { fail NoPatterns {} }
  rules
}

fn parse_rule(line: Str) -> Rule {
  end = find_unescaped(line, byte => byte.is_space()) else line.size
  pattern = line[..end]

  // An address that has strayed from its place can't be told from a name such as logo@2x.png.
  if find_unescaped(pattern, byte => byte == '@') is not none { fail Problem.bare_at(pattern) }

  // A malformed pattern would otherwise match nothing, with no warning.
  if glob.GitPattern.parse(pattern) is none { fail Problem.bad_pattern(pattern) }
  if not is_spelled_as_path(pattern) { fail Problem.impossible_path(pattern) }

  var reviewers = List<Reviewer>()
  for word in line[end..].words() {
    if word.starts_with("#") { break }
    reviewers.push_unique(Reviewer.parse(word) else fail Problem.bad_address(word))
  }

  Rule { pattern: Pattern.parse(without_byte_order_mark(pattern)), reviewers }
}

// An editor may put a mark at the start of the file. Joining two such files leaves one at the start
// of a later pattern, so it's dropped there too.
fn without_byte_order_mark(text: Str) -> Str { text.trim_prefix("\u{feff}") }

// Files are matched by their one spelling, so a pattern such as ./db/ or db//a would never match.
// A slash at either end only says how to match, and escaping a dot or a slash changes nothing.
fn is_spelled_as_path(pattern: Str) -> Bool {
  path = pattern.trim_prefix("/").trim_suffix("/").replace(`\.`, ".").replace(`\/`, "/")
  FilePath.of(path) is not none
}

// Finds the first wanted byte that no backslash escapes.
fn find_unescaped(text: Str, is_wanted: fn(u8) -> Bool) -> Size? {
  var is_escaped = false
  for at, byte in text.bytes {
    if is_wanted(byte) and not is_escaped { return at }
    is_escaped = byte == '\\' and not is_escaped
  }

  none
}

// These two are opaque because the proof of `planning.plan` only needs to know which rule matched.
// If it looks into how a pattern matches, its search takes too long.
pub spec fn is_last_match(rules: [Rule], at: Int, path: Str) -> Bool {
  opaque
  0 <= at < rules.size
    and rules[at].pattern.matches(path)
    and every later in at + 1..rules.size { not rules[later].pattern.matches(path) }
}

spec fn has_no_match(rules: [Rule], path: Str) -> Bool {
  opaque
  every rule in rules { not rule.pattern.matches(path) }
}

// Returns the reviewers that the last matching pattern names.
pub fn owners_of(rules: [Rule], path: Str) -> List<Reviewer> {
  claim every at in 0..rules.size {
    if is_last_match(rules, at, path) { result == rules[at].reviewers }
  }

  claim if has_no_match(rules, path) { result.is_empty() }

  last = rules.last_where(rule => rule.pattern.matches(path)) else return []
  last.reviewers
}
