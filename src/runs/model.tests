// Compares whole series of runs with a model. The model is written from SPEC.md and NOTES.md, and
// calls none of the program's code.
import server/scenarios { CommandResult, write_file }
import ../owners
import ./fake_relay { Answer, FakeRelay, Mail, Mailroom }
import ./setup { archived, check_dry_run, push, with_tool }

with FakeRelay = Mailroom.new()

type Person = ann | bob | cy | dee
type Topic = fix | tidy

fn Person.address(self) -> Text { "{self}@x.test" }

table Name | spelling: Str {
  src      | "src"
  code     | "main.c"
  db       | "db"
  notes    | "my café.md"
}

type File = List<Name> where 1 <= it.size <= 3

fn path_of(file: File) -> Text { file.map(name => name.spelling).join("/") }

type Part = any_name | any_c_name | exactly(Name) | any_depth
type Parts = List<Part> where 1 <= it.size <= 3
data Pattern { parts: Parts, is_anchored: Bool, is_for_folders: Bool }

fn Pattern.written(self) -> Text {
  parts = @parts.map(part => match part {
    :any_name => "*"
    :any_c_name => "*.c"
    :exactly(name) => name.spelling.replace(" ", `\ `)
    :any_depth => "**"
  })

  "{if @is_anchored { "/" } else { "" }}{parts.join("/")}{if @is_for_folders { "/" } else { "" }}"
}

// Whether the parts spell out exactly these names. A final ** needs at least one.
fn spells(parts: [Part], names: [Name]) -> Bool {
  part = parts.first() else return names.is_empty()
  name = names.first() else return false
  match part {
    :any_name => spells(parts[1..], names[1..])
    :any_c_name => name is :code and spells(parts[1..], names[1..])
    :exactly(wanted) => name == wanted and spells(parts[1..], names[1..])
    :any_depth => parts.size == 1 or spells(parts[1..], names) or spells(parts, names[1..])
  }
}

// A pattern names the file or a folder above it. One that's a single name does so at any depth.
fn Pattern.matches(self, file: File) -> Bool {
  for end in 1..=file.size {
    if @is_for_folders and end == file.size { break }
    start = if @parts.size == 1 and not @is_anchored { end - 1 } else { 0 }
    if spells(@parts, file[start..end]) { return true }
  }

  false
}

data OwnersLine { pattern: Pattern, people: List<Person> }
type Troubles = List<(Person, Answer)> where it.size <= 2

// A patch draws on few files and edits, so that one push often repeats part of another.
type Spot = top | nested | spaced

fn Spot.file(self) -> File {
  match self {
    :top => [:code]
    :nested => [:src, :code]
    :spaced => [:db, :notes]
  }
}

type Edit = rewrite | rewrite_with_cr | rename_from(Spot) | copy_from(Spot)
data Section { spot: Spot, edit_made: Edit }

fn Section.files(self) -> List<File> {
  if @edit_made is :rename_from(source) { [source.file(), @spot.file()] } else { [@spot.file()] }
}

fn Section.text(self) -> Text {
  name = path_of(@spot.file())
  match @edit_made {
    :rewrite | :rewrite_with_cr => {
      ending = if @edit_made is :rewrite { "\n" } else { "\r\n" }
      "diff --git a/{name} b/{name}\n--- a/{name}\n+++ b/{name}\n@@ -1 +1 @@\n-a\n+b{ending}"
    }
    :rename_from(source) | :copy_from(source) => {
      (word, from) =
        (if @edit_made is :copy_from(_) { "copy" } else { "rename" }, path_of(source.file()))
      "diff --git a/{from} b/{name}\n{word} from {from}\n{word} to {name}\n"
    }
  }
}

fn sections_of(sections: [Section], files: [File]) -> List<Section> {
  sections.filter(section => section.files().any(file => files.has(file)))
}

fn text_of(sections: [Section]) -> Text { sections.map(section => section.text()).join("") }

type Given = list(List<File>) | patch(List<Section>) | limited_patch(List<Section>, u8)

// `by_default` goes on a first line for `*`, so that most files have an owner to lose. `author`
// is none for someone who's in no owners file.
data Push {
  topic: Topic,
  author: Person?,
  by_default: List<Person>,
  lines: List<OwnersLine>,
  given: Given,
  troubles: Troubles,
}

// An author spells their address in another case than the owners file does.
fn Push.sender(self) -> Text {
  if @author is some(person) { person.address().upper_ascii() } else { "me@x.test" }
}

fn Push.files(self) -> List<File> {
  match @given {
    :list(files) => files
    :patch(sections) | :limited_patch(sections, _) => sections.flat_map(section => section.files())
  }
}

fn Push.owners_file(self) -> Text {
  var text = "* {@by_default.map(person => person.address()).join(" ")}\n"
  for line in @lines {
    text.add("{line.pattern.written()} {line.people.map(person => person.address()).join(" ")}\n")
  }

  text
}

fn Push.owners(self, file: File) -> List<Person> {
  var people = @by_default
  for line in @lines {
    if line.pattern.matches(file) { people = line.people }
  }

  Set.of(people).keys()
}

fn Push.answer(self, person: Person) -> Answer {
  if @troubles.any(((_, answer)) => answer is :refuse_session) { return :refuse_session }
  @troubles.last_where(((troubled, _)) => troubled == person)?.1 else :accept
}

fn is_unconfirmed(answer: Answer) -> Bool { answer is :lose_message | :hang_up | :garble }

// A message that a reviewer is owed. With no files, it's a release.
// `share` is set for a request in a run with a patch, and `earlier` is what the last one carried.
data Owed {
  topic: Topic,
  sender: Text,
  to: Person,
  files: List<File>,
  is_first: Bool,
  share: List<Section>? = none,
  is_too_large: Bool = false,
  earlier: List<Section>,
}

fn Owed.attached(self) -> List<Section>? {
  if @is_too_large { none } else { @share }
}

fn Owed.mark(self, file: File) -> Str {
  share = @share else return ""
  if @is_first { return "" }
  (now, before) = (text_of(sections_of(share, [file])), text_of(sections_of(@earlier, [file])))
  if before.is_empty() { " (new)" } else if before == now { " (unchanged)" } else { " (changed)" }
}

fn Owed.file_lines(self) -> List<Text> { @files.map(file => "  {path_of(file)}{@mark(file)}") }

fn Owed.kind(self) -> Str {
  if @files.is_empty() { "release" } else { "request" }
}

fn Owed.line(self) -> Text {
  size = match @share {
    none => ""
    some(share) => if @is_too_large { ", diff too large" } else { ", {text_of(share).size} bytes" }
  }

  count = if @files.is_empty() { "" } else { " ({@files.size.with_noun("file", "files")}{size})" }
  "{@kind()}: {@to.address()}{count}"
}

// `asked`, `released` and `last_attached` count a held message as sent.
data Model {
  asked: Set<(Topic, Person)> = Set(),
  released: Set<(Topic, Person)> = Set(),
  first_ids: Map<(Topic, Person), Text> = Map(),
  last_attached: Map<(Topic, Person), List<Section>> = Map(),
  held: Owed? = none,
  confirmed: List<Text> = [],
}

fn Model.owed(self, step: Push) -> List<Owed> {
  Person.all.filter_map(to => {
    files = Set.of(step.files()).keys().filter(file => step.owners(file).has(to))
    is_first = not @asked.has((step.topic, to))
    if @released.has((step.topic, to)) or (is_first and files.is_empty()) { return none }
    if to == step.author and not files.is_empty() { return none }
    earlier = @last_attached.get((step.topic, to)) else []
    var owed = Owed { topic: step.topic, sender: step.sender(), to, files, is_first, earlier }
    if not files.is_empty() and step.given is :patch(sections) | :limited_patch(sections, _) {
      share = sections_of(sections, files)
      owed.is_too_large = step.given is :limited_patch(_, limit) and text_of(share).size > limit
      owed.share = share
    }

    owed
  })
}

fn Model.unowned_lines(self, step: Push) -> List<Text> {
  Set.of(step.files()).keys().filter_map(file => {
    people = step.owners(file)
    gone = people.filter(person => @released.has((step.topic, person)))
    if not people.all(person => gone.has(person) or person == step.author) { return none }
    names = gone.map(person => person.address()).join(", ")
    note = match (gone.size < people.size, gone.is_empty()) {
      (false, true) => ""
      (false, false) => " (already released: {names})"
      (true, true) => " (the author's own)"
      (true, false) => " (the author's own; already released: {names})"
    }

    "unowned: {path_of(file)}{note}"
  })
}

// Checks one try at sending a message, and takes what arrived for it out of `mails`.
fn Model.check_try(edit self, owed: Owed, answer: Answer, edit mails: List<Mail>) {
  if not answer.is_delivered { return }
  at = mails.find_where(mail => mail.to == owed.to.address()) else panic("no mail for {owed.to}")
  mail = mails.remove(at)
  expect mail.sender == owed.sender and mail.field("To") == mail.to
  expect mail.field("Subject") == "{if owed.is_first { "" } else { "Re: " }}[review] {owed.topic}"
  expect mail.body().lines()[if owed.is_too_large { 4 } else { 2 }..].map(line => Text(line))
    == owed.file_lines()
  expect mail.body().contains("too large") == owed.is_too_large
  expect mail.attachment()?.utf8_lossy() == owed.attached().map(share => text_of(share))
  expect mail.body().contains("you're released") == owed.files.is_empty()

  id = mail.field("Message-ID") else panic("each message has an id")
  first_id = copy @first_ids.get_or_insert((owed.topic, owed.to), id)
  expect (id == first_id) == owed.is_first
  expect mail.field("In-Reply-To") == if owed.is_first { none } else { some(first_id) }
  if answer is :accept { @confirmed.push(mail.text) }
}

fn run_push(step: Push, options: Str = "") -> (CommandResult, List<Mail>) {
  write_file("OWNERS", step.owners_file())
  for person in Person.all { FakeRelay.set_answer(person.address(), step.answer(person)) }
  earlier_count = FakeRelay.mails().size
  (source, input) = match step.given {
    :list(files) => ("--files-from -", files.map(path_of).join("\n"))
    :patch(sections) => ("--patch -", text_of(sections))
    :limited_patch(sections, limit) => ("--patch - --max-patch {limit}", text_of(sections))
  }

  result = push("{step.topic} --allow-empty {source} {options}", input, from: step.sender())
  (result, copy FakeRelay.mails()[earlier_count..])
}

// A dry run prints the unowned files, then the held message, and then each new one with its files.
fn Model.check_dry_run(self, step: Push) {
  var opening = @unowned_lines(step).map(line => "{line}\n").join("")
  if @held is some(held) { opening.add("would resend: {held.to.address()}\n") }
  messages = @owed(step).map(owed => {
    "{owed.line()}\n" + owed.file_lines().map(line => "{line}\n").join("")
  })

  (result, arrived) = run_push(step, "--dry-run")
  parts = result.stdout.split_text("would send ").map(part => Text(part))
  expect result.exit_code == 0 and arrived.is_empty()
  expect parts[0] == opening and parts[1..].sorted() == messages.sorted()

  // The messages are in the same order as in an outsider's run.
  author = step.author else return
  (by_outsider, _) = run_push(Push { ..step, author: none }, "--dry-run")
  all_parts = by_outsider.stdout.split_text("would send ").map(part => Text(part))
  expect parts[1..]
    == all_parts[1..].filter(part => not part.starts_with("request: {author.address()}"))
}

fn Model.check_push(edit self, step: Push) {
  @check_dry_run(step)
  all_owed = @owed(step)
  var printed = @unowned_lines(step)
  (result, arrived) = run_push(step)
  var mails = arrived

  // A held message goes first, and nothing else is tried until it's confirmed.
  if copy @held is some(held) {
    @check_try(held, step.answer(held.to), edit mails)
    if step.answer(held.to) is :accept {
      printed.push("resent: {held.to.address()}")
      @held = none
    }
  }

  // The spec leaves the order open, so the model takes it from the warnings. A run tries everyone,
  // or else stops at one message, which is then the last one that's reported as tried.
  was_blocked = @held is not none
  var stop_count = 0, untried_count = 0, is_complete = not was_blocked
  for owed in all_owed {
    warning = "review-mail: {owed.kind()} to {owed.to.address()}: "
    if result.stderr.contains("{warning}not tried") {
      untried_count += 1
      continue
    }

    answer = step.answer(owed.to)
    @check_try(owed, answer, edit mails)
    expect not was_blocked and result.stderr.count(warning) == Int(answer is not :accept)
    if answer is :accept { printed.push(owed.line()) } else { is_complete = false }

    if is_unconfirmed(answer) { @held = owed }
    if is_unconfirmed(answer) or answer is :refuse_session { stop_count += 1 }
    if is_unconfirmed(answer) or answer is :accept {
      @asked.add((owed.topic, owed.to))
      @last_attached[(owed.topic, owed.to)] = owed.attached() else []
      if owed.files.is_empty() { @released.add((owed.topic, owed.to)) }
    }
  }

  expect stop_count <= 1 and (untried_count == 0 or was_blocked or stop_count == 1)
  expect mails.is_empty()
  expect result.stdout.lines().map(line => Text(line)).sorted() == printed.sorted()
  expect result.exit_code == if is_complete { 0 } else { 1 }

  expect archived().sorted() == @confirmed.sorted()
}

fn check_series(steps: [Push]) {
  with_tool(() => {
    var model = Model {}
    for step in steps { model.check_push(step) }

    // Once the relay works and the changes are emptied, everyone who was asked is released.
    for topic in Topic.all {
      model.check_push(Push {
        topic,
        author: none,
        by_default: [],
        lines: [],
        given: :list([]),
        troubles: [],
      })
    }

    expect model.released == model.asked and model.held is none
  })
}

test "any series of pushes sends what a plain model says" (steps: List<Push>) with scenarios {
  check_series(steps)
}

// The next two spend all of their inputs on one kind of run.
test "any series of lists sends what the model says" (steps: List<(Push, List<File>)>)
    with scenarios {
  check_series(steps.map(((step, files)) => Push { ..step, given: :list(files) }))
}

test "any series of patches to one change is marked as the model says" (
  lines: List<OwnersLine>,
  steps: List<(Person?, List<Section>, Troubles)>,
) with scenarios {
  check_series(steps.map(((author, sections, troubles)) => {
    given = Given.patch(sections + [Section { spot: :top, edit_made: :rewrite }])
    Push { topic: :fix, author, by_default: [:ann, :bob], lines, given, troubles }
  }))
}

// A way to give some of a change's files.
type Source = operands | list_file | standard_input

// Writes any lists, and returns the arguments and the input that give all of these files.
fn give(groups: [(Source, List<File>)]) -> (Text, Text) {
  var arguments = "", input = ""
  for index, (source, files) in groups {
    list = files.map(file => "{path_of(file)}\n").join("")
    match source {
      :operands => arguments.add(files.map(file => " '{path_of(file)}'").join(""))
      :list_file => {
        write_file("list{index}", list)
        arguments.add(" --files-from list{index}")
      }
      :standard_input => {
        input.add(list)
        arguments.add(" --files-from -")
      }
    }
  }

  (arguments, input)
}

test "however the files are given, each one is reported once" (groups: List<(Source, List<File>)>)
    with scenarios {
  with_tool("*", () => {
    (arguments, input) = give(groups)
    result = push("fix --allow-empty{arguments}", input)
    files = Set.of(groups.flat_map(((_, given)) => given)).keys()
    expect result.exit_code == 0
    expect result.stdout.lines().map(line => Text(line)).sorted()
      == files.map(file => "unowned: {path_of(file)}").sorted()
  })
}

// Returns each list of one to three of these.
fn short_lists<T: Copy>(items: [T]) -> List<List<T>> {
  var lists = List<List<T>>()
  for first in items {
    lists.push([first])
    for second in items {
      lists.push([first, second])
      for third in items { lists.push([first, second, third]) }
    }
  }

  lists
}

test "every short pattern matches the files that the model says" {
  files = short_lists(Name.all).filter_map(names => File.of(names))
  (is_anchored, is_for_folders) = (each(false, true), each(false, true))
  all_parts: List<Part> = [:any_name, :any_c_name, :exactly(:src), :exactly(:notes), :any_depth]
  for parts in short_lists(all_parts).filter_map(list => Parts.of(list)) {
    pattern = Pattern { parts, is_anchored, is_for_folders }
    rule = owners.parse(pattern.written())[0]
    expect (pattern.written(), files.filter(file => rule.pattern.matches(path_of(file))))
      == (pattern.written(), files.filter(file => pattern.matches(file)))
  }
}
