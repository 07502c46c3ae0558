// review-mail CHANGE [FILE...] --from ADDRESS
// review-mail CHANGE --patch FILE --from ADDRESS
//
// Reads the command line and the inputs, plans the run, and sends its messages.
import cli
import io
import settings
import ./archive { Archive, peek }
import ./changed_files { FilePath }
import ./delivery { letter_line, send_letters, warn }
import ./messages { Author, Change, ChangeName }
import ./owners { Rule }
import ./patch
import ./planning { UnownedFile, has_no_repeats }
import ./relay { Login, Relay, Transfer }
import ./shares { ByteLimit, Diff, with_shares }

// Every message goes through `deliver`, whose claims say that it's saved first. It's either one of
// the plan's, or the one that an earlier run left held.
claim never uses Transfer.finish except [delivery.deliver]
claim never uses delivery.deliver except [delivery.send_letter, delivery.finish_earlier_run]
claim never uses delivery.send_letter except [send_letters]
claim never uses send_letters except [send]

// With no rules, a plan would release everyone.
claim before planning.plan(rules, _, _, _) { not rules.is_empty() }

// Nothing but recovery cuts sent.mbox, and nothing but pending.json and its draft is replaced or
// removed.
claim never uses files except [
  files.read,
  io.lock,
  io.File.lock,
  io.make_folders,
  io.open_appender,
  io.Appender.add,
  io.Appender.sync,
  io.Appender.cut_to,
  io.save,
  io.save_new,
  io.stage,
  io.rename,
  io.remove,
]

claim never uses io.Appender.cut_to except [Archive.recover]
claim never uses io.save except [Archive.save]
claim never uses io.save_new except [Archive.hide_from_git]
claim never uses io.stage except [Archive.hold]
claim never uses io.rename except [Archive.confirm]
claim never uses io.remove except [Archive.hold, Archive.discard_held]

// A held message is only replaced or dropped by the functions whose claims say when.
claim never uses Archive.save except [delivery.deliver, Archive.recover]
claim never uses Archive.confirm except [delivery.deliver]

claim never uses Archive.discard_held except [
  delivery.deliver,
  delivery.send_letter,
  Archive.recover,
]

// Mails each reviewer the changed files that they own.
data Options {
  change: ChangeName,                // the change's name, the same in each rerun
  files: List<Text>,                 // all of its files, from the top of the project
  files_from: List<cli.FileOrDash>,  // read more files, one on each line
  patches: List<cli.FileOrDash>,     // just one patch from git diff, in place of the files
  max_patch: ByteLimit = 1_000_000,  // the largest diff to attach to a request
  from: Text,                        // your mail address
  owners: cli.File?,                 // the owners file (default: OWNERS)
  archive: cli.File?,                // the folder for sent.mbox (default: .review-mail)
  relay: settings.Peer?,             // the SMTP relay (default: localhost:25)
  allow_empty: Bool,                 // accept a change with no files, and release everyone
  dry_run: Bool,                     // print who would get what, and send nothing
}

Options is cli.Cli {
  change as "CHANGE"
  files as "FILE"
  files_from as "--files-from LIST"
  patches as "--patch FILE"
  max_patch as "--max-patch BYTES"
  from as "--from ADDRESS"
  archive as "--archive DIR"
  dry_run as "-n --dry-run"
}

// Something that the user has to put right before anything can be sent.
data InvalidInput { message: Text }

const exit_not_sent: u8 = 1
const exit_invalid_input: u8 = 2

fn read_rules(path: Path) -> List<Rule> {
  text = io.read_text(path) catch e { fail InvalidInput { message: "{e.unquoted()}" } }
  owners.parse(text) catch e { fail InvalidInput { message: "{path.display()}: {e}" } }
}

fn read_list(list: cli.FileOrDash) -> List<FilePath> {
  claim if succeeds { changed_files.parse_list returned result }

  changed_files.parse_list(io.reader_or_stdin(list.path()).read_all())
}

// Returns each file once: the operands, and then each list's, in the order that they were given.
fn read_paths(operands: [Text], lists: [cli.FileOrDash]) -> List<FilePath> {
  claim if succeeds { has_no_repeats(result) }

  // Every list is read. No file that was given is dropped, and no other is added.
  claim if succeeds {
    every list in lists { read_list(list) returned _ }
  }

  claim if succeeds {
    every path: FilePath {
      result.has(path)
        == ((any operand in operands { changed_files.parse_given(operand) returns path })
          or any read_list(_) returned listed { listed.has(path) })
    }
  }

  {
    var paths = operands.map(operand => changed_files.parse_given(operand))
    for list in lists { paths += read_list(list) }
    Set.of(paths).keys()
  } catch e {
    fail InvalidInput { message: "{e}" }
  }
}

// Returns none for a run without --patch.
fn read_patch(options: Options) -> Diff? {
  // A patch is the whole change, so nothing else that names files is ever left unread.
  claim if succeeds {
    match result {
      some(diff) => patch.parse returned diff.sections
        and diff.max_bytes == options.max_patch
        and options.patches.size == 1
        and options.files.is_empty()
        and options.files_from.is_empty()
      none => options.patches.is_empty()
    }
  }

  source = try options.patches.first()
  if options.patches.size > 1 or not options.files.is_empty() or not options.files_from.is_empty() {
    fail InvalidInput { message: "--patch can't go with a file, --files-from or another --patch" }
  }

  text = io.reader_or_stdin(source.path()).read_all() catch e {
    fail InvalidInput { message: "{e.unquoted()}" }
  }

  sections = patch.parse(text) catch e {
    fail InvalidInput { message: "{source.path()?.display() else "standard input"}: {e}" }
  }

  Diff { sections, max_bytes: options.max_patch }
}

fn read_login() -> Login? {
  match (settings.text("REVIEW_MAIL_USER"), settings.secret("REVIEW_MAIL_PASSWORD")) {
    (some(user), some(password)) => Login { user: copy Str(user), password }
    (none, none) => none
    else => fail InvalidInput { message: "a login needs REVIEW_MAIL_USER and REVIEW_MAIL_PASSWORD" }
  }
}

fn unowned_line(file: UnownedFile) -> Text {
  var reasons = List<Text>()
  if file.is_authors_own { reasons.push("the author's own") }
  if not file.released.is_empty() {
    reasons.push("already released: {file.released.map(owner => Text(owner)).join(", ")}")
  }

  line = "unowned: {file.path.listed()}"
  if reasons.is_empty() { line } else { "{line} ({reasons.join("; ")})" }
}

fn report_unowned(files: [UnownedFile]) {
  claim before Console.print(line) {
    files.get(Console.print.calls.size) is some(file) and line == unowned_line(file)
  }

  claim Console.print.calls.size == files.size

  for file in files { Console.print(unowned_line(file)) }
}

spec fn were_inputs_accepted() -> Bool {
  read_rules returned _
    and (read_patch returned some(_) or read_paths returned _)
    and read_login returned _
}

fn run(options: Options) -> u8 {
  // It sends for the change that was named, by the owners and the files that were read.
  claim before send(_, _, _, change, rules, paths, diff) {
    change.name == options.change
      and Text(change.author) == options.from
      and (last read_rules returned read and identical(read, rules))
      and read_patch(options) returned diff
      and match diff {
        some(given) => paths == patch.changed_paths(given.sections)
        none => read_paths(options.files, options.files_from) returned paths
      }
  }

  claim before send(_, _, is_default, _, _, _, _) { is_default == (options.archive is none) }
  claim if succeeds and not options.dry_run { (result == 0) == send returned true }

  // Nothing is reported, sent or written until every input has been accepted.
  claim before Console.print(_) { were_inputs_accepted() }
  claim before send(_, _, _, _, _, _, _) { were_inputs_accepted() }

  // A dry run sends nothing and writes no file.
  claim if options.dry_run { send never called } else { preview never called }
  claim never uses network except [send]
  claim never uses files except [files.read, io.File.lock, send]

  author = Author.of(options.from)
    else fail InvalidInput { message: "--from has to be a mail address, such as ann@example.com" }
  change = Change { name: options.change, author }
  rules = read_rules(options.owners?.path() else "OWNERS")
  diff = read_patch(options)
  paths = match diff {
    some(given) => patch.changed_paths(given.sections)
    none => read_paths(options.files, options.files_from)
  }

  // A command that fails in a pipe gives an empty list too, and a release can't be taken back.
  if paths.is_empty() and not options.allow_empty {
    fail InvalidInput { message: "no files were given (to release everyone, pass --allow-empty)" }
  }

  login = read_login()
  folder: Path = options.archive?.path() else ".review-mail"
  if options.dry_run {
    preview(folder, change, rules, paths, diff)
    return 0
  }

  address =
    options.relay else settings.parse_peer("localhost:25") else panic("it's a valid address")
  relay = Relay { address, login }
  is_default_folder = options.archive is none
  if send(relay, folder, is_default_folder, change, rules, paths, diff) { 0 } else { exit_not_sent }
}

fn preview(folder: Path, change: Change, rules: [Rule], paths: [FilePath], diff: Diff?) {
  proved require has_no_repeats(paths)

  snapshot = peek(folder, change.name) catch e { fail InvalidInput { message: "{e}" } }
  plan = planning.plan(rules, paths, snapshot.history.sent, change.author.as_reviewer())
  letters = with_shares(plan.letters, diff, snapshot.history) catch e {
    fail InvalidInput { message: "{e}" }
  }

  report_unowned(plan.unowned)
  if snapshot.to_resend is some(outgoing) { Console.print("would resend: {outgoing.to}") }
  for letter in letters {
    Console.print("would send {letter_line(letter)}")
    for line in messages.file_lines(letter) { Console.print(line) }
  }
}

// Returns whether every message was sent.
fn send(
  relay: Relay,
  folder: Path,
  is_default_folder: Bool,
  change: Change,
  rules: [Rule],
  paths: [FilePath],
  diff: Diff?,
) -> Bool {
  proved require has_no_repeats(paths)

  // The plan is made from this change's messages in the archive. Its unowned files are reported,
  // and then its letters are sent.
  spec author = change.author.as_reviewer()
  claim before send_letters(_, _, about, letters) {
    about == change
      and any Archive.history(_, name) returned history {
        name == change.name
          and with_shares(
            planning.plan(rules, paths, history.sent, author).letters,
            diff,
            history,
          ) returned letters
          and report_unowned(planning.plan(rules, paths, history.sent, author).unowned) called
      }
  }

  // None of them asks the author to review their own change.
  claim before send_letters(_, _, _, letters) {
    every letter in letters {
      letter.kind is :release or Text(letter.to) != Text(change.author).lower_ascii()
    }
  }

  claim if succeeds { result == send_letters returned true }

  var archive = Archive.open(folder, is_default_folder) catch e {
    fail InvalidInput { message: "{e}" }
  }

  history = archive.history(change.name) catch e { fail InvalidInput { message: "{e}" } }
  plan = planning.plan(rules, paths, history.sent, change.author.as_reviewer())
  letters = with_shares(plan.letters, diff, history) catch e {
    fail InvalidInput { message: "{e}" }
  }

  report_unowned(plan.unowned)
  send_letters(relay, edit archive, change, letters)
}

// Corrects what std/cli says from an option's type. No option is an output, and --patch is only a
// List so that a second can be refused.
fn help_line(generated: Str) -> Text {
  line = generated.replace("standard input or output", "standard input")
  if line.starts_with("  --patch ") { line.replace(" (can be repeated)", "") } else { line }
}

fn main() -> u8 {
  // Apart from --help and a dry run, it only exits with 0 if every message was sent.
  claim if result == 0 {
    cli.read<Options> failed or preview called or send_letters returned true
  }

  claim if send_letters returned true { result == 0 }

  // After 2, nothing was sent or reported, and no file was added to, cut, replaced or removed.
  claim if result == 2 { Transfer.finish never called }
  claim if result == 2 { report_unowned never called and send_letters never called }
  claim never uses files except [
    files.read,
    io.lock,
    io.File.lock,
    io.make_folders,
    io.open_appender,
    send_letters,
  ]

  // Nobody gets a second letter from a second plan.
  claim send_letters.calls.size <= 1

  options = cli.read<Options>("review-mail", prints_help: false) catch e {
    if e.reason is not :help { return cli.report(e) }
    for line in e.help { Console.print(help_line(line)) }
    return 0
  }

  run(options) catch e {
    match e {
      InvalidInput(invalid) => {
        warn(invalid.message)
        exit_invalid_input
      }
      else => {
        warn("{e}")
        exit_not_sent
      }
    }
  }
}
