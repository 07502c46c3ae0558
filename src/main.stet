// review-mail CHANGE [FILE...] --from ADDRESS
// review-mail CHANGE --patch FILE --from ADDRESS
//
// Plans a run from its inputs, and shows or sends its messages.
import cli
import io
import ./archive { Archive, peek }
import ./delivery { letter_line, send_letters, warn }
import ./history { History }
import ./inputs { Inputs, InvalidInput, Options, read_inputs, read_relay }
import ./messages
import ./planning { Letter, UnownedFile }
import ./relay { Relay, Transfer }
import ./shares { with_shares }

// Every message goes through `deliver`, whose claims say that it's saved first. It's either one of
// the plan's, or the one that an earlier run left held.
claim never uses Transfer.finish except [delivery.deliver]
claim never uses delivery.deliver except [delivery.send_letter, delivery.finish_earlier_run]
claim never uses delivery.send_letter except [send_letters]
claim never uses send_letters except [send]

// With no rules, a plan would release everyone.
claim before planning.plan(rules, _, _, _) { not rules.is_empty() }

// A dry run and a real one can't plan differently.
claim never uses planning.plan except [prepare]

// Nothing but recovery cuts sent.mbox, and nothing but pending.json and its draft is replaced or
// removed.
claim never uses files except [
  files.read,
  io.lock,
  io.File.lock,
  io.make_folders,
  io.open_appender,
  io.Appender.add,
  io.Appender.sync,
  io.Appender.cut_to,
  io.save,
  io.save_new,
  io.stage,
  io.rename,
  io.remove,
]

claim never uses io.Appender.cut_to except [Archive.recover]
claim never uses io.save except [Archive.save]
claim never uses io.save_new except [Archive.hide_from_git]
claim never uses io.stage except [Archive.hold]
claim never uses io.rename except [Archive.confirm]
claim never uses io.remove except [Archive.hold, Archive.discard_held]

// A held message is only replaced or dropped by the functions whose claims say when.
claim never uses Archive.save except [delivery.deliver, Archive.recover]
claim never uses Archive.confirm except [delivery.deliver]

claim never uses Archive.discard_held except [
  delivery.deliver,
  delivery.send_letter,
  Archive.recover,
]

const exit_not_sent: u8 = 1
const exit_invalid_input: u8 = 2

fn unowned_line(file: UnownedFile) -> Text {
  var reasons = List<Text>()
  if file.is_authors_own { reasons.push("the author's own") }
  if not file.released.is_empty() {
    reasons.push("already released: {file.released.map(owner => Text(owner)).join(", ")}")
  }

  line = "unowned: {file.path.listed()}"
  if reasons.is_empty() { line } else { "{line} ({reasons.join("; ")})" }
}

fn report_unowned(files: [UnownedFile]) {
  claim before Console.print(line) {
    files.get(Console.print.calls.size) is some(file) and line == unowned_line(file)
  }

  claim Console.print.calls.size == files.size

  for file in files { Console.print(unowned_line(file)) }
}

spec fn were_inputs_accepted() -> Bool { read_inputs returned _ and inputs.read_login returned _ }

fn run(options: Options) -> u8 {
  claim before send(_, given) {
    any read_inputs(from) returned read { identical(from, options) and identical(read, given) }
  }

  claim if succeeds and not options.dry_run { (result == 0) == send returned true }

  // Nothing is reported, sent or written until every input has been accepted.
  claim before Console.print(_) { were_inputs_accepted() }
  claim before send(_, _) { were_inputs_accepted() }

  // A dry run sends nothing and writes no file.
  claim if options.dry_run { send never called } else { preview never called }
  claim never uses network except [send]
  claim never uses files except [files.read, io.File.lock, send]

  given = read_inputs(options)
  relay = read_relay(options)  // A dry run refuses half of a login too.
  if options.dry_run {
    preview(given)
    return 0
  }

  if send(relay, given) { 0 } else { exit_not_sent }
}

// Plans the run, reports its unowned files, and returns its letters with their shares of the diff.
fn prepare(given: Inputs, history: History) -> List<Letter> {
  spec planned =
    planning.plan(given.rules, given.paths, history.sent, given.change.author.as_reviewer())
  claim if succeeds {
    with_shares(planned.letters, given.diff, history) returned result
      and report_unowned(planned.unowned) called
  }

  claim if fails { report_unowned never called }

  plan = planning.plan(given.rules, given.paths, history.sent, given.change.author.as_reviewer())
  letters = with_shares(plan.letters, given.diff, history) catch e {
    fail InvalidInput { message: "{e}" }
  }

  report_unowned(plan.unowned)
  letters
}

fn preview(given: Inputs) {
  snapshot = peek(given.folder, given.change.name) catch e { fail InvalidInput { message: "{e}" } }
  letters = prepare(given, snapshot.history)
  if snapshot.to_resend is some(outgoing) { Console.print("would resend: {outgoing.to}") }
  for letter in letters {
    Console.print("would send {letter_line(letter)}")
    for line in messages.file_lines(letter) { Console.print(line) }
  }
}

// Returns whether every message was sent.
fn send(relay: Relay, given: Inputs) -> Bool {
  // It sends the letters that were prepared from these inputs and this change's history.
  claim before send_letters(_, _, about, letters) {
    about == given.change
      and any Archive.history(_, name) returned history {
        name == given.change.name and any prepare(from, found) returned prepared {
          identical(from, given) and identical(found, history) and prepared == letters
        }
      }
  }

  // None of them asks the author to review their own change.
  claim before send_letters(_, _, _, letters) {
    every letter in letters {
      letter.kind is :release or Text(letter.to) != Text(given.change.author).lower_ascii()
    }
  }

  claim if succeeds { result == send_letters returned true }
  claim if fails { report_unowned never called and send_letters never called }

  var archive = Archive.open(given.folder) catch e { fail InvalidInput { message: "{e}" } }
  history = archive.history(given.change.name) catch e { fail InvalidInput { message: "{e}" } }
  letters = prepare(given, history)
  send_letters(relay, edit archive, given.change, letters)
}

// Corrects what std/cli says from an option's type. No option is an output, and --patch is only a
// List so that a second can be refused.
fn help_line(generated: Str) -> Text {
  line = generated.replace("standard input or output", "standard input")
  if line.starts_with("  --patch ") { line.replace(" (can be repeated)", "") } else { line }
}

fn main() -> u8 {
  // Apart from --help and a dry run, it only exits with 0 if every message was sent.
  claim if result == 0 {
    cli.read<Options> failed or preview called or send_letters returned true
  }

  claim if send_letters returned true { result == 0 }

  // After 2, nothing was sent or reported, and no file was added to, cut, replaced or removed.
  claim if result == 2 { Transfer.finish never called }
  claim if result == 2 { report_unowned never called and send_letters never called }
  claim never uses files except [
    files.read,
    io.lock,
    io.File.lock,
    io.make_folders,
    io.open_appender,
    send_letters,
  ]

  // Nobody gets a second letter from a second plan.
  claim send_letters.calls.size <= 1

  options = cli.read<Options>("review-mail", prints_help: false) catch e {
    if e.reason is not :help { return cli.report(e) }
    for line in e.help { Console.print(help_line(line)) }
    return 0
  }

  run(options) catch e {
    match e {
      InvalidInput(invalid) => {
        warn(invalid.message)
        exit_invalid_input
      }
      else => {
        warn("{e}")
        exit_not_sent
      }
    }
  }
}
