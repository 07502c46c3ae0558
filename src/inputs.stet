// Reads the command line, and the owners file and the lists or the patch that it names.
import cli
import io
import settings
import ./archive { Folder }
import ./changed_files { FilePath }
import ./messages { Author, Change, ChangeName }
import ./owners { Rule }
import ./patch
import ./planning { has_no_repeats }
import ./relay { Login, Relay }
import ./shares { ByteLimit, Diff }

// Mails each reviewer the changed files that they own.
pub data Options {
  change: ChangeName,                // the change's name, the same in each rerun
  files: List<Text>,                 // all of its files, from the top of the project
  files_from: List<cli.FileOrDash>,  // read more files, one on each line
  patches: List<cli.FileOrDash>,     // just one patch from git diff, in place of the files
  max_patch: ByteLimit = 1_000_000,  // the largest diff to attach to a request
  from: Text,                        // your mail address
  owners: cli.File?,                 // the owners file (default: OWNERS)
  archive: cli.File?,                // the folder for sent.mbox (default: .review-mail)
  relay: settings.Peer?,             // the SMTP relay (default: localhost:25)
  allow_empty: Bool,                 // accept a change with no files, and release everyone
  dry_run: Bool,                     // print who would get what, and send nothing
}

pub Options is cli.Cli {
  change as "CHANGE"
  files as "FILE"
  files_from as "--files-from LIST"
  patches as "--patch FILE"
  max_patch as "--max-patch BYTES"
  from as "--from ADDRESS"
  archive as "--archive DIR"
  dry_run as "-n --dry-run"
}

// Something that the user has to put right before anything can be sent.
pub data InvalidInput { message: Text }

// What a run is asked to do. It's the same for a dry run and a real one.
pub type Inputs {
  pub readonly change: Change,
  pub readonly rules: List<Rule>,
  pub readonly paths: List<FilePath>,
  pub readonly diff: Diff?,
  pub readonly folder: Folder,
}
  claim has_no_repeats(@paths)

pub fn read_inputs(options: Options) -> Inputs {
  // They're for the change that was named, with the owners and the files that were read.
  claim if succeeds {
    result.change.name == options.change
      and Text(result.change.author) == options.from
      and (last read_rules returned read and identical(read, result.rules))
      and read_patch(options) returned result.diff
      and match result.diff {
        some(given) => result.paths == patch.changed_paths(given.sections)
        none => read_paths(options.files, options.files_from) returned result.paths
      }
  }

  claim if succeeds { result.folder.is_default == (options.archive is none) }

  author = Author.of(options.from)
    else fail InvalidInput { message: "--from has to be a mail address, such as ann@example.com" }
  rules = read_rules(options.owners?.path() else "OWNERS")
  diff = read_patch(options)
  paths = match diff {
    some(given) => patch.changed_paths(given.sections)
    none => read_paths(options.files, options.files_from)
  }

  // A command that fails in a pipe gives an empty list too, and a release can't be taken back.
  if paths.is_empty() and not options.allow_empty {
    fail InvalidInput { message: "no files were given (to release everyone, pass --allow-empty)" }
  }

  folder = Folder.chosen_or_default(options.archive?.path())
  Inputs { change: Change { name: options.change, author }, rules, paths, diff, folder }
}

fn read_rules(path: Path) -> List<Rule> {
  text = io.read_text(path) catch e { fail InvalidInput { message: "{e.unquoted()}" } }
  owners.parse(text) catch e { fail InvalidInput { message: "{path.display()}: {e}" } }
}

fn read_list(list: cli.FileOrDash) -> List<FilePath> {
  claim if succeeds { changed_files.parse_list returned result }

  changed_files.parse_list(io.reader_or_stdin(list.path()).read_all())
}

// Returns each file once: the operands, and then each list's, in the order that they were given.
fn read_paths(operands: [Text], lists: [cli.FileOrDash]) -> List<FilePath> {
  claim if succeeds { has_no_repeats(result) }

  // Every list is read. No file that was given is dropped, and no other is added.
  claim if succeeds {
    every list in lists { read_list(list) returned _ }
  }

  claim if succeeds {
    every path: FilePath {
      result.has(path)
        == ((any operand in operands { changed_files.parse_given(operand) returns path })
          or any read_list(_) returned listed { listed.has(path) })
    }
  }

  {
    var paths = operands.map(operand => changed_files.parse_given(operand))
    for list in lists { paths += read_list(list) }
    Set.of(paths).keys()
  } catch e {
    fail InvalidInput { message: "{e}" }
  }
}

// Returns none for a run without --patch.
fn read_patch(options: Options) -> Diff? {
  // A patch is the whole change, so nothing else that names files is ever left unread.
  claim if succeeds {
    match result {
      some(diff) => patch.parse returned diff.sections
        and diff.max_bytes == options.max_patch
        and options.patches.size == 1
        and options.files.is_empty()
        and options.files_from.is_empty()
      none => options.patches.is_empty()
    }
  }

  source = try options.patches.first()
  if options.patches.size > 1 or not options.files.is_empty() or not options.files_from.is_empty() {
    fail InvalidInput { message: "--patch can't go with a file, --files-from or another --patch" }
  }

  text = io.reader_or_stdin(source.path()).read_all() catch e {
    fail InvalidInput { message: "{e.unquoted()}" }
  }

  sections = patch.parse(text) catch e {
    fail InvalidInput { message: "{source.path()?.display() else "standard input"}: {e}" }
  }

  Diff { sections, max_bytes: options.max_patch }
}

pub fn read_relay(options: Options) -> Relay {
  address =
    options.relay else settings.parse_peer("localhost:25") else panic("it's a valid address")
  Relay { address, login: read_login() }
}

fn read_login() -> Login? {
  match (settings.text("REVIEW_MAIL_USER"), settings.secret("REVIEW_MAIL_PASSWORD")) {
    (some(user), some(password)) => Login { user: copy Str(user), password }
    (none, none) => none
    else => fail InvalidInput { message: "a login needs REVIEW_MAIL_USER and REVIEW_MAIL_PASSWORD" }
  }
}
