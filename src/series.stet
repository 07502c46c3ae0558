// What a reviewer gets over a whole series of runs for one change. This is only for proofs.
import ./changed_files { FilePath }
import ./owners { Reviewer, Rule, owners_of }
import ./planning { Plan, Sent, has_no_repeats, was_released }

// One run: its inputs, the earlier messages that it found, its plan, and the messages that it sent.
pub data Run {
  rules: List<Rule>,
  paths: List<FilePath>,
  author: Reviewer?,
  history: List<Sent>,
  plan: Plan,
  sent: List<Sent>,
}

// A run may send any part of its plan, as when the relay refuses someone or the power fails.
spec fn follows_plan(run: Run) -> Bool {
  run.sent.all_distinct(sent => sent.to) and every sent in run.sent {
    any letter in run.plan.letters { letter.to == sent.to and letter.kind == sent.kind }
  }
}

spec fn is_complete(run: Run) -> Bool {
  every letter in run.plan.letters {
    any sent in run.sent { sent.to == letter.to }
  }
}

// The owners file, the files and the author may change in any way between runs. Each run has to
// find just the messages that the earlier ones sent, which is the archive's job, and is only
// tested.
spec fn is_series(runs: [Run]) -> Bool {
  every at, run in runs {
    has_no_repeats(run.paths)
      and planning.plan(run.rules, run.paths, run.history, run.author) returns _
      and run.plan == planning.plan(run.rules, run.paths, run.history, run.author)
      and follows_plan(run)
      and run.history == mail_of(runs[..at])
  }
}

// Everything that these runs sent, oldest first.
spec fn mail_of(runs: [Run]) -> [Sent] { runs.flat_map(run => run.sent) }

spec fn owns_any(run: Run, reviewer: Reviewer) -> Bool {
  any path in run.paths { owners_of(run.rules, Text(path)).has(reviewer) }
}

spec fn release_count(mail: [Sent], reviewer: Reviewer) -> Int {
  mail.count(sent => sent.to == reviewer and sent.kind is :release)
}

spec fn are_releases_final(mail: [Sent]) -> Bool {
  every later in 0..mail.size {
    every earlier in 0..later {
      if mail[earlier].kind is :release { mail[later].to != mail[earlier].to }
    }
  }
}

// A release notice is the last message that its reviewer gets.
pub proof fn nothing_follows_a_release(runs: [Run]) {
  require is_series(runs)

  claim are_releases_final(mail_of(runs))
}

// If a reviewer who has been mailed owns nothing in a run, and that run sends all of its plan, the
// whole series has exactly one release notice for them.
pub proof fn a_dropped_reviewer_is_released_once(runs: [Run], at: Size, reviewer: Reviewer) {
  require is_series(runs), at < runs.size, is_complete(runs[at])
  require any sent in mail_of(runs[..at]) { sent.to == reviewer }
  require not owns_any(runs[at], reviewer)

  claim release_count(mail_of(runs), reviewer) == 1

  spec run = runs[at]
  mail_around(runs, at)
  prove was_released(run.history, reviewer)
    or any letter in run.plan.letters { letter.to == reviewer }
  prove every letter in run.plan.letters {
    if letter.to == reviewer { letter.kind is :release }
  }

  prove was_released(run.history, reviewer) or was_released(run.sent, reviewer)
  nothing_follows_a_release(runs)
}

// A reviewer who owns a file in every run is never released, and each run but their own plans a
// request for them.
pub proof fn an_owner_is_never_silenced(runs: [Run], reviewer: Reviewer) {
  require is_series(runs), every run in runs { owns_any(run, reviewer) }

  claim release_count(mail_of(runs), reviewer) == 0
  claim every run in runs {
    (any letter in run.plan.letters { letter.to == reviewer and letter.kind is :request })
      == (run.author != reviewer)
  }

  prove every run in runs { not was_released(run.sent, reviewer) }
}

// Once a reviewer's first message has been sent, every later run's letter to them refers to it.
pub proof fn a_thread_never_forks(runs: [Run], first: Size, at: Size) {
  require is_series(runs), at < runs.size, first < mail_of(runs[..at]).size

  spec mail = mail_of(runs)
  claim first < mail.size
  claim if (every earlier in 0..first { mail[earlier].to != mail[first].to }) {
    every letter in runs[at].plan.letters {
      if letter.to == mail[first].to { letter.first_id == mail[first].id }
    }
  }
}

proof fn mail_around(runs: [Run], at: Int) {
  require 0 <= at < runs.size

  claim mail_of(runs) == mail_of(runs[..at]) + runs[at].sent + mail_of(runs[at + 1..])
}
