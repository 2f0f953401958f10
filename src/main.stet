// The command, which reads a recording, simulates its broadcast and prints a report. Only this
// module may use files, so the code that does is in its parts.
part file_checks

import cli
import file_details
import io
import ./ledger { Ledger }
import ./command_line { Options, read_options, refusal }
import ./plan { Branches }
import ./report
import ./simulation { Outcome }

// Apart from the ledger, nothing is ever saved but the recording that was read, byte for byte.
claim before io.save(_, saved, _) {
  last read_recording(_) returned recording and saved == recording
}

// A copy is only saved where no ledger was seen.
claim before io.save(path, _, _) { last begins_like_ledger(path) returned false }

// A wait with no end makes the library advise ending the other run, which may be sound.
claim before io.update(_, _, wait, _) { wait < forever }

claim never uses files except [files.read, io.save, io.update]
claim never uses io.update except [broadcast_on_ledger]

fn broadcast(options: Options, master: Frozen<List<u8>>, known: Ledger) -> Outcome {
  // No finding is lost. Each inquiry adds a strike, and a ledger can have only two.
  claim if succeeds {
    result.trust().remembers(known.trust)
      and known.trust.strikes() + result.inquiries().size <= result.trust().strikes() <= 2
  }

  liar = options.lying()
  simulation.run(options.setup(master, known), turn => liar.act(turn))
}

// A failure that came too late to leave the ledger as it was, or may have.
data LateFailure { cause: io.Error, is_ledger_surely_saved: Bool = true }

LateFailure is Shown {
  fn text(self) -> LogLine {
    if @is_ledger_surely_saved {
      "{@cause}; the ledger was saved"
    } else {
      "{@cause}; the ledger may have been saved"
    }
  }
}

// A save can fail after the new ledger has taken the old one's place, so this looks at what's
// there.
fn check_unchanged(path: Path, old_text: [u8]?, new_text: [u8], cause: io.Error) {
  found = some(io.read(path)) catch e {
    if e.reason != :missing { fail LateFailure { cause, is_ledger_surely_saved: false } }
    none
  }

  if found != old_text {
    fail LateFailure { cause, is_ledger_surely_saved: found == new_text }
  }
}

// The wait for a turn on the ledger ended before the run could begin.
data NoTurn { cause: io.Error }

// Other runs on this ledger wait from when it's read until it's saved. The recording is read
// beforehand, since `update` may start again, and a pipe can be read only once. This also returns
// the number of branches that the ledger had, if the run changed it.
fn broadcast_on_ledger(
  options: Options,
  master: Frozen<List<u8>>,
  path: Path,
  wait: Duration,
) -> (Outcome, Branches?) {
  var latest: (Outcome, Branches?)? = none
  var texts: (List<u8>?, Text)? = none
  io.update(path, wait: wait, saved => {
    // What's saved is the record of a run that started from what was read. Only --resize changes
    // the number of branches.
    claim if succeeds {
      any broadcast(_, _, before) returned outcome {
        (saved is none or any ledger.parse(read) returned parsed {
          read == saved
            and identical(parsed.trust, before.trust)
            and before.branch_count == (options.resize else parsed.branch_count)
        })
          and any Ledger.text(after) returned text {
            result == text.bytes
              and after.branch_count == before.branch_count
              and after.branch_count == outcome.setup.branch_count
              and (options.resize is none or options.resize == after.branch_count)
              and outcome.honest.first() is some(branch)
              and identical(after.trust, branch.trust)
          }
      }
    }

    found = if saved is some(text) {
      ledger.parse(text)
    } else {
      Ledger { branch_count: options.branch_count() }
    }

    known = found.resized(options.resize else found.branch_count)
    outcome = broadcast(options, master, known)
    text = Ledger { ..known, trust: outcome.trust() }.text()
    resized_from = if known.branch_count != found.branch_count {
      some(found.branch_count)
    } else {
      none
    }

    latest = (outcome, resized_from)
    texts = (saved, text)
    text.into_bytes()
  }) catch io.Error(cause) {
    if texts is some((old_text, new_text)) {
      check_unchanged(path, old_text, new_text, cause)
    } else if cause.reason == :busy {
      fail NoTurn { cause }
    }

    fail cause
  }

  latest else panic("an update that succeeds has run its closure")
}

// A Duration's `forever` is 31 years, so the second wait is as good as endless.
fn broadcast_in_turn(
  options: Options,
  master: Frozen<List<u8>>,
  path: Path,
) -> (Outcome, Branches?) {
  broadcast_on_ledger(options, master, path, wait: 10s) catch NoTurn(_) {
    Log.line("broadcast: waiting for another run on this ledger")
    broadcast_on_ledger(options, master, path, wait: forever - 1s) catch NoTurn(problem) {
      fail problem.cause
    }
  }
}

fn write_copy_and_report(options: Options, outcome: Outcome, resized_from: Branches?) {
  if outcome.is_intact() and options.out is some(out) { io.save(out.path(), outcome.contents()) }
  text = report.describe(
    outcome,
    shows_source: options.source is not none,
    shows_known: options.ledger is not none,
    resized_from,
  )

  io.with_stdout(print => print(text))
}

fn run(options: Options) -> u8 {
  // Once the ledger has been saved, any failure says so.
  claim if io.update returned _ {
    (succeeds and result != 2) or fails LateFailure { is_ledger_surely_saved: true, .. }
  }

  check_files(options)
  master = Frozen.of(read_recording(options.recording.path()))
  (outcome, resized_from) = if options.ledger is some(file) {
    broadcast_in_turn(options, master, file.path())
  } else {
    (broadcast(options, master, Ledger { branch_count: options.branch_count() }), none)
  }

  write_copy_and_report(options, outcome, resized_from) catch cause {
    if options.ledger is not none { fail LateFailure { cause } }
    fail cause
  }

  if outcome.is_intact() { 0 } else if outcome.is_complete() { 3 } else { 1 }
}

fn main() -> u8 {
  // Apart from --help, exit code 0 means that every honest branch holds the recording.
  claim if result == 0 {
    last read_recording(_) returned recording and any simulation.run(_, _) returned outcome {
      every branch in outcome.honest { branch.contents == recording }
    }
  }

  run(read_options()) catch e {
    match e {
      cli.Error(problem) => cli.report(problem)
      SilentRefusal(_) => 2
      ledger.Invalid(invalid) => io.report(2, "broadcast: can't use the ledger: {invalid.reason}")
      ledger.CannotClose(problem) => io.report(2, "broadcast: --resize is too small: {problem}")
      io.Error(problem) => io.report(2, "broadcast: {problem}")
      LateFailure(problem) => io.report(2, "broadcast: {problem}")
    }
  }
}
