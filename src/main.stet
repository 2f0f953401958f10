// The command, which reads a recording, simulates its broadcast and prints a report. The limits let
// only this module use files, so the two files below are parts of it, and not modules of their own.
part file_checks, ledger_turn

import cli
import file_details
import io
import ./command_line { Options, read_options, refusal }
import ./ledger { Ledger }
import ./plan { CappedBranchCount }
import ./report
import ./simulation { Outcome }

// Apart from the ledger, nothing is ever saved but the recording that was read, byte for byte.
claim before io.save(_, saved, _) {
  last read_recording(_) returned recording and saved == recording
}

// A copy is only saved where no ledger was seen.
claim before io.save(path, _, _) { last begins_like_ledger(path) returned false }

// A wait with no end makes the library advise ending the other run, which may be sound.
claim before io.update(_, _, wait, _) { wait < forever }

claim never uses files except [files.read, io.save, io.update]
claim never uses io.update except [take_turn]

// A broadcast that has ended. If it changed the ledger's number of branches, `resized_from` is the
// old one.
data Run { outcome: Outcome, resized_from: CappedBranchCount? = none }

// The outcome is one that the simulator gave for this recording.
spec fn is_run_of(master: Frozen<List<u8>>, outcome: Outcome) -> Bool {
  outcome.setup.master == master
    and any simulation.run(_, _) returned simulated { identical(simulated, outcome) }
}

// What a run starts from if it has no ledger, or its ledger doesn't exist yet.
fn new_ledger(options: Options) -> Ledger { Ledger { branch_count: options.branch_count() } }

fn broadcast(options: Options, master: Frozen<List<u8>>, before: Ledger) -> Outcome {
  claim if succeeds { is_run_of(master, result) }

  // No finding is lost. Each inquiry adds a strike, and a ledger can have only two.
  claim if succeeds {
    result.trust().remembers(before.trust)
      and before.trust.strikes() + result.inquiries().size <= result.trust().strikes() <= 2
  }

  liar = options.lying()
  simulation.run(options.setup(master, before), turn => liar.act(turn))
}

fn write_copy_and_report(options: Options, run: Run) {
  if run.outcome.is_intact() and options.out is some(out) {
    io.save(out.path(), run.outcome.contents())
  }

  text = report.describe(
    run.outcome,
    shows_source: options.source is not none,
    shows_known: options.ledger is not none,
    resized_from: run.resized_from,
  )

  io.with_stdout(print => print(text))
}

// Every honest branch holds the recording that was read.
spec fn is_recording_agreed() -> Bool {
  last read_recording(_) returned recording and any simulation.run(_, _) returned outcome {
    every branch in outcome.honest { branch.contents == recording }
  }
}

// Returns 0, 1 or 3, by how the broadcast ends. Anything else is a failure, which main reports.
fn carry_out(options: Options) -> u8 {
  claim if succeeds and result == 0 { is_recording_agreed() }

  // Once the ledger has been saved, any failure says so.
  claim if io.update returned _ {
    (succeeds and result != 2) or fails WriteFailure { ledger: :saved, .. }
  }

  check_files(options)
  master = Frozen.of(read_recording(options.recording.path()))
  run = if options.ledger is some(file) {
    broadcast_on_ledger(options, master, file.path())
  } else {
    Run { outcome: broadcast(options, master, new_ledger(options)) }
  }

  write_copy_and_report(options, run) catch cause {
    fail WriteFailure { cause, ledger: if options.ledger is none { :unchanged } else { :saved } }
  }

  if run.outcome.is_intact() { 0 } else if run.outcome.is_complete() { 3 } else { 1 }
}

fn main() -> u8 {
  // Apart from --help, exit code 0 means that every honest branch holds the recording.
  claim if result == 0 { is_recording_agreed() }

  carry_out(read_options()) catch e {
    match e {
      cli.Error(problem) => cli.report(problem)
      SilentRefusal(_) => 2
      ledger.Invalid(invalid) => io.report(2, "broadcast: can't use the ledger: {invalid.reason}")
      ledger.CannotClose(problem) => io.report(2, "broadcast: --resize is too small: {problem}")
      io.Error(problem) => io.report(2, "broadcast: {problem}")
      WriteFailure(problem) => io.report(2, "broadcast: {problem}")
    }
  }
}
