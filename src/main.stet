// The command, which reads a recording, simulates its broadcast and prints a report.
import cli
import file_details
import io
import ./ledger { Ledger }
import ./command_line { Options, read_options, refusal }
import ./plan { Branches }
import ./report
import ./simulation { Outcome }

// Apart from the ledger, nothing is ever saved but the recording that was read, byte for byte.
claim before io.save(_, saved, _) {
  last read_recording(_) returned recording and saved == recording
}

// A copy is only saved where no ledger was seen.
claim before io.save(path, _, _) { last begins_like_ledger(path) returned false }

// A wait with no end makes the library advise ending the other run, which may be sound.
claim before io.update(_, _, wait, _) { wait < forever }

claim never uses files except [files.read, io.save, io.update]
claim never uses io.update except [broadcast_on_ledger]

// A copy has to be a file of its own.
fn overwrites_recording(options: Options) -> Bool {
  options.out is some(out) and io.is_same_file(options.recording.path(), out.path())
}

// The report would end up in the copy, or be replaced by it. A terminal or /dev/null keeps neither.
fn collides_with_report(options: Options) -> Bool {
  options.out is some(out)
    and io.is_same_file("/dev/stdout", out.path())
    and io.stat(out.path())?.kind != :char_device
}

// A pipe or a terminal keeps nothing, so it may both give the recording and take the output.
fn is_recording(options: Options, stream: Path) -> Bool {
  io.is_same_file(stream, options.recording.path()) and io.stat(stream)?.kind == :file
}

// Says what else the ledger's file would be used for, if anything.
fn other_use_of_ledger(options: Options) -> LogLine? {
  path = (try options.ledger).path()
  if io.is_same_file(path, "/dev/stdout") { return "standard output, where the report goes" }

  // Saving through a link creates the file that it leads to.
  target = file_details.resolve_link(path)
  if is_same_place(target, options.recording.path()) { return "the recording itself" }
  if options.out is some(out) and is_same_place(target, file_details.resolve_link(out.path())) {
    return "the same file as --out"
  }

  none
}

// Names are compared as well as files, since the ledger may not exist yet, or another run may be
// replacing it. A pipe has no name to compare.
fn is_same_place(target: Path, other: Path) -> Bool {
  has_name = io.stat(other)?.kind is none | some(:file)
  (has_name and io.is_within(target, other) and io.is_within(other, target))
    or io.is_same_file(target, other)
}

// Fails if the copy would be a folder or a pipe, or has no folder to go in. Any other trouble is
// left for the save to find.
fn check_place_for_copy(path: Path) {
  if io.stat(path) is some(found) {
    if found.kind == :folder { fail io.error(path, :is_folder) }
    if found.kind == :pipe { fail io.error(path, :not_file) }
    return
  }

  // The limits deny a link that leads into a missing folder.
  target = file_details.resolve_link(path) catch io.Error { reason: :denied, .. } {
    fail io.error(path, :missing)
  }

  // A name that ends in a slash can only be a folder's, and there's none.
  if target.display().ends_with("/") { fail io.error(path, :missing) }

  // Unlike a `stat` of the folder, this doesn't need the limits to list it.
  if FileInfo.open_parent(target, :read) is :failed(reason) and reason is :missing | :not_folder {
    fail io.error(path, reason)
  }
}

// A file that can't be read isn't known to be a ledger, and may still be saved over. So this uses
// `read_exact`, which can't time out on one that can.
fn begins_like_ledger(path: Path) -> Bool {
  {
    file = file_details.open_regular_file(path)
    file.read_exact(0, min(file.size(), ledger.max_first_line_size)) is some(start)
      and ledger.has_first_line(start)
  } catch _ {
    false
  }
}

// A file that changes meanwhile is refused, since what was read may be half of each version. A pipe
// changes whenever it's written to, and can only be read as it comes.
fn read_recording(path: Path) -> List<u8> {
  file = io.open(path)
  before = file.stat()
  recording = file.read_all()
  if before.kind == :file and file.stat() != before { fail file.error(:changed) }
  recording
}

fn broadcast(options: Options, master: Frozen<List<u8>>, known: Ledger) -> Outcome {
  // No finding is lost. Each inquiry adds a strike, and a ledger can have only two.
  claim if succeeds {
    result.trust().remembers(known.trust)
      and known.trust.strikes() + result.inquiries().size <= result.trust().strikes() <= 2
  }

  liar = options.lying()
  simulation.run(options.setup(master, known), turn => liar.act(turn))
}

// A failure that came too late to leave the ledger as it was, or may have.
data LateFailure { cause: io.Error, is_ledger_surely_saved: Bool = true }

LateFailure is Shown {
  fn text(self) -> LogLine {
    if @is_ledger_surely_saved {
      "{@cause}; the ledger was saved"
    } else {
      "{@cause}; the ledger may have been saved"
    }
  }
}

// A save can fail after the new ledger has taken the old one's place, so this looks at what's
// there.
fn check_unchanged(path: Path, old_text: [u8]?, new_text: [u8], cause: io.Error) {
  found = some(io.read(path)) catch e {
    if e.reason != :missing { fail LateFailure { cause, is_ledger_surely_saved: false } }
    none
  }

  if found != old_text {
    fail LateFailure { cause, is_ledger_surely_saved: found == new_text }
  }
}

// The wait for a turn on the ledger ended before the run could begin.
data NoTurn { cause: io.Error }

// Other runs on this ledger wait from when it's read until it's saved. The recording is read
// beforehand, since `update` may start again, and a pipe can be read only once. This also returns
// the number of branches that the ledger had, if the run changed it.
fn broadcast_on_ledger(
  options: Options,
  master: Frozen<List<u8>>,
  path: Path,
  wait: Duration,
) -> (Outcome, Branches?) {
  var latest: (Outcome, Branches?)? = none
  var texts: (List<u8>?, Text)? = none
  io.update(path, wait: wait, saved => {
    // What's saved is the record of a run that started from what was read. Only --resize changes
    // the number of branches.
    claim if succeeds {
      any broadcast(_, _, before) returned outcome {
        (saved is none or any ledger.parse(read) returned parsed {
          read == saved
            and identical(parsed.trust, before.trust)
            and before.branch_count == (options.resize else parsed.branch_count)
        })
          and any Ledger.text(after) returned text {
            result == text.bytes
              and after.branch_count == before.branch_count
              and after.branch_count == outcome.setup.branch_count
              and (options.resize is none or options.resize == after.branch_count)
              and outcome.honest.first() is some(branch)
              and identical(after.trust, branch.trust)
          }
      }
    }

    found = if saved is some(text) {
      ledger.parse(text)
    } else {
      Ledger { branch_count: options.branch_count() }
    }

    known = found.resized(options.resize else found.branch_count)
    outcome = broadcast(options, master, known)
    text = Ledger { ..known, trust: outcome.trust() }.text()
    resized_from = if known.branch_count != found.branch_count {
      some(found.branch_count)
    } else {
      none
    }

    latest = (outcome, resized_from)
    texts = (saved, text)
    text.into_bytes()
  }) catch io.Error(cause) {
    if texts is some((old_text, new_text)) {
      check_unchanged(path, old_text, new_text, cause)
    } else if cause.reason == :busy {
      fail NoTurn { cause }
    }

    fail cause
  }

  latest else panic("an update that succeeds has run its closure")
}

// A Duration's `forever` is 31 years, so the second wait is as good as endless.
fn broadcast_in_turn(
  options: Options,
  master: Frozen<List<u8>>,
  path: Path,
) -> (Outcome, Branches?) {
  broadcast_on_ledger(options, master, path, wait: 10s) catch NoTurn(_) {
    Log.line("broadcast: waiting for another run on this ledger")
    broadcast_on_ledger(options, master, path, wait: forever - 1s) catch NoTurn(problem) {
      fail problem.cause
    }
  }
}

fn write_copy_and_report(options: Options, outcome: Outcome, resized_from: Branches?) {
  if outcome.is_intact() and options.out is some(out) { io.save(out.path(), outcome.contents()) }
  text = report.describe(
    outcome,
    shows_source: options.source is not none,
    shows_known: options.ledger is not none,
    resized_from,
  )

  io.with_stdout(print => print(text))
}

fn run(options: Options) -> u8 {
  // Once the ledger has been saved, any failure says so.
  claim if io.update returned _ {
    (succeeds and result != 2) or fails LateFailure { is_ledger_surely_saved: true, .. }
  }

  if overwrites_recording(options) { fail refusal("--out is the recording itself") }

  if collides_with_report(options) {
    fail refusal("--out is standard output, where the report goes")
  }

  if other_use_of_ledger(options) is some(other) { fail refusal("--ledger is {other}") }

  if is_recording(options, "/dev/stdout") {
    // After `>> book 2>&1`, the refusal's own message would spoil the recording.
    if is_recording(options, "/dev/stderr") { return 2 }
    fail refusal("the recording is standard output, where the report goes")
  }

  if options.out is some(out) {
    check_place_for_copy(out.path())
    if begins_like_ledger(out.path()) {
      fail refusal("--out looks like a ledger, which a copy may not replace")
    }
  }

  master = Frozen.of(read_recording(options.recording.path()))
  (outcome, resized_from) = if options.ledger is some(file) {
    broadcast_in_turn(options, master, file.path())
  } else {
    (broadcast(options, master, Ledger { branch_count: options.branch_count() }), none)
  }

  write_copy_and_report(options, outcome, resized_from) catch cause {
    if options.ledger is not none { fail LateFailure { cause } }
    fail cause
  }

  if outcome.is_intact() { 0 } else if outcome.is_complete() { 3 } else { 1 }
}

fn main() -> u8 {
  // Apart from --help, exit code 0 means that every honest branch holds the recording.
  claim if result == 0 {
    last read_recording(_) returned recording and any simulation.run(_, _) returned outcome {
      every branch in outcome.honest { branch.contents == recording }
    }
  }

  run(read_options()) catch e {
    match e {
      cli.Error(problem) => cli.report(problem)
      ledger.Invalid(invalid) => io.report(2, "broadcast: can't use the ledger: {invalid.reason}")
      ledger.CannotClose(problem) => io.report(2, "broadcast: --resize is too small: {problem}")
      io.Error(problem) => io.report(2, "broadcast: {problem}")
      LateFailure(problem) => io.report(2, "broadcast: {problem}")
    }
  }
}
