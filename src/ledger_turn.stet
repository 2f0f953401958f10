// A run's turn on the ledger. Other runs wait from when it reads the ledger until it has saved it.
part of main

// A turn is missed if the wait for it ends before the run could begin.
type LedgerTurn = taken(Run) | missed(io.Error)

// What a turn read, the run that followed from that, and what it has to save.
data Update { old_text: List<u8>?, run: Run, new_text: Text }

// What has become of the ledger by the time that a write fails, and what the message adds for that.
table LedgerState | remark: LogLine {
  unchanged       | ""
  saved           | "; the ledger was saved"
  maybe_saved     | "; the ledger may have been saved"
}

// The ledger, the copy or the report couldn't be written.
data WriteFailure { cause: io.Error, ledger: LedgerState }

WriteFailure is Shown {
  fn text(self) -> LogLine { "{@cause}{@ledger.remark}" }
}

// A Duration's `forever` is 31 years, so the second wait is as good as endless.
fn broadcast_on_ledger(options: Options, master: Frozen<List<u8>>, path: Path) -> Run {
  claim if succeeds { is_run_of(master, result.outcome) }

  var turn = take_turn(options, master, path, wait: 10s)
  if turn is :missed(_) {
    Log.line("broadcast: waiting for another run on this ledger")
    turn = take_turn(options, master, path, wait: forever - 1s)
  }

  match take turn {
    :taken(run) => run
    :missed(cause) => fail cause
  }
}

// The recording is read beforehand, since `io.update` may start again, and a pipe can be read only
// once.
fn take_turn(options: Options, master: Frozen<List<u8>>, path: Path, wait: Duration) -> LedgerTurn {
  // `io.update` has no result, so its closure leaves its work here.
  var latest: Update? = none
  io.update(path, wait: wait, saved => {
    // What's saved is the record of a run that started from what was read. Only --resize changes
    // the number of branches.
    claim if succeeds {
      any broadcast(_, _, before) returned outcome {
        (saved is none or any ledger.parse(read) returned parsed {
          read == saved
            and identical(parsed.trust, before.trust)
            and before.branch_count == (options.resize else parsed.branch_count)
        })
          and any Ledger.text(after) returned text {
            result == text.bytes
              and after.branch_count == before.branch_count
              and after.branch_count == outcome.setup.ring.branch_count
              and (options.resize is none or options.resize == after.branch_count)
              and outcome.honest.first() is some(branch)
              and identical(after.trust, branch.trust)
          }
      }
    }

    update = prepare_update(options, master, saved)
    to_save = copy update.new_text.bytes
    latest = update
    to_save
  }) catch io.Error(cause) {
    if latest is some(update) { fail WriteFailure { cause, ledger: update.read_back(path) } }
    if cause.reason == :busy { return :missed(cause) }
    fail cause
  }

  Update { run, .. } = latest.take() else panic("an update that succeeds has run its closure")
  :taken(run)
}

// Runs the broadcast from what the ledger's file holds, which is none if there's no file yet.
fn prepare_update(options: Options, master: Frozen<List<u8>>, old_text: [u8]?) -> Update {
  found = if old_text is some(text) { ledger.parse(text) } else { new_ledger(options) }
  before = found.resized(options.resize else found.branch_count)
  is_resized = before.branch_count != found.branch_count

  outcome = broadcast(options, master, before)
  new_text = Ledger { ..before, trust: outcome.trust() }.text()
  resized_from = if is_resized { some(found.branch_count) } else { none }
  Update { old_text, run: Run { outcome, resized_from }, new_text }
}

// A save can fail after the new ledger has taken the old one's place, so this looks at what's
// there.
fn Update.read_back(self, path: Path) -> LedgerState {
  found = some(io.read(path)) catch e {
    if e.reason != :missing { return :maybe_saved }
    none
  }

  if found == @old_text {
    :unchanged
  } else if found == @new_text.bytes {
    :saved
  } else {
    :maybe_saved
  }
}
