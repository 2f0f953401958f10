// Opening and closing branches with --resize.
import server/scenarios { CommandResult, read_file, run_command, write_file }
import ./helpers { expect_refusal, recording, recording_hash, two_disputes, with_tool }

test "a ledger keeps its findings as branches open and close" with scenarios {
  grown = """
    recording: 25 bytes in 1 chunk
    known before: dispute 1-2
    resized: from 4 to 6 branches
    rounds: 6 of at most 8
    inquiry in chunk 0: alarm from 3; dispute 2-3
    disputes: 1-2, 2-3
    expelled: branch 2, for disputing more peers than could be lying
    bytes sent: 4,518
      parts: 253
      alarms: 264
      transcripts: 4,001
    honest branches: 0, 1, 3, 4, 5
    agreed contents: 25 bytes, the same as the source's recording
      sha256: {recording_hash}

    """

  six = """
    recording: 25 bytes in 1 chunk
    source: branch 5
    known before: dispute 1-2; dispute 2-3; expelled 2
    rounds: 4 of at most 8
    disputes: 1-2, 2-3
    expelled: branch 2, for disputing more peers than could be lying
    bytes sent: 364
      parts: 176
      alarms: 188
      transcripts: 0
    honest branches: 0, 1, 3, 4, 5
    agreed contents: 25 bytes, the same as the source's recording
      sha256: {recording_hash}

    """

  shrunk = """
    recording: 25 bytes in 1 chunk
    source: branch 4
    known before: dispute 1-2; dispute 2-3; expelled 2
    resized: from 6 to 5 branches
    rounds: 4 of at most 8
    disputes: 1-2, 2-3
    expelled: branch 2, for disputing more peers than could be lying
    bytes sent: 237
      parts: 117
      alarms: 120
      transcripts: 0
    honest branches: 0, 1, 3, 4
    agreed contents: 25 bytes, the same as the source's recording
      sha256: {recording_hash}

    """

  five = """
    recording: 25 bytes in 1 chunk
    known before: dispute 1-2; dispute 2-3; expelled 2
    rounds: 4 of at most 8
    disputes: 1-2, 2-3
    expelled: branch 2, for disputing more peers than could be lying
    bytes sent: 237
      parts: 117
      alarms: 120
      transcripts: 0
    honest branches: 0, 1, 3, 4
    agreed contents: 25 bytes, the same as the source's recording
      sha256: {recording_hash}

    """

  findings = "dispute 1-2\ndispute 2-3\nexpelled 2 disputes\n"
  with_tool(() => {
    write_file("ledger", "branches 4\ndispute 1-2\n")
    expect run_command("book --ledger ledger --resize 6 --liar 2")
      == CommandResult { stdout: grown }
    expect read_file("ledger") == "branches 6\n{findings}"
    expect run_command("book --ledger ledger --source 5") == CommandResult { stdout: six }
    expect run_command("book --ledger ledger --resize 5 --source 4 --out copy")
      == CommandResult { stdout: shrunk }
    expect read_file("ledger") == "branches 5\n{findings}" and read_file("copy") == recording
    expect_refusal(
      "book --ledger ledger --resize 4 --source 4",
      "--source has to be less than the number of branches (see --help)",
    )
    expect read_file("ledger") == "branches 5\n{findings}"
    expect run_command("book --ledger ledger --resize 5") == CommandResult { stdout: five }
    expect read_file("ledger") == "branches 5\n{findings}"
  })
}

test "with no ledger yet, --resize starts one, and reports no resize" with scenarios {
  expected = """
    recording: 25 bytes in 1 chunk
    known before: nothing
    rounds: 4 of at most 8
    disputes: none
    expelled: none
    bytes sent: 408
      parts: 208
      alarms: 200
      transcripts: 0
    honest branches: 0, 1, 2, 3, 4
    agreed contents: 25 bytes, the same as the source's recording
      sha256: {recording_hash}

    """

  with_tool(() => {
    expect run_command("book --ledger ledger --resize 5") == CommandResult { stdout: expected }
    expect read_file("ledger") == "branches 5\n"
  })
}

// The liar may be one of the new branches, and the run may end with 0, 1 or 3.
test "a resized run is the run on a ledger that had that number all along, but for one line"
    with scenarios {
  findings = each("", "dispute 0-3\n", "dispute 0-2\nexpelled 2 false-alarm\n")
  count = each(4, 5, 6)
  last = count - 1
  with_tool(() => {
    for options in [
      "",
      "--source {last} --liar 0",
      "--source {last} --liar {last}",
      "--source {last} --liar {last} --lie silent",
    ] {
      command = "book --chunk-size 6 {options} --ledger"
      write_file("model", "branches {count}\n{findings}")
      model = run_command("{command} model --branches {count}")

      before = "branches 5\n{findings}"
      write_file("ledger", before)
      resized = if count == 5 { "" } else { "resized: from 5 to {count} branches\n" }
      expect run_command("{command} ledger --resize {count}")
        == CommandResult { ..model, stdout: model.stdout.replace("rounds: ", "{resized}rounds: ") }

      if model.exit_code == 2 {
        expect read_file("ledger") == before
      } else {
        expect read_file("ledger") == read_file("model")
        expect run_command("book --ledger ledger --branches {count} --source 1").exit_code == 0
      }
    }
  })
}

test "a resize that's refused leaves the ledger and the copy as they were" with scenarios {
  too_high = "has to be less than the number of branches (see --help)"
  loses = "--resize is too small: closing branch 5 would lose the ledger's findings about it"
  with_tool(() => {
    write_file("copy", "an older copy")
    expect_refusal("book --resize 6 --out copy", "--resize needs --ledger (see --help)")
    for (before, options, message) in [
      ("branches 6\n", "6 --branches 6", "--resize can't be given with --branches (see --help)"),
      ("branches 6\n", "3", "--resize: has to be at least 4, to outvote a liar (see --help)"),
      ("branches 6\n", "201", "--resize: has to be at most 200 (see --help)"),
      (
        "branches 6\n",
        "99999999999999999999",
        "--resize: has to be at least 4 and at most 200 (see --help)",
      ),
      ("branches 6\n", "5 --source 5", "--source {too_high}"),
      ("branches 6\ndispute 1-5\n", "5 --liar 5", "--liar {too_high}"),
      (
        "branches 4\ndispute 1-5\n",
        "6",
        "can't use the ledger: it names a branch that doesn't exist",
      ),
      (
        "branches 4\ndispute 1-2\n",
        "6 --liar 5",
        "--liar 5 would be a second liar, since the ledger blames another branch (see --help)",
      ),
      (
        two_disputes,
        "6 --source 2",
        "branch 2 was expelled, so choose another to send with --source (see --help)",
      ),
      ("branches 6\ndispute 1-5\n", "5", loses),
      ("branches 6\ndispute 1-2\ndispute 2-5\nexpelled 2 disputes\n", "5 --liar 2", loses),
      ("branches 6\nexpelled 5 false-alarm\n", "4", loses),
    ] {
      write_file("ledger", before)
      expect_refusal("book --ledger ledger --out copy --resize {options}", message)
      expect read_file("ledger") == before and read_file("copy") == "an older copy"
    }
  })
}

test "a branch that a run has expelled can't then be closed" with scenarios {
  expected = """
    recording: 25 bytes in 3 chunks
    known before: nothing
    rounds: 14 of at most 16
    inquiry in chunk 1: alarm from 4; violation by 4
    disputes: none
    expelled: branch 4, for an alarm that its own transcript doesn't bear out
    bytes sent: 2,605
      parts: 310
      alarms: 520
      transcripts: 1,775
    honest branches: 0, 1, 2, 3
    agreed contents: 25 bytes, the same as the source's recording
      sha256: {recording_hash}

    """

  with_tool(() => {
    expect run_command(
      "book --ledger ledger --branches 5 --chunk-size 10 --liar 4 --lie false-alarm --from-chunk 1"
    ) == CommandResult { stdout: expected }
    expect_refusal(
      "book --ledger ledger --resize 4",
      "--resize is too small: closing branch 4 would lose the ledger's findings about it",
    )
    expect read_file("ledger") == "branches 5\nexpelled 4 false-alarm\n"
  })
}
