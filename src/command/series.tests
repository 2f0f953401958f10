// A series of books on one ledger: what it carries from run to run, and what it refuses.
import server/scenarios { CommandResult, read_file, run_command, write_file }
import ./helpers { expect_refusal, recording, recording_hash, two_disputes, with_tool }

test "a ledger carries a dispute to the next book, and an expulsion to the one after"
    with scenarios {
  first = """
    recording: 25 bytes in 1 chunk
    known before: nothing
    rounds: 6 of at most 8
    inquiry in chunk 0: alarm from 1; dispute 1-2
    disputes: 1-2
    expelled: none
    bytes sent: 2,385
      parts: 153
      alarms: 132
      transcripts: 2,100
    honest branches: 0, 1, 3
    agreed contents: 25 bytes, the same as the source's recording
      sha256: {recording_hash}

    """

  second = """
    recording: 25 bytes in 5 chunks
    known before: dispute 1-2
    rounds: 22 of at most 24
    inquiry in chunk 0: alarm from 3; dispute 2-3
    disputes: 1-2, 2-3
    expelled: branch 2, for disputing more peers than could be lying
    bytes sent: 1,069
      parts: 153
      alarms: 374
      transcripts: 542
    honest branches: 0, 1, 3
    agreed contents: 25 bytes, the same as the source's recording
      sha256: {recording_hash}

    """

  third = """
    recording: 25 bytes in 1 chunk
    source: branch 3
    known before: dispute 1-2; dispute 2-3; expelled 2
    rounds: 4 of at most 8
    disputes: 1-2, 2-3
    expelled: branch 2, for disputing more peers than could be lying
    bytes sent: 134
      parts: 68
      alarms: 66
      transcripts: 0
    honest branches: 0, 1, 3
    agreed contents: 25 bytes, the same as the source's recording
      sha256: {recording_hash}

    """

  with_tool(() => {
    expect run_command("book --ledger ledger --liar 2") == CommandResult { stdout: first }
    expect read_file("ledger") == "branches 4\ndispute 1-2\n"
    expect run_command("book --ledger ledger --liar 2 --chunk-size 6")
      == CommandResult { stdout: second }
    expect read_file("ledger") == two_disputes
    expect run_command("book --ledger ledger --source 3 --out copy")
      == CommandResult { stdout: third }
    expect read_file("ledger") == two_disputes and read_file("copy") == recording

    refusal = run_command("book --ledger ledger --liar 3")
    expect refusal.exit_code == 2 and refusal.stdout == "" and refusal.stderr.contains("liar")
    expect read_file("ledger") == two_disputes
  })
}

test "runs that exit with 3 or 1 save the ledger, which gives the number of branches"
    with scenarios {
  spoiled = """
    recording: 25 bytes in 5 chunks
    source: branch 3
    known before: nothing
    rounds: 22 of at most 24
    inquiry in chunk 0: alarm from 0, 1, 2, 4; dispute 3-4
    disputes: 3-4
    expelled: none
    bytes sent: 2,535
      parts: 372
      alarms: 928
      transcripts: 1,235
    honest branches: 0, 1, 2, 4
    agreed contents: 25 bytes, not the same as the lying source's recording
      sha256: 9a8131b712059d3c43b3a2f9180aeb02e59169f4ea564b33bcc84aa509ec637d

    """

  incomplete = """
    recording: 25 bytes in 5 chunks
    source: branch 3
    known before: dispute 3-4
    rounds: 14 of at most 24
    inquiry in chunk 2: alarm from 0, 1, 2, 4; violation by 3
    disputes: 3-4
    expelled: branch 3, for giving no valid transcript
    bytes sent: 1,136
      parts: 144
      alarms: 517
      transcripts: 475
    honest branches: 0, 1, 2, 4
    agreed contents: 12 bytes, incomplete because the source was expelled
      sha256: eb90c23882099ce9f3bab2324095941d7c8d887d88e514d99f75c09a42ed4734

    """

  with_tool(() => {
    expect run_command("book --ledger ledger --branches 5 --source 3 --liar 3 --chunk-size 6")
      == CommandResult { exit_code: 3, stdout: spoiled }
    expect run_command(
      "book --ledger ledger --source 3 --liar 3 --lie silent --from-chunk 2 --chunk-size 6"
    ) == CommandResult { exit_code: 1, stdout: incomplete }
    expect read_file("ledger") == "branches 5\ndispute 3-4\nexpelled 3 no-transcript\n"
  })
}

test "a run with no findings saves the ledger, even for an empty recording" with scenarios {
  with_tool(() => {
    expect run_command("{each("book", "empty")} --ledger ledger --branches 6").exit_code == 0
    expect read_file("ledger") == "branches 6\n"
    expect run_command("book --ledger ledger --source 5").stdout.lines()[2]
      == "known before: nothing"
  })
}

test "with no liar, both ends of an old dispute are honest, and their link stays closed"
    with scenarios {
  with_tool(() => {
    write_file("ledger", "branches 4\ndispute 1-2\n")
    result = run_command("book --ledger ledger --source {each(0..4)} -o copy")
    lines = result.stdout.lines()
    expect lines.has("rounds: 4 of at most 8") and lines.has("honest branches: 0, 1, 2, 3")
    expect lines.has("disputes: 1-2") and not lines.has("  alarms: 132")
    expect read_file("copy") == recording
  })
}

test "once branch 0 is expelled, another has to send the book" with scenarios {
  expected = """
    recording: 25 bytes in 1 chunk
    source: branch 2
    known before: dispute 0-1; expelled 0
    rounds: 4 of at most 8
    disputes: 0-1
    expelled: branch 0, for an alarm that its own transcript doesn't bear out
    bytes sent: 134
      parts: 68
      alarms: 66
      transcripts: 0
    honest branches: 1, 2, 3
    agreed contents: 25 bytes, the same as the source's recording
      sha256: {recording_hash}

    """

  with_tool(() => {
    write_file("ledger", "branches 4\ndispute 0-1\nexpelled 0 false-alarm\n")
    expect run_command("book --ledger ledger --source 2 --liar 0 --out copy")
      == CommandResult { stdout: expected }
    expect read_file("copy") == recording
    expect_refusal(
      "book --ledger ledger",
      "branch 0 was expelled, so choose another to send with --source (see --help)",
    )
  })
}

test "a refusal leaves the ledger and the copy as they were" with scenarios {
  one_dispute = "branches 4\ndispute 1-2\n"
  second_liar = "would be a second liar, since the ledger blames another branch (see --help)"
  with_tool(() => {
    write_file("copy", "an older copy")
    for (before, options, message) in [
      ("", "", "can't use the ledger: it's empty"),
      (one_dispute + "dispute 1-2\n", "", "can't use the ledger: line 3 repeats a dispute"),
      (one_dispute, "--branches 5", "--branches is 5, but the ledger has 4 (see --help)"),
      ("branches 5\n", "--branches 4", "--branches is 4, but the ledger has 5 (see --help)"),
      (
        one_dispute,
        "--source 4",
        "--source has to be less than the number of branches (see --help)",
      ),
      (one_dispute, "--liar 4", "--liar has to be less than the number of branches (see --help)"),
      (one_dispute, "--liar 3", "--liar 3 {second_liar}"),
      (two_disputes, "--liar 3", "--liar 3 {second_liar}"),
      (one_dispute + "expelled 2 false-alarm\n", "--liar 1", "--liar 1 {second_liar}"),
      (
        two_disputes,
        "--source 2",
        "branch 2 was expelled, so choose another to send with --source (see --help)",
      ),
    ] {
      write_file("ledger", before)
      expect_refusal("book --ledger ledger --out copy {options}", message)
      expect read_file("ledger") == before and read_file("copy") == "an older copy"
    }

    for arguments in ["missing", "book --source 4"] {
      expect run_command("{arguments} --ledger new").exit_code == 2 and read_file("new") is none
    }
  })
}

test "a ledger whose last dispute was cut short is refused, and blames nobody" with scenarios {
  with_tool(() => {
    write_file("ledger", "branches 30\ndispute 1-2")
    expect_refusal(
      "book --ledger ledger --out copy",
      "can't use the ledger: its last line has no newline, so it may be cut short",
    )
    expect read_file("ledger") == "branches 30\ndispute 1-2" and read_file("copy") is none
  })
}
