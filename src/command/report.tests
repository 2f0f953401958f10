// What the report says of each kind of run.
import server/scenarios { CommandResult, read_file, run_command, write_file }
import ./helpers { empty_hash, recording, recording_hash, with_tool }

test "the report shows each inquiry, the bytes sent and what was agreed" with scenarios {
  expected = """
    recording: 25 bytes in 5 chunks
    rounds: 24 of at most 24
    inquiry in chunk 1: alarm from 1; dispute 1-2
    inquiry in chunk 2: alarm from 3; dispute 2-3
    disputes: 1-2, 2-3
    expelled: branch 2, for disputing more peers than could be lying
    bytes sent: 2,051
      parts: 223
      alarms: 506
      transcripts: 1,322
    honest branches: 0, 1, 3
    agreed contents: 25 bytes, the same as the source's recording
      sha256: {recording_hash}

    """

  with_tool(() => {
    expect run_command("book --chunk-size 6 --liar 2 --from-chunk 1 --out copy")
      == CommandResult { stdout: expected }
    expect read_file("copy") == recording
  })
}

test "with no options, four branches agree and nobody lies" with scenarios {
  expected = """
    recording: 25 bytes in 1 chunk
    rounds: 4 of at most 8
    disputes: none
    expelled: none
    bytes sent: 285
      parts: 153
      alarms: 132
      transcripts: 0
    honest branches: 0, 1, 2, 3
    agreed contents: 25 bytes, the same as the source's recording
      sha256: {recording_hash}

    """

  with_tool(() => {
    expect run_command("book") == CommandResult { stdout: expected }
  })
}

test "the report gives the grounds for each kind of expulsion" with scenarios {
  with_tool(() => {
    for (lie, grounds) in [
      ("corrupt", "for disputing more peers than could be lying"),
      ("silent", "for giving no valid transcript"),
      ("false-alarm", "for an alarm that its own transcript doesn't bear out"),
      // No named lie hides a mismatch, but this seed does.
      ("random --seed 14", "for keeping quiet about a mismatch in its own transcript"),
    ] {
      result = run_command("book --chunk-size 6 --liar 2 --lie {lie}")
      expect result.stdout.contains("\nexpelled: branch 2, {grounds}\n")
    }
  })
}

test "a long run among more branches lists them all, and counts its rounds" with scenarios {
  with_tool(() => {
    write_file("long", "x".repeat(250))
    lines = run_command("long --branches 6 --chunk-size 1 --liar 2").stdout.lines()
    expect lines.has("honest branches: 0, 1, 3, 4, 5")
    expect lines.has("rounds: 1,004 of at most 1,004")
  })
}

test "an empty recording takes no rounds" with scenarios {
  with_tool(() => {
    result = run_command("empty --liar 0 -o copy")
    expect result.exit_code == 0 and result.stdout.contains("rounds: 0 of")
    expect read_file("copy") == ""
  })
}

test "a chosen source is named on the second line, even if it's branch 0" with scenarios {
  source = each(0..4)
  with_tool(() => {
    var expected = run_command("book").stdout.lines().map(line => "{line}\n")
    expected.insert(1, "source: branch {source}\n")
    expect run_command("book --source {source} -o copy")
      == CommandResult { stdout: expected.join("") }
    expect read_file("copy") == recording
  })
}

test "victims are picked round the ring, and reported by their own numbers" with scenarios {
  expected = """
    recording: 25 bytes in 5 chunks
    source: branch 2
    rounds: 24 of at most 24
    inquiry in chunk 0: alarm from 0; dispute 0-3
    inquiry in chunk 1: alarm from 0; dispute 0-1
    disputes: 0-3, 0-1
    expelled: branch 0, for disputing more peers than could be lying
    bytes sent: 1,890
      parts: 188
      alarms: 440
      transcripts: 1,262
    honest branches: 1, 2, 3
    agreed contents: 25 bytes, the same as the source's recording
      sha256: {recording_hash}

    """

  with_tool(() => {
    expect run_command("book --chunk-size 6 --source 2 --liar 0 --lie slander")
      == CommandResult { stdout: expected }
  })
}

test "a two-faced branch is outvoted, and the report shows no finding" with scenarios {
  expected = """
    recording: 25 bytes in 3 chunks
    rounds: 12 of at most 16
    disputes: none
    expelled: none
    bytes sent: 952
      parts: 352
      alarms: 600
      transcripts: 0
    honest branches: 0, 1, 2, 4
    agreed contents: 25 bytes, the same as the source's recording
      sha256: {recording_hash}

    """

  with_tool(() => {
    expect run_command("book --branches 5 --chunk-size 10 --liar 3 --lie two-faced")
      == CommandResult { stdout: expected }
  })
}

test "a dealt part that's a byte too long isn't relayed" with scenarios {
  expected = """
    recording: 25 bytes in 1 chunk
    rounds: 6 of at most 8
    inquiry in chunk 0: alarm from 1, 2, 3; dispute 0-1
    disputes: 0-1
    expelled: none
    bytes sent: 1,884
      parts: 120
      alarms: 132
      transcripts: 1,632
    honest branches: 1, 2, 3
    agreed contents: 25 bytes, the same as the source's recording
      sha256: {recording_hash}

    """

  with_tool(() => {
    expect run_command("book --liar 0 --lie random --seed 972")
      == CommandResult { stdout: expected }
  })
}

test "a transcript that's a byte too long isn't echoed" with scenarios {
  expected = """
    recording: 25 bytes in 1 chunk
    rounds: 6 of at most 8
    inquiry in chunk 0: alarm from 1, 2, 3; violation by 0
    disputes: none
    expelled: branch 0, for giving no valid transcript
    bytes sent: 1,608
      parts: 102
      alarms: 132
      transcripts: 1,374
    honest branches: 1, 2, 3
    agreed contents: 0 bytes, incomplete because the source was expelled
      sha256: {empty_hash}

    """

  with_tool(() => {
    expect run_command("book --liar 0 --lie random --seed 518")
      == CommandResult { exit_code: 1, stdout: expected }
  })
}
