// The options: their defaults, their limits, their help and which of them go together.
import server/scenarios { CommandResult, read_file, run_command, write_file }
import ./helpers { expect_refusal, looks_like_ledger, recording, recording_hash, with_tool }

test "by default, a chunk has 65,536 bytes" with scenarios {
  with_tool(() => {
    write_file("full", "x".repeat(65_536))
    write_file("over", "x".repeat(65_537))
    expect run_command("full").stdout.lines()[0] == "recording: 65,536 bytes in 1 chunk"
    expect run_command("over").stdout.lines()[0] == "recording: 65,537 bytes in 2 chunks"
  })
}

test "by default, a liar corrupts parts from the first chunk, and its seed is 0" with scenarios {
  with_tool(() => {
    command = "book --chunk-size 2 --liar 2"
    expect run_command(command) == run_command("{command} --lie corrupt --from-chunk 0")
    expect run_command("{command} --lie random") == run_command("{command} --lie random --seed 0")
  })
}

test "a seed repeats its run, and another seed gives another" with scenarios {
  with_tool(() => {
    command = "book --branches 5 --chunk-size 2 --liar 3 --lie random --seed"
    expect run_command("{command} 1") == run_command("{command} 1")
    expect run_command("{command} 1") != run_command("{command} 2")
  })
}

test "options that make no sense are refused" with scenarios {
  with_tool(() => {
    for (options, message) in [
      ("--branches 3", "--branches: has to be at least 4, to outvote a liar"),
      ("--branches 9223372036854775807", "--branches: has to be at most 200"),
      ("--branches 99999999999999999999", "--branches: has to be at least 4 and at most 200"),
      ("--chunk-size 0", "--chunk-size must be at least 1"),
      ("--liar 4", "--liar has to be less than the number of branches"),
      ("--lie silent", "--lie and --from-chunk need --liar"),
      ("--from-chunk 1", "--lie and --from-chunk need --liar"),
      ("--liar 1 --seed 1", "--seed needs --lie random"),
      ("--liar 1 --lie silent --seed 1", "--seed needs --lie random"),
      ("--liar 0 --lie slander", "the source gets no parts to slander"),
      ("--source 2 --liar 2 --lie slander", "the source gets no parts to slander"),
      ("--source 4", "--source has to be less than the number of branches"),
      ("--liar 0 --out ./book", "--out is the recording itself"),
    ] {
      expect_refusal("book {options}", "{message} (see --help)")
    }

    expect read_file("book") == recording
  })
}

test "where several refusals apply, the earliest check gives its own" with scenarios {
  saved = "branches 6\ndispute 1-2\n"
  too_high = "has to be less than the number of branches (see --help)"
  with_tool(() => {
    write_file("ledger", saved)
    for (arguments, message) in [
      ("book --source 4 --liar 4 --out book", "--source {too_high}"),
      ("book --ledger book --out book", "--out is the recording itself (see --help)"),
      ("book --ledger ledger --out ./ledger", "--ledger is the same file as --out (see --help)"),
      ("missing --out ledger", looks_like_ledger),
      ("book --ledger ledger --liar 6", "--liar {too_high}"),
      // With --resize, the number of branches is known before any file is read.
      ("missing --ledger ledger --resize 5 --source 5", "--source {too_high}"),
      ("missing --ledger ledger --branches 5 --source 5", `"missing": no such file or folder`),
      (
        "book --ledger ledger --branches 5 --source 6",
        "--branches is 5, but the ledger has 6 (see --help)",
      ),
    ] {
      expect_refusal(arguments, message)
      expect read_file("ledger") == saved and read_file("book") == recording
    }
  })
}

test "200 branches agree, and 201 are refused" with scenarios {
  expected = """
    recording: 25 bytes in 1 chunk
    rounds: 4 of at most 8
    disputes: none
    expelled: none
    bytes sent: 479,005
      parts: 198,005
      alarms: 281,000
      transcripts: 0
    honest branches: {List.filled_by(200, id => "{id}").join(", ")}
    agreed contents: 25 bytes, the same as the source's recording
      sha256: {recording_hash}

    """

  with_tool(() => {
    expect run_command("book --branches 200") == CommandResult { stdout: expected }
    expect_refusal("book --branches 201", "--branches: has to be at most 200 (see --help)")
  })
}

// The recording is missing, so a number that's accepted gets as far as that, and no further.
test "any number of branches over 200 is refused before the recording is read" (drawn: i128)
    with scenarios {
  with_tool(() => {
    for count in [drawn, drawn % 400, 4, 200, 201, 100_000, Int.max_value(), i128.max_value()] {
      result = run_command("missing --branches {count}")
      expect result.exit_code == 2 and result.stdout == ""
      expect result.stderr.contains("no such file") == (4 <= count <= 200)
      if count > 200 { expect result.stderr.contains(" 200 ") }
    }
  })
}

test "the help gives both ends of the range of branches" with scenarios {
  with_tool(() => {
    help = run_command("--help").stdout.lines()
    expect help.any(line => line.starts_with("  --branches ") and line.contains("(4 to 200)"))
  })
}

test "the help gives the least number that each option takes" with scenarios {
  with_tool(() => {
    option = each("--branches", "--chunk-size", "--source", "--liar", "--from-chunk")
    help = run_command("--help").stdout.lines().first_where(line => line.contains("  {option} "))
    (_, some(rest)) = (help else "").cut('(') else panic("no range in the help")

    // The range is "at least N" or "N to M".
    range = rest.cut(')').0.trim_prefix("at least ")
    least = range.cut(' ').0.to_int() else panic("no number in the help")

    command = "book --liar 1 {option}"
    expect run_command("{command} {least}").exit_code == 0
    for too_few in [least - 1, -1] {
      result = run_command("{command} {too_few}")
      expect result.exit_code == 2 and result.stderr.contains("at least {least}")
    }
  })
}
