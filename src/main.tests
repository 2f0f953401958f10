// How a run ends: its exit code, and whether it saves a copy. The other tests of the whole command
// are in command/, by topic.
import codec
import sha256
import server/scenarios { CommandResult, read_file, run_command, write_file }
import ./command/helpers { empty_hash, recording, recording_hash, with_tool }

test "an empty recording replaces an older copy, even if its source is silent" with scenarios {
  expected = """
    recording: 0 bytes in 0 chunks
    rounds: 0 of at most 4
    disputes: none
    expelled: none
    bytes sent: 0
      parts: 0
      alarms: 0
      transcripts: 0
    honest branches: 1, 2, 3
    agreed contents: 0 bytes, the same as the source's recording
      sha256: {empty_hash}

    """

  with_tool(() => {
    write_file("copy", "an older copy")
    expect run_command("empty --liar 0 --lie silent --out copy")
      == CommandResult { stdout: expected }
    expect read_file("copy") == ""
  })
}

test "an incomplete recording exits with 1, and isn't saved" with scenarios {
  with_tool(() => {
    result = run_command("book --chunk-size 6 --liar 0 --lie silent --from-chunk 2 -o copy")
    expect result.exit_code == 1
    expect result.stdout.contains("inquiry in chunk 2: alarm from 1, 2, 3; violation by 0\n")
    expect result.stdout.contains("expelled: branch 0, for giving no valid transcript\n")
    expect result.stdout.contains("12 bytes, incomplete because the source was expelled\n")
    expect read_file("copy") is none
  })
}

test "what's reported is what was agreed, even if the source changed it" with scenarios {
  with_tool(() => {
    result = run_command("book --chunk-size 12 --liar 0 -o copy")
    expect result.exit_code == 3 and read_file("copy") is none
    expect result.stdout.contains("25 bytes, not the same as the lying source's recording\n")

    // After the first chunk, peer 2's part begins one too high, so the rebuilt part is one too low.
    digest = codec.hex(sha256.sha256("It was the bdst of!times-"))
    expect result.stdout.ends_with("  sha256: {digest}\n")
  })
}

test "a recording that the source changed exits with 3, and leaves the older copy" with scenarios {
  expected = """
    recording: 25 bytes in 5 chunks
    rounds: 22 of at most 24
    inquiry in chunk 0: alarm from 1, 2, 3; dispute 0-1
    disputes: 0-1
    expelled: none
    bytes sent: 1,571
      parts: 219
      alarms: 572
      transcripts: 780
    honest branches: 1, 2, 3
    agreed contents: 25 bytes, not the same as the lying source's recording
      sha256: 676ac41cd1d81b98dde854085baa024149df11565ffc54fe8f7aaea48f1b5df8

    """

  with_tool(() => {
    write_file("copy", "an older copy")
    expect run_command("book --chunk-size 6 --liar 0 --out copy")
      == CommandResult { exit_code: 3, stdout: expected }
    expect read_file("copy") == "an older copy"
  })
}

test "a lying source that leaves the recording as it is exits with 0, and saves it" with scenarios {
  expected = """
    recording: 25 bytes in 5 chunks
    rounds: 22 of at most 24
    inquiry in chunk 0: alarm from 1, 2, 3; dispute 0-1
    disputes: 0-1
    expelled: none
    bytes sent: 1,571
      parts: 219
      alarms: 572
      transcripts: 780
    honest branches: 1, 2, 3
    agreed contents: 25 bytes, the same as the source's recording
      sha256: {recording_hash}

    """

  with_tool(() => {
    write_file("copy", "an older copy")
    expect run_command("book --chunk-size 6 --liar 0 --lie grudge --out copy")
      == CommandResult { stdout: expected }
    expect read_file("copy") == recording
  })
}

// The report's digest says what was agreed, so this doesn't rely on the command's own comparison.
test "whatever the lie, only the recording itself is saved, or exits with 0" with scenarios {
  named = ["corrupt", "grudge", "false-alarm", "two-faced", "silent"].map(lie => "--lie {lie}")
  seeded = List.filled_by(20, seed => "--lie random --seed {seed}")
  older: Text? = each(none, "an older copy")
  var exit_codes = Set<Int>()
  with_tool(() => {
    for (liar, chunk_size) in [(0, 6), (0, 24), (0, 25), (2, 6)] {
      for index, lie in named + seeded {
        out = "copy-{liar}-{chunk_size}-{index}"
        if older is some(text) { write_file(out, text) }

        command = "book --liar {liar} --chunk-size {chunk_size} {lie}"
        result = run_command("{command} --out {out}")
        expect result == run_command(command)
        if result.stdout.ends_with("  sha256: {recording_hash}\n") {
          expect result.exit_code == 0 and read_file(out) == recording
        } else {
          is_whole = result.stdout.contains("\nagreed contents: 25 bytes")
          expect result.exit_code == if is_whole { 3 } else { 1 }
          expect read_file(out) == older
        }

        exit_codes.add(result.exit_code)
      }
    }
  })

  expect exit_codes == Set.of([0, 1, 3])
}
