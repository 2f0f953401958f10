// How a run ends: its exit code, and whether it saves a copy. The other tests of the whole command
// are in command/, by topic.
import codec
import sha256
import sim
import server/scenarios { CommandResult, main_host, read_file, run_command, write_file }
import ./command/helpers {
  empty_hash, expect_refusal, looks_like_ledger, make_link, recording, recording_hash, set_mode,
  two_disputes, with_tool,
}

test "an empty recording replaces an older copy, even if its source is silent" with scenarios {
  expected = """
    recording: 0 bytes in 0 chunks
    rounds: 0 of at most 4
    disputes: none
    expelled: none
    bytes sent: 0
      parts: 0
      alarms: 0
      transcripts: 0
    honest branches: 1, 2, 3
    agreed contents: 0 bytes, the same as the source's recording
      sha256: {empty_hash}

    """

  with_tool(() => {
    write_file("copy", "an older copy")
    expect run_command("empty --liar 0 --lie silent --out copy")
      == CommandResult { stdout: expected }
    expect read_file("copy") == ""
  })
}

test "an incomplete recording exits with 1, and isn't saved" with scenarios {
  with_tool(() => {
    result = run_command("book --chunk-size 6 --liar 0 --lie silent --from-chunk 2 -o copy")
    expect result.exit_code == 1
    expect result.stdout.contains("inquiry in chunk 2: alarm from 1, 2, 3; violation by 0\n")
    expect result.stdout.contains("expelled: branch 0, for giving no valid transcript\n")
    expect result.stdout.contains("12 bytes, incomplete because the source was expelled\n")
    expect read_file("copy") is none
  })
}

test "what's reported is what was agreed, even if the source changed it" with scenarios {
  with_tool(() => {
    result = run_command("book --chunk-size 12 --liar 0 -o copy")
    expect result.exit_code == 3 and read_file("copy") is none
    expect result.stdout.contains("25 bytes, not the same as the lying source's recording\n")

    // After the first chunk, peer 2's part begins one too high, so the rebuilt part is one too low.
    digest = codec.hex(sha256.sha256("It was the bdst of!times-"))
    expect result.stdout.ends_with("  sha256: {digest}\n")
  })
}

test "a recording that the source changed exits with 3, and leaves the older copy" with scenarios {
  expected = """
    recording: 25 bytes in 5 chunks
    rounds: 22 of at most 24
    inquiry in chunk 0: alarm from 1, 2, 3; dispute 0-1
    disputes: 0-1
    expelled: none
    bytes sent: 1,571
      parts: 219
      alarms: 572
      transcripts: 780
    honest branches: 1, 2, 3
    agreed contents: 25 bytes, not the same as the lying source's recording
      sha256: 676ac41cd1d81b98dde854085baa024149df11565ffc54fe8f7aaea48f1b5df8

    """

  with_tool(() => {
    write_file("copy", "an older copy")
    expect run_command("book --chunk-size 6 --liar 0 --out copy")
      == CommandResult { exit_code: 3, stdout: expected }
    expect read_file("copy") == "an older copy"
  })
}

test "a lying source that leaves the recording as it is exits with 0, and saves it" with scenarios {
  expected = """
    recording: 25 bytes in 5 chunks
    rounds: 22 of at most 24
    inquiry in chunk 0: alarm from 1, 2, 3; dispute 0-1
    disputes: 0-1
    expelled: none
    bytes sent: 1,571
      parts: 219
      alarms: 572
      transcripts: 780
    honest branches: 1, 2, 3
    agreed contents: 25 bytes, the same as the source's recording
      sha256: {recording_hash}

    """

  with_tool(() => {
    write_file("copy", "an older copy")
    expect run_command("book --chunk-size 6 --liar 0 --lie grudge --out copy")
      == CommandResult { stdout: expected }
    expect read_file("copy") == recording
  })
}

// The report's digest says what was agreed, so this doesn't rely on the command's own comparison.
test "whatever the lie, only the recording itself is saved, or exits with 0" with scenarios {
  named = ["corrupt", "grudge", "false-alarm", "two-faced", "silent"].map(lie => "--lie {lie}")
  seeded = List.filled_by(20, seed => "--lie random --seed {seed}")
  older: Text? = each(none, "an older copy")
  var exit_codes = Set<Int>()
  with_tool(() => {
    for (liar, chunk_size) in [(0, 6), (0, 24), (0, 25), (2, 6)] {
      for index, lie in named + seeded {
        out = "copy-{liar}-{chunk_size}-{index}"
        if older is some(text) { write_file(out, text) }

        command = "book --liar {liar} --chunk-size {chunk_size} {lie}"
        result = run_command("{command} --out {out}")
        expect result == run_command(command)
        if result.stdout.ends_with("  sha256: {recording_hash}\n") {
          expect result.exit_code == 0 and read_file(out) == recording
        } else {
          is_whole = result.stdout.contains("\nagreed contents: 25 bytes")
          expect result.exit_code == if is_whole { 3 } else { 1 }
          expect read_file(out) == older
        }

        exit_codes.add(result.exit_code)
      }
    }
  })

  expect exit_codes == Set.of([0, 1, 3])
}

test "a file that can't be read or saved is reported" with scenarios {
  with_tool(() => {
    expect_refusal("missing", `"missing": no such file or folder`)
    expect_refusal("book -o nowhere/copy", `"nowhere/copy": no such file or folder`)
  })
}

test "however a recording changes during a run, it's sent whole or refused" with scenarios {
  last_operation = 40
  with_tool(() => {
    // It takes several reads, so that a change can come between two of them.
    earlier = "a".repeat(20_000)
    later = each("a", "b").repeat(each(0, 10_000, 20_000, 30_000))
    write_file("long", earlier)

    operation = each(1..=last_operation)
    (result, change) = sim.pause_at_file_operation(
      operation,
      1m,
      () => run_command("long -o copy"),
      _ => write_file("long", later),
    )

    if operation == last_operation { expect change is none }  // So no operation was left out.

    if result.exit_code == 0 {
      expect read_file("copy") == earlier or read_file("copy") == later
    } else {
      expect change is not none and result.exit_code == 2 and result.stdout == ""
      expect read_file("copy") is none
    }
  })
}

test "the ledger is saved first, and if it can't be, nothing else is written" with scenarios {
  with_tool(() => {
    expect_refusal(
      "book --ledger nowhere/ledger -o copy",
      `"nowhere/ledger": no such file or folder`,
    )
    expect read_file("copy") is none
    write_file("locked/other", "another book")
    set_mode("locked", 0o555)
    expect_refusal(
      "book --ledger ledger --liar 2 -o locked/copy",
      `"locked/copy": access is denied; the ledger was saved`,
    )
    expect read_file("ledger") == "branches 4\ndispute 1-2\n"
  })
}

test "a ledger that's also the recording or the copy is refused, even before it exists"
    with scenarios {
  before: Text? = each(none, "branches 4\n")
  with_tool(() => {
    if before is some(text) { write_file("ledger", text) }
    for name in ["ledger", "./ledger"] {
      expect_refusal("{name} --ledger ledger", "--ledger is the recording itself (see --help)")
      expect_refusal(
        "book --ledger ledger -o {name}",
        "--ledger is the same file as --out (see --help)",
      )
    }

    expect read_file("ledger") == before
  })
}

test "two runs on one ledger take turns" with scenarios {
  before: Text? = each(none, "branches 4\ndispute 1-2\n")

  // Alone, the second would dispute another peer, or be a second liar.
  second = each("--liar 2 --source 1", "--liar 3 --lie silent")
  with_tool(() => {
    if before is some(text) { write_file("ledger", text) }
    scenarios.check_concurrent("book --ledger ledger --liar 2", "book --ledger ledger {second}")
  })
}

// Running this again finds nothing more, so a ledger has just two states to be in.
test "a kill, a power cut or a failing disk leaves the old ledger or the new one" with scenarios {
  before: Text? = each(none, "branches 4\ndispute 1-2\n")
  with_tool(() => {
    if before is some(text) { write_file("ledger", text) }
    scenarios.check_all_or_nothing("book --ledger ledger --liar 2 --chunk-size 6")
  })
}

test "a resize takes its turn with other runs on the ledger" with scenarios {
  before: Text? = each(none, "branches 6\n")

  // If the second goes first, it leaves a finding about branch 5, and the resize is refused.
  second = each("--liar 5 --lie silent", "--resize 7 --liar 5 --lie silent", "--resize 4 --liar 2")
  with_tool(() => {
    if before is some(text) { write_file("ledger", text) }
    scenarios.check_concurrent("book --ledger ledger --resize 5", "book --ledger ledger {second}")
  })
}

test "however a resize is cut short, its number and its findings are saved together"
    with scenarios {
  count = each(4, 6)
  with_tool(() => {
    write_file("ledger", "branches 5\ndispute 1-2\n")
    scenarios.check_all_or_nothing("book --ledger ledger --resize {count} --liar 2")
  })
}

test "swapping the names of the ledger and the copy is refused, and loses no finding"
    with scenarios {
  expected = """
    recording: 25 bytes in 1 chunk
    known before: dispute 1-2; dispute 2-3; expelled 2
    rounds: 4 of at most 8
    disputes: 1-2, 2-3
    expelled: branch 2, for disputing more peers than could be lying
    bytes sent: 134
      parts: 68
      alarms: 66
      transcripts: 0
    honest branches: 0, 1, 3
    agreed contents: 25 bytes, the same as the source's recording
      sha256: {recording_hash}

    """

  with_tool(() => {
    write_file("ledger", two_disputes)
    expect_refusal("book --ledger copy --out ledger", looks_like_ledger)
    expect read_file("ledger") == two_disputes and read_file("copy") is none
    expect run_command("book --ledger ledger") == CommandResult { stdout: expected }
  })
}

type FileName = book | ledger | spare | link

// A command that may give any file for any purpose.
data Slip { recording: FileName, ledger: FileName?, out: FileName?, has_liar: Bool }

fn Slip.arguments(self) -> Text {
  var arguments = "{@recording.name}"
  if @ledger is some(file) { arguments.add(" --ledger {file.name}") }
  if @out is some(file) { arguments.add(" --out {file.name}") }
  if @has_liar { arguments.add(" --liar 2") }
  arguments
}

test "whichever files a series of runs names, a ledger is only ever added to" (slips: [Slip])
    with scenarios {
  with_tool(() => {
    write_file("ledger", "branches 4\ndispute 1-2\n")
    make_link("ledger", at: "link")
    for slip in slips {
      before = ["book", "ledger", "spare"].map(name => (name, read_file(name) else ""))
      _ = run_command(slip.arguments())
      for (name, text) in before {
        if text.starts_with("branches 4\n") { expect (read_file(name) else "").starts_with(text) }
      }
    }
  })
}

test "a copy replaces any file but one whose first line is a ledger's" with scenarios {
  out = each("notes", "link")
  with_tool(() => {
    make_link("notes", at: "link")
    for text in [
      "branches 200\ndispute 1-2",
      "branches 4\n",
      "branches 4",
      "branches 200",
      "branches 30\n\r{"not a finding".repeat(1000)}",
    ] {
      write_file("notes", text)
      expect_refusal("book --out {out}", looks_like_ledger)
      expect_refusal("book --out {out} --liar 0 --lie silent --ledger new", looks_like_ledger)
      expect read_file("notes") == text and read_file("new") is none
    }

    for text in [
      "branches 3\nof the old oak\n",
      "",
      "branches 201\n",
      "branches 2000\n",
      "branches 04\n",
      "branches 4\r\n",
      "branches 200 strong\n",
      "\nbranches 4\n",
    ] {
      write_file("notes", text)
      expect run_command("book --out {out}") == run_command("book")
      expect read_file("notes") == recording
    }
  })
}

test "a recording that begins like a ledger is copied once, and that copy then stays"
    with scenarios {
  with_tool(() => {
    write_file("oak", "branches 12\nof the old oak\n")
    expect run_command("oak --out copy").exit_code == 0 and read_file("copy") == read_file("oak")
    expect_refusal("oak --out copy", looks_like_ledger)
  })
}

test "a copy still replaces a file that may be written but not read" with scenarios {
  with_tool(() => {
    write_file("copy", "branches 4\n")
    set_mode("copy", 0o200)
    expect run_command("book --out copy").exit_code == 0 and read_file("copy") == recording
  })
}

test "a ledger isn't saved over, even as another run replaces it" with scenarios {
  with_tool(() => {
    write_file("ledger", "branches 4\n")
    scenarios.check_concurrent("book --out ledger", "book --ledger ledger --liar 2")
  })
}

test "a copy with no folder to go in is refused before the ledger is resized" with scenarios {
  expected = """
    recording: 25 bytes in 1 chunk
    known before: nothing
    rounds: 4 of at most 8
    disputes: none
    expelled: none
    bytes sent: 557
      parts: 275
      alarms: 282
      transcripts: 0
    honest branches: 0, 1, 2, 3, 4, 5
    agreed contents: 25 bytes, the same as the source's recording
      sha256: {recording_hash}

    """

  with_tool(() => {
    write_file("ledger", "branches 6\n")
    expect_refusal(
      "book --ledger ledger --resize 4 --liar 2 --out nodir/x",
      `"nodir/x": no such file or folder`,
    )
    expect read_file("ledger") == "branches 6\n"
    expect run_command("book --ledger ledger") == CommandResult { stdout: expected }
  })
}

test "however a run would end, it doesn't begin unless its copy has a place" with scenarios {
  options = each("", "--liar 2", "--liar 0 --lie silent", "--liar 0 --chunk-size 6")
  on_ledger = each("", "--ledger new", "--ledger ledger --resize 4")
  with_tool(() => {
    write_file("ledger", "branches 6\n")
    write_file("shelf/other", "another book")
    make_link("shelf", at: "to-shelf")
    make_link("nodir/x", at: "to-nodir")
    make_link("shelf/copy", at: "to-copy")
    command = "book {options} {on_ledger} --out"
    for out in [
      "shelf", "shelf/", ".", "to-shelf", "nodir/x", "nodir/", "nodir/../x", "shelf/nodir/x",
      "book/x", "empty/", "to-nodir",
    ] {
      result = run_command("{command} {out}")
      expect result.exit_code == 2 and result.stdout == "" and result.stderr.contains("\"{out}\"")
      expect read_file("ledger") == "branches 6\n" and read_file("new") is none
    }

    for out in ["copy", "to-copy", "shelf/new", "to-shelf/newer", "shelf/../newest", "/dev/null"] {
      expect run_command("{command} {out}").stdout.contains("\nagreed contents: ")
      write_file("ledger", "branches 6\n")
      if read_file("new") is not none { scenarios.remove_file("new") }
    }
  })
}

test "a copy may go in a folder that can't be listed" with scenarios {
  with_tool(() => {
    write_file("inbox/other", "another book")
    set_mode("inbox", 0o300)
    expect run_command("book --out inbox/copy").exit_code == 0
    expect read_file("inbox/copy") == recording
  })
}

test "if the disk is too full for the copy, the message says that the ledger was saved"
    with scenarios {
  with_tool(() => {
    write_file("long", "x".repeat(100_000))
    write_file("ledger", "branches 6\n")
    main_host().edit_disk(disk => { disk.free_bytes = 50_000 })
    expect_refusal("long --out copy", `"copy": the disk is full`)
    expect_refusal(
      "long --ledger ledger --resize 4 --out copy",
      `"copy": the disk is full; the ledger was saved`,
    )
    expect read_file("ledger") == "branches 4\n" and read_file("copy") is none
  })
}

test "whichever file call fails, a run that exits with 2 says whether it changed the ledger"
    with scenarios {
  last_call = 80
  call = each(0..=last_call)
  before: Text? = each(none, "branches 6\n")
  with_tool(() => {
    if before is some(text) { write_file("ledger", text) }
    main_host().edit_disk(disk => { disk.failing_calls = [call] })
    result = run_command("book --ledger ledger --resize 4 --liar 2 --out copy")
    has_failed = main_host().edit_disk(disk => replace(edit disk.failing_calls, []).is_empty())
    if call == last_call { expect not has_failed }  // So no call was left out.

    expect result.exit_code == 0 or (result.exit_code == 2 and has_failed)
    if result.exit_code == 0 or result.stderr.contains("the ledger was saved") {
      expect read_file("ledger") == "branches 4\ndispute 1-2\n"
    } else {
      expect read_file("ledger") == before
    }
  })
}

test "if the disk fails for good, a run that changed the ledger still doesn't look refused"
    with scenarios {
  var is_ever_unsure = false
  with_tool(() => {
    for call in 0..80 {
      write_file("ledger", "branches 6\n")
      main_host().edit_disk(disk => { disk.failing_calls = [call] + List.filled(100, 0) })
      result = run_command("book --ledger ledger --resize 4")
      main_host().edit_disk(disk => { disk.failing_calls = [] })
      if result.exit_code != 0 and read_file("ledger") != "branches 6\n" {
        expect result.exit_code == 2
        expect result.stderr.ends_with("; the ledger may have been saved\n")
        is_ever_unsure = true
      }
    }
  })

  expect is_ever_unsure
}

const waiting_notice = "broadcast: waiting for another run on this ledger\n"

test "a run that waits for a slow one says just that, once, and then runs as usual" with scenarios {
  with_tool(() => {
    write_file("model", "branches 4\ndispute 1-2\n")
    usual = run_command("book --ledger model --liar 2")

    scenarios.set_disk_fault(:slow(10m))
    first = scenarios.start_command("book --ledger ledger --liar 2")
    scenarios.wait(1s)
    second = scenarios.start_command("book --ledger ledger --liar 2")
    scenarios.wait(9s)
    expect second.stderr() == ""
    scenarios.wait(2s)
    expect second.stderr() == waiting_notice

    expect first.wait_for_exit(1h) == 0 and first.stderr() == ""
    expect second.wait_for_exit(1h) == 0 and second.stderr() == waiting_notice
    expect second.stdout() == usual.stdout and read_file("ledger") == two_disputes
  })
}

test "wherever a run stalls, the others wait their turn, and say only that" with scenarios {
  set_time_limit(120s)
  last_operation = 60
  operation = each(1..=last_operation)
  stall = each(9s, 11s, 25s)  // After 30 s in one read, the stalled run itself would give up.
  command = "book --ledger ledger --liar 2"
  with_tool(() => {
    (first, others) = sim.pause_at_file_operation(
      operation,
      1h,
      () => run_command(command),
      _ => {
        runs = [scenarios.start_command(command), scenarios.start_command(command)]
        scenarios.wait(stall)
        runs.map(process => (process, process.exit_code() is none))
      },
    )

    if operation == last_operation { expect others is none }  // So no operation was left out.

    expect first.exit_code == 0 and first.stderr == ""
    for (process, has_waited) in others else [] {
      expect process.wait_for_exit(1s) == 0
      expect process.stderr() == if has_waited and stall > 10s { waiting_notice } else { "" }
    }

    if others is not none { expect read_file("ledger") == two_disputes }
  })
}

test "a run that's suspended for minutes still sees that --out is a ledger" with scenarios {
  last_operation = 20
  operation = each(1..=last_operation)
  with_tool(() => {
    write_file("ledger", two_disputes)
    (_, pause) = sim.pause_at_file_operation(
      operation,
      1h,
      () => expect_refusal("book --out ledger", looks_like_ledger),
      _ => {
        scenarios.wait(5m)
        true
      },
    )

    if operation == last_operation { expect pause is none }  // So no operation was left out.
    expect read_file("ledger") == two_disputes
  })
}
