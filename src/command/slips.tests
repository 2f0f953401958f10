// Slips with files, which are refused before they can spoil a recording, a ledger or a copy.
import sim
import server/scenarios { CommandResult, read_file, run_command, write_file }
import ./helpers {
  expect_refusal, looks_like_ledger, make_link, recording, recording_hash, set_mode, two_disputes,
  with_tool,
}

test "a ledger that's also the recording or the copy is refused, even before it exists"
    with scenarios {
  before: Text? = each(none, "branches 4\n")
  with_tool(() => {
    if before is some(text) { write_file("ledger", text) }
    for name in ["ledger", "./ledger"] {
      expect_refusal("{name} --ledger ledger", "--ledger is the recording itself (see --help)")
      expect_refusal(
        "book --ledger ledger -o {name}",
        "--ledger is the same file as --out (see --help)",
      )
    }

    expect read_file("ledger") == before
  })
}

test "swapping the names of the ledger and the copy is refused, and loses no finding"
    with scenarios {
  expected = """
    recording: 25 bytes in 1 chunk
    known before: dispute 1-2; dispute 2-3; expelled 2
    rounds: 4 of at most 8
    disputes: 1-2, 2-3
    expelled: branch 2, for disputing more peers than could be lying
    bytes sent: 134
      parts: 68
      alarms: 66
      transcripts: 0
    honest branches: 0, 1, 3
    agreed contents: 25 bytes, the same as the source's recording
      sha256: {recording_hash}

    """

  with_tool(() => {
    write_file("ledger", two_disputes)
    expect_refusal("book --ledger copy --out ledger", looks_like_ledger)
    expect read_file("ledger") == two_disputes and read_file("copy") is none
    expect run_command("book --ledger ledger") == CommandResult { stdout: expected }
  })
}

type FileName = book | ledger | spare | link

// A command that may give any file for any purpose.
data Slip { recording: FileName, ledger: FileName?, out: FileName?, has_liar: Bool }

fn Slip.arguments(self) -> Text {
  var arguments = "{@recording.name}"
  if @ledger is some(file) { arguments.add(" --ledger {file.name}") }
  if @out is some(file) { arguments.add(" --out {file.name}") }
  if @has_liar { arguments.add(" --liar 2") }
  arguments
}

test "whichever files a series of runs names, a ledger is only ever added to" (slips: [Slip])
    with scenarios {
  with_tool(() => {
    write_file("ledger", "branches 4\ndispute 1-2\n")
    make_link("ledger", at: "link")
    for slip in slips {
      before = ["book", "ledger", "spare"].map(name => (name, read_file(name) else ""))
      _ = run_command(slip.arguments())
      for (name, text) in before {
        if text.starts_with("branches 4\n") { expect (read_file(name) else "").starts_with(text) }
      }
    }
  })
}

test "a copy replaces any file but one whose first line is a ledger's" with scenarios {
  out = each("notes", "link")
  with_tool(() => {
    make_link("notes", at: "link")
    for text in [
      "branches 200\ndispute 1-2",
      "branches 4\n",
      "branches 4",
      "branches 200",
      "branches 30\n\r{"not a finding".repeat(1000)}",
    ] {
      write_file("notes", text)
      expect_refusal("book --out {out}", looks_like_ledger)
      expect_refusal("book --out {out} --liar 0 --lie silent --ledger new", looks_like_ledger)
      expect read_file("notes") == text and read_file("new") is none
    }

    for text in [
      "branches 3\nof the old oak\n",
      "",
      "branches 201\n",
      "branches 2000\n",
      "branches 04\n",
      "branches 4\r\n",
      "branches 200 strong\n",
      "\nbranches 4\n",
    ] {
      write_file("notes", text)
      expect run_command("book --out {out}") == run_command("book")
      expect read_file("notes") == recording
    }
  })
}

test "a recording that begins like a ledger is copied once, and that copy then stays"
    with scenarios {
  with_tool(() => {
    write_file("oak", "branches 12\nof the old oak\n")
    expect run_command("oak --out copy").exit_code == 0 and read_file("copy") == read_file("oak")
    expect_refusal("oak --out copy", looks_like_ledger)
  })
}

test "a copy still replaces a file that may be written but not read" with scenarios {
  with_tool(() => {
    write_file("copy", "branches 4\n")
    set_mode("copy", 0o200)
    expect run_command("book --out copy").exit_code == 0 and read_file("copy") == recording
  })
}

test "a run that's suspended for minutes still sees that --out is a ledger" with scenarios {
  last_operation = 20
  operation = each(1..=last_operation)
  with_tool(() => {
    write_file("ledger", two_disputes)
    (_, pause) = sim.pause_at_file_operation(
      operation,
      1h,
      () => expect_refusal("book --out ledger", looks_like_ledger),
      _ => {
        scenarios.wait(5m)
        true
      },
    )

    if operation == last_operation { expect pause is none }  // So no operation was left out.
    expect read_file("ledger") == two_disputes
  })
}

test "a copy with no folder to go in is refused before the ledger is resized" with scenarios {
  expected = """
    recording: 25 bytes in 1 chunk
    known before: nothing
    rounds: 4 of at most 8
    disputes: none
    expelled: none
    bytes sent: 557
      parts: 275
      alarms: 282
      transcripts: 0
    honest branches: 0, 1, 2, 3, 4, 5
    agreed contents: 25 bytes, the same as the source's recording
      sha256: {recording_hash}

    """

  with_tool(() => {
    write_file("ledger", "branches 6\n")
    expect_refusal(
      "book --ledger ledger --resize 4 --liar 2 --out nodir/x",
      `"nodir/x": no such file or folder`,
    )
    expect read_file("ledger") == "branches 6\n"
    expect run_command("book --ledger ledger") == CommandResult { stdout: expected }
  })
}

test "however a run would end, it doesn't begin unless its copy has a place" with scenarios {
  options = each("", "--liar 2", "--liar 0 --lie silent", "--liar 0 --chunk-size 6")
  on_ledger = each("", "--ledger new", "--ledger ledger --resize 4")
  with_tool(() => {
    write_file("ledger", "branches 6\n")
    write_file("shelf/other", "another book")
    make_link("shelf", at: "to-shelf")
    make_link("nodir/x", at: "to-nodir")
    make_link("shelf/copy", at: "to-copy")
    command = "book {options} {on_ledger} --out"
    for out in [
      "shelf", "shelf/", ".", "to-shelf", "nodir/x", "nodir/", "nodir/../x", "shelf/nodir/x",
      "book/x", "empty/", "to-nodir",
    ] {
      result = run_command("{command} {out}")
      expect result.exit_code == 2 and result.stdout == "" and result.stderr.contains("\"{out}\"")
      expect read_file("ledger") == "branches 6\n" and read_file("new") is none
    }

    for out in ["copy", "to-copy", "shelf/new", "to-shelf/newer", "shelf/../newest", "/dev/null"] {
      expect run_command("{command} {out}").stdout.contains("\nagreed contents: ")
      write_file("ledger", "branches 6\n")
      if read_file("new") is not none { scenarios.remove_file("new") }
    }
  })
}

test "a copy may go in a folder that can't be listed" with scenarios {
  with_tool(() => {
    write_file("inbox/other", "another book")
    set_mode("inbox", 0o300)
    expect run_command("book --out inbox/copy").exit_code == 0
    expect read_file("inbox/copy") == recording
  })
}
