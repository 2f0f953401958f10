// Files that can't be read or saved, and runs that are cut short.
import sim
import server/scenarios { main_host, read_file, run_command, write_file }
import ./helpers { expect_refusal, set_mode, with_tool }

test "a file that can't be read or saved is reported" with scenarios {
  with_tool(() => {
    expect_refusal("missing", `"missing": no such file or folder`)
    expect_refusal("book -o nowhere/copy", `"nowhere/copy": no such file or folder`)
  })
}

test "however a recording changes during a run, it's sent whole or refused" with scenarios {
  last_operation = 40
  with_tool(() => {
    // It takes several reads, so that a change can come between two of them.
    earlier = "a".repeat(20_000)
    later = each("a", "b").repeat(each(0, 10_000, 20_000, 30_000))
    write_file("long", earlier)

    operation = each(1..=last_operation)
    (result, change) = sim.pause_at_file_operation(
      operation,
      1m,
      () => run_command("long -o copy"),
      _ => write_file("long", later),
    )

    if operation == last_operation { expect change is none }  // So no operation was left out.

    if result.exit_code == 0 {
      expect read_file("copy") == earlier or read_file("copy") == later
    } else {
      expect change is not none and result.exit_code == 2 and result.stdout == ""
      expect read_file("copy") is none
    }
  })
}

test "the ledger is saved first, and if it can't be, nothing else is written" with scenarios {
  with_tool(() => {
    expect_refusal(
      "book --ledger nowhere/ledger -o copy",
      `"nowhere/ledger": no such file or folder`,
    )
    expect read_file("copy") is none
    write_file("locked/other", "another book")
    set_mode("locked", 0o555)
    expect_refusal(
      "book --ledger ledger --liar 2 -o locked/copy",
      `"locked/copy": access is denied; the ledger was saved`,
    )
    expect read_file("ledger") == "branches 4\ndispute 1-2\n"
  })
}

test "if the disk is too full for the copy, the message says that the ledger was saved"
    with scenarios {
  with_tool(() => {
    write_file("long", "x".repeat(100_000))
    write_file("ledger", "branches 6\n")
    main_host().edit_disk(disk => { disk.free_bytes = 50_000 })
    expect_refusal("long --out copy", `"copy": the disk is full`)
    expect_refusal(
      "long --ledger ledger --resize 4 --out copy",
      `"copy": the disk is full; the ledger was saved`,
    )
    expect read_file("ledger") == "branches 4\n" and read_file("copy") is none
  })
}

test "whichever file call fails, a run that exits with 2 says whether it changed the ledger"
    with scenarios {
  last_call = 80
  call = each(0..=last_call)
  before: Text? = each(none, "branches 6\n")
  with_tool(() => {
    if before is some(text) { write_file("ledger", text) }
    main_host().edit_disk(disk => { disk.failing_calls = [call] })
    result = run_command("book --ledger ledger --resize 4 --liar 2 --out copy")
    has_failed = main_host().edit_disk(disk => replace(edit disk.failing_calls, []).is_empty())
    if call == last_call { expect not has_failed }  // So no call was left out.

    expect result.exit_code == 0 or (result.exit_code == 2 and has_failed)
    if result.exit_code == 0 or result.stderr.contains("the ledger was saved") {
      expect read_file("ledger") == "branches 4\ndispute 1-2\n"
    } else {
      expect read_file("ledger") == before
    }
  })
}

test "if the disk fails for good, a run that changed the ledger still doesn't look refused"
    with scenarios {
  var is_ever_unsure = false
  with_tool(() => {
    for call in 0..80 {
      write_file("ledger", "branches 6\n")
      main_host().edit_disk(disk => { disk.failing_calls = [call] + List.filled(100, 0) })
      result = run_command("book --ledger ledger --resize 4")
      main_host().edit_disk(disk => { disk.failing_calls = [] })
      if result.exit_code != 0 and read_file("ledger") != "branches 6\n" {
        expect result.exit_code == 2
        expect result.stderr.ends_with("; the ledger may have been saved\n")
        is_ever_unsure = true
      }
    }
  })

  expect is_ever_unsure
}

// Running this again finds nothing more, so a ledger has just two states to be in.
test "a kill, a power cut or a failing disk leaves the old ledger or the new one" with scenarios {
  before: Text? = each(none, "branches 4\ndispute 1-2\n")
  with_tool(() => {
    if before is some(text) { write_file("ledger", text) }
    scenarios.check_all_or_nothing("book --ledger ledger --liar 2 --chunk-size 6")
  })
}

test "however a resize is cut short, its number and its findings are saved together"
    with scenarios {
  count = each(4, 6)
  with_tool(() => {
    write_file("ledger", "branches 5\ndispute 1-2\n")
    scenarios.check_all_or_nothing("book --ledger ledger --resize {count} --liar 2")
  })
}
