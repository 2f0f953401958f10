// Several runs on one ledger at the same time.
import sim
import server/scenarios { read_file, run_command, write_file }
import ./helpers { two_disputes, with_tool }

const waiting_notice = "broadcast: waiting for another run on this ledger\n"

test "two runs on one ledger take turns" with scenarios {
  before: Text? = each(none, "branches 4\ndispute 1-2\n")

  // Alone, the second would dispute another peer, or be a second liar.
  second = each("--liar 2 --source 1", "--liar 3 --lie silent")
  with_tool(() => {
    if before is some(text) { write_file("ledger", text) }
    scenarios.check_concurrent("book --ledger ledger --liar 2", "book --ledger ledger {second}")
  })
}

test "a resize takes its turn with other runs on the ledger" with scenarios {
  before: Text? = each(none, "branches 6\n")

  // If the second goes first, it leaves a finding about branch 5, and the resize is refused.
  second = each("--liar 5 --lie silent", "--resize 7 --liar 5 --lie silent", "--resize 4 --liar 2")
  with_tool(() => {
    if before is some(text) { write_file("ledger", text) }
    scenarios.check_concurrent("book --ledger ledger --resize 5", "book --ledger ledger {second}")
  })
}

test "a ledger isn't saved over, even as another run replaces it" with scenarios {
  with_tool(() => {
    write_file("ledger", "branches 4\n")
    scenarios.check_concurrent("book --out ledger", "book --ledger ledger --liar 2")
  })
}

test "a run that waits for a slow one says just that, once, and then runs as usual" with scenarios {
  with_tool(() => {
    write_file("model", "branches 4\ndispute 1-2\n")
    usual = run_command("book --ledger model --liar 2")

    scenarios.set_disk_fault(:slow(10m))
    first = scenarios.start_command("book --ledger ledger --liar 2")
    scenarios.wait(1s)
    second = scenarios.start_command("book --ledger ledger --liar 2")
    scenarios.wait(9s)
    expect second.stderr() == ""
    scenarios.wait(2s)
    expect second.stderr() == waiting_notice

    expect first.wait_for_exit(1h) == 0 and first.stderr() == ""
    expect second.wait_for_exit(1h) == 0 and second.stderr() == waiting_notice
    expect second.stdout() == usual.stdout and read_file("ledger") == two_disputes
  })
}

test "wherever a run stalls, the others wait their turn, and say only that" with scenarios {
  set_time_limit(120s)
  last_operation = 60
  operation = each(1..=last_operation)
  stall = each(9s, 11s, 25s)  // After 30 s in one read, the stalled run itself would give up.
  command = "book --ledger ledger --liar 2"
  with_tool(() => {
    (first, others) = sim.pause_at_file_operation(
      operation,
      1h,
      () => run_command(command),
      _ => {
        runs = [scenarios.start_command(command), scenarios.start_command(command)]
        scenarios.wait(stall)
        runs.map(process => (process, process.exit_code() is none))
      },
    )

    if operation == last_operation { expect others is none }  // So no operation was left out.

    expect first.exit_code == 0 and first.stderr == ""
    for (process, has_waited) in others else [] {
      expect process.wait_for_exit(1s) == 0
      expect process.stderr() == if has_waited and stall > 10s { waiting_notice } else { "" }
    }

    if others is not none { expect read_file("ledger") == two_disputes }
  })
}
