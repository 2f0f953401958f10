// What the tests of the whole command share. They run the real main on a simulated machine.
import file_details
import server/scenarios { CommandResult, main_host, run_command }
import ../main as tool

pub const recording = "It was the best of times."

// These are from sha256sum, so they don't depend on the program's own hashing.
pub const recording_hash = "4bd90e39fc50b9ac0ba0ced173d7b4a4f1eb42dc67d71f30377d2e6081ed384c"
pub const empty_hash = "e3b0c44298fc1c149afbf4c8996fb92427ae41e4649b934ca495991b7852b855"

// The ledger that `--liar 2` leaves once it has been expelled.
pub const two_disputes = "branches 4\ndispute 1-2\ndispute 2-3\nexpelled 2 disputes\n"

pub const looks_like_ledger = "--out looks like a ledger, which a copy may not replace (see --help)"

// The machine starts with two files: `book`, which holds the recording, and `empty`.
pub fn with_tool(scene: fn()) {
  scenarios.run(tool.main, autostart: false, files: [("book", recording), ("empty", "")], scene)
}

pub fn expect_refusal(arguments: Str, message: Str) {
  expect run_command(arguments) == CommandResult { exit_code: 2, stderr: "broadcast: {message}\n" }
}

pub fn make_link(target: Path, at: Path) {
  main_host().run_function(() => file_details.make_symlink(target, at) catch e { panic("{e}") })
}

pub fn set_mode(path: Path, mode: Int) {
  main_host().run_function(() => file_details.chmod(path, mode) catch e { panic("{e}") })
}
